// A merchant's lease on the river, and what's always true of it. Only its parts can change it.
import random
import ./bed { Bed, is_collected }
import ./commission { Commission, premium }
import ./logbook { Logbook, is_true_of }
import ./market { Buyer }
import ./outline { Outline }
import ./quarry { Batch, Quarry, Routine }
import ./river { Place }
import ./rock { Rock }
import ./rubble
import ./shop { Pebble, Shop, has_sold, is_picked_from }
import ./station { Station }
import ./stone { Stone, obeys_the_river }
import ./weather { Flow, months_in_a_year }

part game/moves, game/commissions, game/month, game/routines

pub const years_in_the_lease = 40
pub const months_in_the_lease = years_in_the_lease * months_in_a_year

const first_money = 60_00

pub type Move =
  | buy_rights(Rock)
  | sell_rubble(Rock)
  | tip(Rock, Place)
  | set_routine(Rock, Routine)
  | build(Place)
  | instruct(Station)
  | take_down(Place)
  | sell(Buyer)
  | deliver(Commission)

pub type Game {
  pub readonly seed: Int,
  pub readonly quarries: List<Quarry>,
  pub readonly month: Size = 0,
  pub readonly money: Int = first_money,
  pub readonly stations: List<Station> = [],
  pub readonly bed: Bed = Bed(),
  pub readonly shop: Shop = Shop(),
  pub readonly logbook: Logbook = Logbook(),
  delivered: Map<Commission, Int> = Map(),
}
  claim @money >= 0
  claim @quarries.size == Rock.all.size and every rock: Rock { @quarries[Int(rock)].rock == rock }
  claim every pit in @quarries { pit.is_owned or pit.routine == :keep }

  // No commission takes more pebbles than it asked for.
  claim every commission, count in @delivered { 0 <= count <= commission.count }

  // The stations are listed from the top of the river down, at least a kilometer apart.
  claim every lower in 0..@stations.size {
    every upper in 0..lower { @stations[upper].place + 5 <= @stations[lower].place }
  }

  // Each collected stone comes to market once, just as it left the river, and no other stone does.
  claim every id: Int { @shop.arrivals(id) == Int(is_collected(@bed.stones, id)) }
  claim every pebble in @shop.stock {
    is_collected(@bed.stones, pebble.id) and pebble.stone == @bed.stones[pebble.id]
  }

  // A record has only stones that were collected in its station's beat, and no stone is in two.
  claim every id: Int { @logbook.mentions(id) <= Int(is_collected(@bed.stones, id)) }
  claim every find in @logbook.finds {
    is_collected(@bed.stones, find.id) and is_true_of(find, @bed.stones[find.id], @stations)
  }

pub fn Game.new(seed: Int) -> Game {
  Game { seed, quarries: Rock.all.map(rock => Quarry { rock, is_owned: rock == :sandstone }) }
}

pub fn Game.year(self) -> Size { @month / months_in_a_year }
pub fn Game.is_over(self) -> Bool { @month >= months_in_the_lease }
pub fn Game.flow(self) -> Flow { weather.flow_in_month(@seed, @month) }
pub fn Game.quarry(self, rock: Rock) -> read Quarry { @quarries[Int(rock)] }

// The player can't tell these games apart, though they may have different seeds, and so different
// luck and later weather. Of the loads to come, this compares only the tipping routines'.
pub spec fn look_alike(one: Game, other: Game) -> Bool {
  year = one.month / 12
  one.month == other.month
    and one.stations == other.stations
    and one.quarries == other.quarries
    and one.bed == other.bed
    and weather.in_year(one.seed, year) == weather.in_year(other.seed, year)
    and weather.in_year(one.seed, year + 1) == weather.in_year(other.seed, year + 1)
    and every pit in one.quarries {
      if pit.routine is :tip(_) { pit.next_load(one.seed) == pit.next_load(other.seed) }
    }
}
