// A merchant's lease on the river: the moves that they can make, and the passing of the months.
import random
import ./bed { Bed, is_collected }
import ./commission { Commission, premium }
import ./logbook { Logbook, is_true_of }
import ./market { Buyer }
import ./outline { Outline }
import ./quarry { Batch, Quarry, Routine }
import ./river { Place }
import ./rock { Rock }
import ./rubble
import ./shop { Pebble, Shop, has_sold, is_picked_from }
import ./station { Station }
import ./stone { Stone, obeys_the_river }
import ./weather { Flow, months_in_a_year }

pub const years_in_the_lease = 40
pub const months_in_the_lease = years_in_the_lease * months_in_a_year

const first_money = 60_00
const price_of_a_first_station = 40_00
const least_gap_between_stations = river.places_in_a_kilometer

pub type Move =
  | buy_rights(Rock)
  | sell_rubble(Rock)
  | tip(Rock, Place)
  | set_routine(Rock, Routine)
  | build(Place)
  | instruct(Station)
  | take_down(Place)
  | sell(Buyer)
  | deliver(Commission)

pub table Refusal | words: Str {
  lease_is_over   | "The lease is over."
  too_poor        | "You can't afford that."
  has_rights      | "You already have the rights to that quarry."
  no_rights       | "You don't have the rights to that quarry."
  no_load         | "The yard is empty until next year."
  too_close       | "Stations have to be a kilometer apart."
  no_station      | "There's no station there."
  no_pebbles      | "There are no pebbles to sell."
}

pub type Game {
  pub readonly seed: Int,
  pub readonly quarries: List<Quarry>,
  pub readonly month: Size = 0,
  pub readonly money: Int = first_money,
  pub readonly stations: List<Station> = [],
  pub readonly bed: Bed = Bed(),
  pub readonly shop: Shop = Shop(),
  pub readonly logbook: Logbook = Logbook(),
  delivered: Map<Commission, Int> = Map(),
}
  claim @money >= 0
  claim @quarries.size == Rock.all.size and every rock: Rock { @quarries[Int(rock)].rock == rock }
  claim every pit in @quarries { pit.is_owned or pit.routine == :keep }

  // No commission takes more pebbles than it asked for.
  claim every commission, count in @delivered { 0 <= count <= commission.count }

  // The stations are listed from the top of the river down, at least a kilometer apart.
  claim every lower in 0..@stations.size {
    every upper in 0..lower { @stations[upper].place + 5 <= @stations[lower].place }
  }

  // Each collected stone comes to market once, just as it left the river, and no other stone does.
  claim every id: Int { @shop.arrivals(id) == Int(is_collected(@bed.stones, id)) }
  claim every pebble in @shop.stock {
    is_collected(@bed.stones, pebble.id) and pebble.stone == @bed.stones[pebble.id]
  }

  // A record has only stones that were collected in its station's beat, and no stone is in two.
  claim every id: Int { @logbook.mentions(id) <= Int(is_collected(@bed.stones, id)) }
  claim every find in @logbook.finds {
    is_collected(@bed.stones, find.id) and is_true_of(find, @bed.stones[find.id], @stations)
  }

pub fn Game.new(seed: Int) -> Game {
  Game { seed, quarries: Rock.all.map(rock => Quarry { rock, is_owned: rock == :sandstone }) }
}

pub fn Game.year(self) -> Size { @month / months_in_a_year }
pub fn Game.is_over(self) -> Bool { @month >= months_in_the_lease }
pub fn Game.flow(self) -> Flow { weather.flow_in_month(@seed, @month) }
pub fn Game.quarry(self, rock: Rock) -> read Quarry { @quarries[Int(rock)] }

// Each station costs more than the last, and taking one down brings back half of the last's price.
pub fn Game.station_price(self) -> Int { price_of_a_first_station * (@stations.size + 1) }
pub fn Game.station_refund(self) -> Int { price_of_a_first_station * @stations.size / 2 }

pub proof fn a_station_fetches_less_than_it_cost(before: Game, built: Game) {
  require built.stations.size == before.stations.size + 1
  claim 0 < built.station_refund() < before.station_price()
}

// Each commission asks for something, and is open for some part of the lease.
claim every order: Commission {
  order.count > 0 and 1 <= order.first_year <= order.last_year <= years_in_the_lease
}

spec fn Game.received(self, commission: Commission) -> Int { @delivered.get(commission) else 0 }

// How many more pebbles a commission will take now.
pub fn Game.wanted(self, commission: Commission) -> Size {
  spec is_open = 12 * (commission.first_year - 1) <= @month < 12 * commission.last_year
  claim result == if is_open { commission.count - @received(commission) } else { 0 }

  if not commission.is_open_in(@year()) { return 0 }
  commission.count - (@delivered.get(commission) else 0)
}

// The pebbles that are set aside for a commission. The dearest go first, since they gain the most.
pub fn Game.set_aside(self, commission: Commission) -> List<Pebble> {
  spec suited = @shop.stock.filter(pebble => commission.accepts(pebble))
  claim is_picked_from(result, @shop.stock)
  claim result.size == min(suited.size, @wanted(commission))
  claim every pebble in result { commission.accepts(pebble) }
  claim every other in suited {
    result.has(other) or every pebble in result { pebble.price >= other.price }
  }

  if @wanted(commission) == 0 { return [] }
  var pebbles = @shop.stock.filter(pebble => commission.accepts(pebble))
  pebbles.sort_by(pebble => -pebble.price)
  pebbles.truncate(@wanted(commission))
  pebbles
}

// The pebbles that wait for a buyer, apart from those that are set aside.
pub fn Game.tray(self, buyer: Buyer) -> List<Pebble> {
  claim is_picked_from(result, @shop.stock)
  claim every pebble in @shop.stock {
    is_promised = any order in Commission.all { @set_aside(order).has(pebble) }
    result.has(pebble) == (pebble.buyer == buyer and not is_promised)
  }

  promised = Commission.all.flat_map(commission => @set_aside(commission).map(pebble => pebble.id))

  // These are the ids of just the pebbles that are set aside.
  prove every order in Commission.all {
    every kept in @set_aside(order) { promised.has(kept.id) }
  }

  prove every id in promised {
    any order in Commission.all {
      any kept in @set_aside(order) { kept.id == id }
    }
  }

  // No two pebbles share an id, so leaving out those ids leaves out just those pebbles.
  prove every one in @shop.stock {
    every other in @shop.stock { one.id != other.id or one == other }
  }

  prove every order in Commission.all {
    every kept in @set_aside(order) {
      every pebble in @shop.stock { kept.id != pebble.id or @set_aside(order).has(pebble) }
    }
  }

  prove every pebble in @shop.stock {
    if promised.has(pebble.id) {
      any order in Commission.all { @set_aside(order).has(pebble) }
    }
  }

  @shop.stock.filter(pebble => pebble.buyer == buyer and not promised.has(pebble.id))
}

pub fn Game.cost(self, move: Move) -> Int {
  claim result == max(-@gain(move), 0)

  match move {
    :buy_rights(rock) => quarry.price_of_rights(rock)
    :tip(rock, place) => quarry.cartage(rock, place)
    :build(_) => @station_price()
    else => 0
  }
}

// What a move needs, apart from time and money.
spec fn Game.has_means_for(self, move: Move) -> Bool {
  match move {
    :buy_rights(rock) => not @quarries[Int(rock)].is_owned
    :sell_rubble(rock) | :tip(rock, _) =>
      @quarries[Int(rock)].is_owned and @quarries[Int(rock)].waiting > 0
    :set_routine(rock, _) => @quarries[Int(rock)].is_owned
    :build(place) => every station in @stations { (station.place - place).abs() >= 5 }
    :instruct(orders) => any station in @stations { station.place == orders.place }
    :take_down(place) => any station in @stations { station.place == place }
    :sell(buyer) => @tray(buyer).size > 0
    :deliver(commission) => @set_aside(commission).size > 0
  }
}

// Why a move can't be made now, or none if it can.
pub fn Game.refusal(self, move: Move) -> Refusal? {
  claim (result is none) == (@month < 480 and @has_means_for(move) and @cost(move) <= @money)

  if @is_over() { return :lease_is_over }
  match move {
    :buy_rights(rock) if @quarry(rock).is_owned => :has_rights
    :sell_rubble(rock) | :tip(rock, _) | :set_routine(rock, _) if not @quarry(rock).is_owned =>
      :no_rights
    :sell_rubble(rock) | :tip(rock, _) if @quarry(rock).waiting == 0 => :no_load
    :build(place) if @has_station_near(place) => :too_close
    :take_down(place) | :instruct(Station { place, .. })
      if not @stations.any(station => station.place == place) => :no_station
    :sell(buyer) if @tray(buyer).is_empty() => :no_pebbles
    :deliver(commission) if @set_aside(commission).is_empty() => :no_pebbles
    else => if @cost(move) > @money { :too_poor } else { none }
  }
}

// Tipping beside the quarry is free, so a load that can't go in there can't go in anywhere.
pub fn Game.can_tip(self, rock: Rock) -> Bool {
  @refusal(:tip(rock, quarry.place_of(rock))) is none
}

pub fn Game.has_station_near(self, place: Int) -> Bool {
  @stations.any(station => (place - station.place).abs() < least_gap_between_stations)
}

// The load that a quarry has on show.
spec fn Game.next_load(self, rock: Rock) -> List<Outline> {
  rubble.load(@seed, rock, @quarries[Int(rock)].taken)
}

pub spec fn Game.stones_to_tip(self, rock: Rock, place: Place) -> [Stone] {
  @next_load(rock).map(rough => Stone(rock, rough, place))
}

// What a move adds to the purse, which is negative for one that costs money.
spec fn Game.gain(self, move: Move) -> Int {
  match move {
    :buy_rights(rock) => -quarry.price_of_rights(rock)
    :sell_rubble(rock) => market.rubble_price(rock, @next_load(rock))
    :tip(rock, place) => -6 * (place - quarry.place_of(rock)).abs()
    :build(_) => -40_00 * (@stations.size + 1)
    :take_down(_) => 20_00 * @stations.size
    :sell(buyer) => @tray(buyer).sum(pebble => pebble.price)
    :deliver(commission) => 3 * @set_aside(commission).sum(pebble => pebble.price)
    :set_routine(_, _) | :instruct(_) => 0
  }
}

spec fn is_quarry_after(move: Move, was: Quarry, now: Quarry) -> Bool {
  match move {
    :buy_rights(rock) if rock == was.rock => now == Quarry { ..was, is_owned: true }
    :set_routine(rock, routine) if rock == was.rock and routine != was.routine => {
      now == Quarry { ..was, routine, unpaid: none }
    }
    :sell_rubble(rock) | :tip(rock, _) if rock == was.rock => now.taken == was.taken + 1
      and now.waiting == was.waiting - 1
      and now == Quarry { ..was, taken: now.taken, waiting: now.waiting, unpaid: none }
    else => now == was
  }
}

spec fn are_stations_after(move: Move, was: [Station], now: [Station]) -> Bool {
  match move {
    :build(place) => is_permutation(now, was + [Station { place }])
    :instruct(orders) =>
      now == was.map(station => if station.place == orders.place { orders } else { station })
    :take_down(place) =>
      now == was.filter(station => station.place != place) and now.size == was.size - 1
    else => now == was
  }
}

pub fn Game.make(edit self, move: Move) {
  claim fails == (old @refusal(move) is not none)
  claim if fails { identical(self, old self) }
  claim if succeeds { @money == old @money + (old self).gain(move) }

  // A move does what it says, and nothing else.
  claim @seed == old @seed and @month == old @month
  claim if succeeds {
    every index, was in old @quarries { is_quarry_after(move, was, @quarries[index]) }
  }

  claim if succeeds { are_stations_after(move, old @stations, @stations) }
  claim if succeeds and move is :instruct(orders) { @stations.has(orders) }
  claim if succeeds and move is :tip(rock, place) {
    @bed.stones == old @bed.stones + (old self).stones_to_tip(rock, place)
  } else {
    @bed == old @bed
  }

  claim if succeeds {
    match move {
      :sell(buyer) => has_sold(@shop, old @shop, (old self).tray(buyer))
      :deliver(commission) => has_sold(@shop, old @shop, (old self).set_aside(commission))
      else => @shop == old @shop
    }
  }

  claim every order: Commission {
    brought = if succeeds and move == :deliver(order) {
      (old self).set_aside(order).size
    } else {
      0
    }

    @received(order) == (old self).received(order) + brought
  }

  // A record goes with its station, and no other move touches one.
  claim if succeeds and move is :take_down(place) {
    @logbook.finds == (old @logbook.finds).filter(find => find.station != place)
  } else {
    @logbook == old @logbook
  }

  // Nothing that the merchant does touches a stone that has been tipped.
  claim @bed.stones.size >= old @bed.stones.size
  claim every id, stone in old @bed.stones { @bed.stones[id] == stone }

  if @refusal(move) is some(refusal) { fail refusal }
  @money -= @cost(move)
  match move {
    :buy_rights(rock) => @quarries[Int(rock)].is_owned = true
    :sell_rubble(rock) => @money += market.rubble_price(rock, @take_load(rock))
    :tip(rock, place) => @bed.tip(rock, @take_load(rock), place)
    :set_routine(rock, routine) => @quarries[Int(rock)].set_routine(routine)
    :build(place) => {
      @stations.push(Station { place })
      @stations.sort_by(station => station.place)
    }
    :instruct(orders) => {
      for edit station in @stations {
        if station.place == orders.place { station = orders }
      }
    }
    :take_down(place) => {
      @money += @station_refund()
      @stations.retain(station => station.place != place)
      @logbook.close(place)
    }
    :sell(buyer) => @sell(@tray(buyer))
    :deliver(commission) => @deliver(commission)
  }
}

// Why these loads can't all be tipped now, or none if they can.
pub fn Game.refusal_to_tip(self, rock: Rock, place: Place, loads: Batch) -> Refusal? {
  spec has_loads = @month < 480 and @quarry(rock).is_owned and @quarry(rock).waiting >= loads
  claim (result is none) == (has_loads and @money + loads * @gain(:tip(rock, place)) >= 0)
  claim if has_loads { result is none or result == :too_poor }

  if @refusal(:tip(rock, place)) is some(refusal) { return refusal }
  if @quarry(rock).waiting < loads { return :no_load }
  if loads * @cost(:tip(rock, place)) > @money { :too_poor } else { none }
}

// The game after making a move so many times by hand, or none if one of them would be refused.
// Only claims use it, but a spec function couldn't call `make`.
fn Game.after_making(self, move: Move, times: Int) -> Game? {
  if times <= 0 { return copy self }
  var game = try @after_making(move, times - 1)
  game.make(move) catch _ { return none }
  game
}

// Tips them all, or else none.
pub fn Game.tip(edit self, rock: Rock, place: Place, loads: Batch) {
  spec by_hand = (old self).after_making(:tip(rock, place), loads)
  claim fails == (by_hand is none)
  claim if succeeds { by_hand == self }

  // Every load is taken, tipped and paid for, or nothing changes.
  claim fails == (old @refusal_to_tip(rock, place, loads) is not none)
  claim if fails { identical(self, old self) }
  claim if succeeds {
    @money == old @money + loads * (old self).gain(:tip(rock, place))
      and @quarry(rock).waiting == old @quarry(rock).waiting - loads
      and @bed.stones.size == old @bed.stones.size + 16 * loads
  }

  if @refusal_to_tip(rock, place, loads) is some(refusal) { fail refusal }
  for done in 0..loads {
    invariant (old self).after_making(:tip(rock, place), done) == self
    invariant @month == old @month and @quarry(rock).is_owned
    invariant @money == old @money + done * (old self).gain(:tip(rock, place))
    invariant @bed.stones.size == old @bed.stones.size + 16 * done

    // Each tip uses just one of the loads that were counted, so none is refused partway.
    invariant @quarry(rock).waiting == old @quarry(rock).waiting - done

    @make(:tip(rock, place))
  }
}

fn Game.take_load(edit self, rock: Rock) -> List<Outline> { @quarries[Int(rock)].take_load(@seed) }

fn Game.sell(edit self, pebbles: [Pebble], multiple: Size = 1) {
  proved require is_picked_from(pebbles, @shop.stock)

  // The purse gains just what each pebble's own outline is worth to its buyer.
  spec sold = (old @shop.stock).filter(pebble => pebbles.map(other => other.id).has(pebble.id))
  claim @money == old @money + multiple * sold.sum(pebble => pebble.price)
  claim @money == old @money + multiple * pebbles.sum(pebble => pebble.price)
  claim has_sold(@shop, old @shop, pebbles)
  claim if pebbles == old @shop.stock { @shop.stock.is_empty() }

  proof shop.ids_find_the_same_worth(pebbles, @shop.stock)
  @money += @shop.sell(pebbles.map(pebble => pebble.id), multiple)
}

fn Game.deliver(edit self, commission: Commission) {
  pebbles = @set_aside(commission)
  @delivered.get_or_insert(commission, 0) += pebbles.size
  @sell(pebbles, multiple: premium)
}

spec fn keeps_the_books(now: Game, was: Game) -> Bool {
  (every order: Commission { now.received(order) == was.received(order) })
    and every index, pit in was.quarries {
      now.quarries[index].is_owned == pit.is_owned and now.quarries[index].routine == pit.routine
    }
}

// What a quarry's routine adds to the purse if it's carried out, which is what its move would.
spec fn Game.routine_gain(self, rock: Rock) -> Int {
  match @quarries[Int(rock)].routine {
    :keep => 0
    :sell => @gain(:sell_rubble(rock))
    :tip(place) => @gain(:tip(rock, place))
  }
}

// The purse in the coming January, once this many quarries have had their one turn. A routine that
// can't be paid for when its turn comes is left out.
spec fn Game.purse_after_turns(self, turns: Int) -> Int {
  if turns <= 0 or turns > Rock.all.size { return @money }
  purse = @purse_after_turns(turns - 1)
  gain = @routine_gain(Rock.all[turns - 1])
  if purse + gain >= 0 { purse + gain } else { purse }
}

// A quarry has cut its yearly load, and has given up one load just if its routine was carried out.
// It shows an unpaid carter just if the routine wasn't.
spec fn is_quarry_after_turn(was: Quarry, now: Quarry, can_pay: Bool) -> Bool {
  used = Int(was.routine != :keep and can_pay)
  now.taken == was.taken + used
    and now.waiting == min(was.waiting + 1, 3) - used
    and now == Quarry { ..was, taken: now.taken, waiting: now.waiting, unpaid: now.unpaid }
    and match was.routine {
      :tip(place) if not can_pay => now.unpaid == quarry.cartage(was.rock, place)
      else => now.unpaid is none
    }
}

spec fn Game.can_pay_in_turn(self, rock: Rock) -> Bool {
  @purse_after_turns(Int(rock)) + @routine_gain(rock) >= 0
}

spec fn has_logged(now: Game, was: Game) -> Bool {
  now.logbook.finds.size >= was.logbook.finds.size
    and now.logbook.finds[..was.logbook.finds.size] == was.logbook.finds
    and every id: Int {
      now.logbook.mentions(id) - was.logbook.mentions(id)
        == Int(is_collected(now.bed.stones, id)) - Int(is_collected(was.bed.stones, id))
    }
}

// Goes on to the next month, and lets its flow work on the stones.
pub fn Game.pass_month(edit self) {
  claim @bed.stones.size >= old @bed.stones.size
  claim every id, before in old @bed.stones { obeys_the_river(before, @bed.stones[id], @flow()) }
  claim @flow() == weather.flow_in_month(old @seed, @month)
  claim if old @month < 480 { @month == old @month + 1 } else { identical(self, old self) }
  claim @seed == old @seed and @stations == old @stations

  // The river runs once, with the new month's weather and luck, and what it does is kept.
  claim Bed.run.calls.size == Int(old @month < 480)
  claim before Bed.run(found, flow, stations, rng) {
    old @month < 480
      and found == old @bed
      and flow == weather.flow_in_month(old @seed, old @month + 1)
      and stations == old @stations
      and rng == random.stream(old @seed, -(old @month + 1))
  }

  claim every Bed.run(left) returned _ {
    every id, stone in left.stones { @bed.stones.get(id) == stone }
  }

  // The records gain just the stones that were collected this month.
  claim has_logged(self, old self)

  // The quarries are worked only in January, and each by its own routine.
  claim if @month % 12 != 0 or @month == 480 { @bed.stones.size == old @bed.stones.size }
  claim if @month % 12 != 0 { @quarries == old @quarries and @money == old @money }
  claim if @month % 12 == 0 and @month < 480 {
    every rock: Rock { Game.work_quarry(_, rock).calls.size == 1 }
  }

  // A January costs or pays just what its routines' moves would, and takes just their loads.
  claim if @month % 12 == 0 and @month < 480 {
    @money == (old self).purse_after_turns(Rock.all.size)
  }

  claim if @month % 12 == 0 and @month < 480 {
    every rock: Rock {
      is_quarry_after_turn(old @quarry(rock), @quarry(rock), (old self).can_pay_in_turn(rock))
    }
  }

  // No load is lost in silence: a routine that leaves its load in the yard shows an unpaid carter.
  claim if @month % 12 == 0 and @month < 480 {
    every index, pit in @quarries {
      (pit.unpaid is not none) == (pit.routine != :keep and pit.taken == old @quarries[index].taken)
    }
  }

  // The lease's end takes that away, and does nothing else to a quarry.
  claim if old @month == 479 {
    @quarries == (old @quarries).map(pit => Quarry { ..pit, unpaid: none })
  }

  // Time takes away no rights or routine, and forgets no delivery.
  claim keeps_the_books(self, old self)

  // Without a routine to tip or sell, waiting costs nothing and pays nothing until the end.
  claim if @month < 480 and (every pit in old @quarries { pit.routine == :keep }) {
    @money == old @money and @bed.stones.size == old @bed.stones.size
  }

  // Pebbles are sold only as the lease ends, when they all go at their plain price.
  claim before Shop.sell(_, _, multiple) { old @month == 479 and multiple == 1 }
  claim if old @month == 479 {
    @shop.stock.is_empty() and @money == old @money + @shop.takings() - (old @shop).takings()
  }

  if @is_over() { return }
  @month += 1
  @run_river()

  // The river itself sells nothing, so the last month's takings are all from the closing sale.
  prove @money == old @money and @shop.takings() == (old @shop).takings()
  if @is_over() {
    @sell(copy @shop.stock)
    for edit pit in @quarries { pit.unpaid = none }
  } else if @month % months_in_a_year == 0 {
    for done, rock in Rock.all {
      // The quarries so far have each been worked once.
      invariant every other: Rock {
        Game.work_quarry(_, other).calls.size == Int(Int(other) < done)
      }

      invariant @money == (old self).purse_after_turns(done)
      invariant every other: Rock {
        if Int(other) < done {
          is_quarry_after_turn(
            old @quarry(other),
            @quarry(other),
            (old self).can_pay_in_turn(other),
          )
        } else {
          @quarry(other) == old @quarry(other)
        }
      }

      @work_quarry(rock)
    }
  }
}

fn Game.run_river(edit self) {
  // The weather and the rubble use the streams from zero up.
  var rng = random.stream(@seed, -Int(@month))
  collected = @bed.run(@flow(), @stations, edit rng)
  for done, id in collected {
    invariant every other: Int {
      @shop.arrivals(other) == (old @shop).arrivals(other) + collected[..done].count_of(other)
    }

    invariant every other: Int {
      @logbook.mentions(other) == (old @logbook).mentions(other) + collected[..done].count_of(other)
    }

    @shop.add(id, @bed.stones[id])
    @logbook.add(id, @bed.stones[id], @stations)
  }
}

fn Game.work_quarry(edit self, rock: Rock) {
  proved require @month < 480
  spec routine = old @quarries[Int(rock)].routine
  spec gain = (old self).routine_gain(rock)
  spec can_pay = old @money + gain >= 0

  // The routine does what its move would by hand, or nothing if that can't be paid for.
  claim @money == old @money + (if can_pay { gain } else { 0 })
  claim every other: Rock {
    (was, now) = (old @quarry(other), @quarry(other))
    if other == rock { is_quarry_after_turn(was, now, can_pay) } else { now == was }
  }

  claim if can_pay and routine is :tip(place) {
    @bed.stones == old @bed.stones + (old self).stones_to_tip(rock, place)
  } else {
    @bed == old @bed
  }

  claim @seed == old @seed and @month == old @month and @stations == old @stations
  claim @shop == old @shop and @logbook == old @logbook and keeps_the_books(self, old self)

  claim Quarry.cut_load.calls.size == 1 and Game.make.calls.size == Int(routine != :keep)
  claim before Quarry.cut_load(pit) { pit.rock == rock }
  claim before Game.make(_, move) {
    Quarry.cut_load called
      and move
        == if routine is :tip(place) { Move.tip(rock, place) } else { Move.sell_rubble(rock) }
  }

  @quarries[Int(rock)].cut_load()
  move: Move = match @quarry(rock).routine {
    :keep => return
    :sell => :sell_rubble(rock)
    :tip(place) => :tip(rock, place)
  }

  // A routine has its rights and its load, so it can lack only the money for the carter.
  @make(move) catch _ { @quarries[Int(rock)].unpaid = @cost(move) }
}
