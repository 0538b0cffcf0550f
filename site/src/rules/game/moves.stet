// The merchant's moves: what each costs, when it's refused, and what it does.
part of game

const price_of_a_first_station = 40_00
const least_gap_between_stations = river.places_in_a_kilometer

pub table Refusal | words: Str {
  lease_is_over   | "The lease is over."
  too_poor        | "You can't afford that."
  has_rights      | "You already have the rights to that quarry."
  no_rights       | "You don't have the rights to that quarry."
  no_load         | "The yard is empty until next year."
  too_close       | "Stations have to be a kilometer apart."
  no_station      | "There's no station there."
  no_pebbles      | "There are no pebbles to sell."
}

// Each station costs more than the last, and taking one down brings back half of the last's price.
pub fn Game.station_price(self) -> Int { price_of_a_first_station * (@stations.size + 1) }
pub fn Game.station_refund(self) -> Int { price_of_a_first_station * @stations.size / 2 }

pub proof fn a_station_fetches_less_than_it_cost(before: Game, built: Game) {
  require built.stations.size == before.stations.size + 1
  claim 0 < built.station_refund() < before.station_price()
}

pub fn Game.cost(self, move: Move) -> Int {
  claim result == max(-@gain(move), 0)

  match move {
    :buy_rights(rock) => quarry.price_of_rights(rock)
    :tip(rock, place) => quarry.cartage(rock, place)
    :build(_) => @station_price()
    else => 0
  }
}

// What a move needs, apart from time and money.
spec fn Game.has_means_for(self, move: Move) -> Bool {
  match move {
    :buy_rights(rock) => not @quarries[Int(rock)].is_owned
    :sell_rubble(rock) | :tip(rock, _) =>
      @quarries[Int(rock)].is_owned and @quarries[Int(rock)].waiting > 0
    :set_routine(rock, _) => @quarries[Int(rock)].is_owned
    :build(place) => every station in @stations { (station.place - place).abs() >= 5 }
    :instruct(orders) => any station in @stations { station.place == orders.place }
    :take_down(place) => any station in @stations { station.place == place }
    :sell(buyer) => @tray(buyer).size > 0
    :deliver(commission) => @set_aside(commission).size > 0
  }
}

// Why a move can't be made now, or none if it can.
pub fn Game.refusal(self, move: Move) -> Refusal? {
  claim (result is none) == (@month < 480 and @has_means_for(move) and @cost(move) <= @money)

  if @is_over() { return :lease_is_over }
  match move {
    :buy_rights(rock) if @quarry(rock).is_owned => :has_rights
    :sell_rubble(rock) | :tip(rock, _) | :set_routine(rock, _) if not @quarry(rock).is_owned =>
      :no_rights
    :sell_rubble(rock) | :tip(rock, _) if @quarry(rock).waiting == 0 => :no_load
    :build(place) if @has_station_near(place) => :too_close
    :take_down(place) | :instruct(Station { place, .. })
      if not @stations.any(station => station.place == place) => :no_station
    :sell(buyer) if @tray(buyer).is_empty() => :no_pebbles
    :deliver(commission) if @set_aside(commission).is_empty() => :no_pebbles
    else => if @cost(move) > @money { :too_poor } else { none }
  }
}

// Tipping beside the quarry is free, so a load that can't go in there can't go in anywhere.
pub fn Game.can_tip(self, rock: Rock) -> Bool {
  @refusal(:tip(rock, quarry.place_of(rock))) is none
}

pub fn Game.has_station_near(self, place: Int) -> Bool {
  @stations.any(station => (place - station.place).abs() < least_gap_between_stations)
}

// The load that a quarry has on show.
spec fn Game.next_load(self, rock: Rock) -> List<Outline> {
  rubble.load(@seed, rock, @quarries[Int(rock)].taken)
}

pub spec fn Game.stones_to_tip(self, rock: Rock, place: Place) -> [Stone] {
  @next_load(rock).map(rough => Stone(rock, rough, place))
}

// What a move adds to the purse, which is negative for one that costs money.
spec fn Game.gain(self, move: Move) -> Int {
  match move {
    :buy_rights(rock) => -quarry.price_of_rights(rock)
    :sell_rubble(rock) => market.rubble_price(rock, @next_load(rock))
    :tip(rock, place) => -6 * (place - quarry.place_of(rock)).abs()
    :build(_) => -40_00 * (@stations.size + 1)
    :take_down(_) => 20_00 * @stations.size
    :sell(buyer) => @tray(buyer).sum(pebble => pebble.price)
    :deliver(commission) => 3 * @set_aside(commission).sum(pebble => pebble.price)
    :set_routine(_, _) | :instruct(_) => 0
  }
}

spec fn is_quarry_after(move: Move, was: Quarry, now: Quarry) -> Bool {
  match move {
    :buy_rights(rock) if rock == was.rock => now == Quarry { ..was, is_owned: true }
    :set_routine(rock, routine) if rock == was.rock and routine != was.routine => {
      now == Quarry { ..was, routine, unpaid: none }
    }
    :sell_rubble(rock) | :tip(rock, _) if rock == was.rock => now.taken == was.taken + 1
      and now.waiting == was.waiting - 1
      and now == Quarry { ..was, taken: now.taken, waiting: now.waiting, unpaid: none }
    else => now == was
  }
}

spec fn are_stations_after(move: Move, was: [Station], now: [Station]) -> Bool {
  match move {
    :build(place) => is_permutation(now, was + [Station { place }])
    :instruct(orders) =>
      now == was.map(station => if station.place == orders.place { orders } else { station })
    :take_down(place) =>
      now == was.filter(station => station.place != place) and now.size == was.size - 1
    else => now == was
  }
}

pub fn Game.make(edit self, move: Move) {
  claim fails == (old @refusal(move) is not none)
  claim if fails { identical(self, old self) }
  claim if succeeds { @money == old @money + (old self).gain(move) }

  // A move does what it says, and nothing else.
  claim @seed == old @seed and @month == old @month
  claim if succeeds {
    every index, was in old @quarries { is_quarry_after(move, was, @quarries[index]) }
  }

  claim if succeeds { are_stations_after(move, old @stations, @stations) }
  claim if succeeds and move is :instruct(orders) { @stations.has(orders) }

  // A tip adds its stones, and nothing that the merchant does touches one that has been tipped.
  claim if succeeds and move is :tip(rock, place) {
    @bed.stones == old @bed.stones + (old self).stones_to_tip(rock, place)
  } else {
    @bed == old @bed
  }

  claim if succeeds {
    match move {
      :sell(buyer) => has_sold(@shop, old @shop, (old self).tray(buyer))
      :deliver(commission) => has_sold(@shop, old @shop, (old self).set_aside(commission))
      else => @shop == old @shop
    }
  }

  claim every order: Commission {
    brought = if succeeds and move == :deliver(order) {
      (old self).set_aside(order).size
    } else {
      0
    }

    @received(order) == (old self).received(order) + brought
  }

  // A record goes with its station, and no other move touches one.
  claim if succeeds and move is :take_down(place) {
    @logbook.finds == (old @logbook.finds).filter(find => find.station != place)
  } else {
    @logbook == old @logbook
  }

  if @refusal(move) is some(refusal) { fail refusal }
  @money -= @cost(move)
  match move {
    :buy_rights(rock) => @quarries[Int(rock)].is_owned = true
    :sell_rubble(rock) => @money += market.rubble_price(rock, @take_load(rock))
    :tip(rock, place) => @bed.tip(rock, @take_load(rock), place)
    :set_routine(rock, routine) => @quarries[Int(rock)].set_routine(routine)
    :build(place) => {
      @stations.push(Station { place })
      @stations.sort_by(station => station.place)
    }
    :instruct(orders) => {
      for edit station in @stations {
        if station.place == orders.place { station = orders }
      }
    }
    :take_down(place) => {
      @money += @station_refund()
      @stations.retain(station => station.place != place)
      @logbook.close(place)
    }
    :sell(buyer) => @sell(@tray(buyer))
    :deliver(commission) => @deliver(commission)
  }
}

// Why these loads can't all be tipped now, or none if they can.
pub fn Game.refusal_to_tip(self, rock: Rock, place: Place, loads: Batch) -> Refusal? {
  spec has_loads = @month < 480 and @quarry(rock).is_owned and @quarry(rock).waiting >= loads
  claim (result is none) == (has_loads and @money + loads * @gain(:tip(rock, place)) >= 0)
  claim if has_loads { result is none or result == :too_poor }

  if @refusal(:tip(rock, place)) is some(refusal) { return refusal }
  if @quarry(rock).waiting < loads { return :no_load }
  if loads * @cost(:tip(rock, place)) > @money { :too_poor } else { none }
}

// The game after making a move so many times by hand, or none if one of them would be refused.
// Only claims use it, but a spec function couldn't call `make`.
fn Game.after_making(self, move: Move, times: Int) -> Game? {
  if times <= 0 { return copy self }
  var game = try @after_making(move, times - 1)
  game.make(move) catch _ { return none }
  game
}

// Tips them all, or else none.
pub fn Game.tip(edit self, rock: Rock, place: Place, loads: Batch) {
  spec by_hand = (old self).after_making(:tip(rock, place), loads)
  claim fails == (by_hand is none)
  claim if succeeds { by_hand == self }

  // Every load is taken, tipped and paid for, or nothing changes.
  claim fails == (old @refusal_to_tip(rock, place, loads) is not none)
  claim if fails { identical(self, old self) }
  claim if succeeds {
    @money == old @money + loads * (old self).gain(:tip(rock, place))
      and @quarry(rock).waiting == old @quarry(rock).waiting - loads
      and @bed.stones.size == old @bed.stones.size + 16 * loads
  }

  if @refusal_to_tip(rock, place, loads) is some(refusal) { fail refusal }
  for done in 0..loads {
    invariant (old self).after_making(:tip(rock, place), done) == self
    invariant @month == old @month and @quarry(rock).is_owned

    // Each tip so far has cost the same, and added one load's stones.
    invariant @money == old @money + done * (old self).gain(:tip(rock, place))
    invariant @bed.stones.size == old @bed.stones.size + 16 * done

    // Each tip uses just one of the loads that were counted, so none is refused partway.
    invariant @quarry(rock).waiting == old @quarry(rock).waiting - done

    @make(:tip(rock, place))
  }
}

fn Game.take_load(edit self, rock: Rock) -> List<Outline> { @quarries[Int(rock)].take_load(@seed) }

fn Game.sell(edit self, pebbles: [Pebble], multiple: Size = 1) {
  proved require is_picked_from(pebbles, @shop.stock)

  // The purse gains just what each pebble's own outline is worth to its buyer.
  spec sold = (old @shop.stock).filter(pebble => pebbles.map(other => other.id).has(pebble.id))
  claim @money == old @money + multiple * sold.sum(pebble => pebble.price)
  claim @money == old @money + multiple * pebbles.sum(pebble => pebble.price)
  claim has_sold(@shop, old @shop, pebbles)
  claim if pebbles == old @shop.stock { @shop.stock.is_empty() }

  proof shop.ids_find_the_same_worth(pebbles, @shop.stock)
  @money += @shop.sell(pebbles.map(pebble => pebble.id), multiple)
}
