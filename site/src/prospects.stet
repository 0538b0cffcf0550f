// What each estimate on the page is about. A question holds only what the player can see, and not
// the game or its seed, so its answer can't give away the weather or the luck to come.
import ./aim
import ./rules/estimate { Estimate }
import ./rules/forecast { Forecast }
import ./rules/game { Game, years_in_the_lease }
import ./rules/market
import ./rules/outline { Outline }
import ./rules/quarry { Batch, Quarry }
import ./rules/river { Place }
import ./rules/rock { Rock }
import ./rules/station { Station }
import ./rules/stone { Stone }
import ./rules/weather { Foresight, months_in_a_year }

// The loads that are being aimed. Only the next can be seen, so each is supposed to be like it.
pub data Tipping { load: List<Stone>, loads: Batch, stations: List<Station>, foresight: Foresight }

// It has the place of the station that was supposed, if the player has none.
pub data LoadEstimate { supposed: Place?, worth: F64, years_to_half: Int }

pub fn Tipping.new(game: Game, rock: Rock, place: Place, loads: Batch = 1) -> Tipping {
  Tipping {
    load: game.quarry(rock).next_stones(game.seed, place),
    loads,
    stations: game.stations,
    foresight: Foresight(game.seed, game.month),
  }
}

// This is none if there's no station, and no best place to suppose one at.
pub fn Tipping.estimate(self) -> LoadEstimate? {
  supposed = if @stations.is_empty() { some(try Forecast(@load).best_place()) } else { none }
  stations: List<Station> = if supposed is some(place) { [Station { place }] } else { @stations }
  found = Estimate(@load, [@foresight.month], stations, @foresight)
  LoadEstimate {
    supposed,
    worth: F64(@loads) * found.total(),
    years_to_half: found.years_to_half(),
  }
}

// The load that a tipping routine is supposed to put in each January.
data Yearly { rock: Rock, load: List<Stone>, cartage: Int, rough_price: Int }

fn Yearly.new(pit: Quarry, seed: Int, place: Place) -> Yearly {
  load = pit.next_stones(seed, place)
  Yearly {
    rock: pit.rock,
    load,
    cartage: quarry.cartage(pit.rock, place),
    rough_price: market.rubble_price(pit.rock, load.map(stone => stone.rough)),
  }
}

fn yearly_loads(game: Game) -> List<Yearly> {
  tipping = game.quarries.filter_map(pit => {
    if pit.routine is :tip(place) { some((pit, place)) } else { none }
  })

  tipping.map(((pit, place)) => Yearly(pit, game.seed, place))
}

// All that's in the river or will be tipped by a routine, and the stations that wait for it.
pub data Trade {
  in_river: List<Stone>,
  routines: List<Yearly>,
  stations: List<Station>,
  foresight: Foresight,
}

pub data TradeEstimate {
  // What each station should take, under its place.
  shares: Map<Place, F64>,
  // The quarries whose routine would earn less next January than the load would sold rough.
  better_rough: List<Rock>,
}

pub fn TradeEstimate.total(self) -> F64 { @shares.values().sum() }

pub fn Trade.new(game: Game) -> Trade {
  // It has each stone that's in the river once, and no other.
  claim is_permutation(result.in_river, game.bed.stones.filter(stone => stone.fate == :in_river))
  claim result.stations == game.stations and result.foresight.month == game.month

  Trade {
    in_river: game.bed.stones.filter(stone => stone.fate == :in_river),
    routines: yearly_loads(game),
    stations: game.stations,
    foresight: Foresight(game.seed, game.month),
  }
}

// The two games may have different seeds, and so different luck and later weather.
spec fn look_alike(one: Game, other: Game) -> Bool {
  year = one.month / 12
  one.month == other.month
    and one.stations == other.stations
    and one.quarries == other.quarries
    and one.bed == other.bed
    and weather.in_year(one.seed, year) == weather.in_year(other.seed, year)
    and weather.in_year(one.seed, year + 1) == weather.in_year(other.seed, year + 1)
    and every pit in one.quarries {
      if pit.routine is :tip(_) { pit.next_load(one.seed) == pit.next_load(other.seed) }
    }
}

// Every estimate is worked out from one of these two, and from the place that's aimed at.
pub proof fn nothing_unseen_is_given_away(one: Game, other: Game, rock: Rock, place: Place) {
  require look_alike(one, other)
  claim if one.quarry(rock).next_load(one.seed) == other.quarry(rock).next_load(other.seed) {
    every loads: Batch {
      Tipping(one, rock, place, loads) == Tipping(other, rock, place, loads)
    }
  }

  claim Trade(one) == Trade(other)

  prove yearly_loads(one) == yearly_loads(other)
}

pub fn Trade.estimate(self) -> TradeEstimate {
  claim before Trade.shares(trade, given) { trade == self and given == @stations }
  claim Trade.shares.calls.size == 1

  TradeEstimate {
    shares: @shares(@stations),
    better_rough: @routines.filter(routine => @is_better_rough(routine)).map(it => it.rock),
  }
}

fn Trade.is_better_rough(self, routine: Yearly) -> Bool {
  january = @coming_januaries().first() else return false
  worth = Estimate(routine.load, [january], @stations, @foresight).total()
  worth - F64(routine.cartage) < F64(routine.rough_price)
}

// The total if a station were built here, with everything ticked.
pub fn Trade.total_with_station(self, place: Place) -> F64 {
  claim before Trade.shares(trade, given) {
    trade == self and given == @stations + [Station { place }]
  }

  claim Trade.shares.calls.size == 1

  @shares(@stations + [Station { place }]).values().sum()
}

fn Trade.shares(self, stations: [Station]) -> Map<Place, F64> {
  // The river's stones and the routines' loads are each counted once, and nothing else is.
  claim before Trade.from_river(trade, given) { trade == self and given == stations }
  claim before Trade.from_routines(trade, given) { trade == self and given == stations }
  claim Trade.from_river.calls.size == 1 and Trade.from_routines.calls.size == 1
  claim Estimate.new.calls.size == 2

  (rolling, tipped) = (@from_river(stations), @from_routines(stations))
  Map.of(stations, it => (it.place, rolling.share_of(it) + tipped.share_of(it)))
}

// The river's stones go in today, and never again.
fn Trade.from_river(self, stations: [Station]) -> Estimate {
  claim Estimate.new.calls.size == 1
  claim before Estimate.new(stones, tippings, given, foresight) {
    stones == @in_river
      and tippings == [@foresight.month]
      and given == stations
      and foresight == @foresight
  }

  Estimate(@in_river, [@foresight.month], stations, @foresight)
}

fn Trade.from_routines(self, stations: [Station]) -> Estimate {
  claim Estimate.new.calls.size == 1
  claim before Estimate.new(stones, _, given, foresight) {
    stones == @routines.flat_map(routine => routine.load)
      and given == stations
      and foresight == @foresight
  }

  loads = @routines.flat_map(routine => routine.load)
  Estimate(loads, @coming_januaries(), stations, @foresight)
}

fn Trade.coming_januaries(self) -> List<Size> {
  januaries: List<Size> = List.filled_by(years_in_the_lease, year => year * months_in_a_year)
  januaries.filter(month => month > @foresight.month)
}
