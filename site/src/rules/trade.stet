// The estimates for the stations, for the site of a new one and for the quarries' routines.
import ./game { Game, look_alike, years_in_the_lease }
import ./haul { Haul }
import ./market
import ./quarry { Quarry }
import ./river { Place }
import ./rock { Rock }
import ./station { Station }
import ./stone { Stone }
import ./weather { Foresight, months_in_a_year }

// The load that a tipping routine is assumed to put in each January.
data Yearly { rock: Rock, load: List<Stone>, cartage: Int, rough_price: Int }

fn Yearly.new(pit: Quarry, seed: Int, place: Place) -> Yearly {
  load = pit.next_stones(seed, place)
  Yearly {
    rock: pit.rock,
    load,
    cartage: quarry.cartage(pit.rock, place),
    rough_price: market.rubble_price(pit.rock, load.map(stone => stone.rough)),
  }
}

fn yearly_loads(game: Game) -> List<Yearly> {
  tipping = game.quarries.filter_map(pit => {
    if pit.routine is :tip(place) { some((pit, place)) } else { none }
  })

  tipping.map(((pit, place)) => Yearly(pit, game.seed, place))
}

// All that's in the river or will be tipped by a routine, and the stations that wait for it. This
// holds only what the player can see, and not the game or its seed.
pub data Trade {
  in_river: List<Stone>,
  routines: List<Yearly>,
  stations: List<Station>,
  foresight: Foresight,
}

pub data TradeEstimate {
  // What each station should take, under its place.
  shares: Map<Place, F64>,
  // The quarries whose routine would earn less next January than the load would sold rough.
  better_rough: List<Rock>,
}

pub fn TradeEstimate.total(self) -> F64 { @shares.values().sum() }

pub fn Trade.new(game: Game) -> Trade {
  // It has each stone that's in the river once, and no other.
  claim is_permutation(result.in_river, game.bed.stones.filter(stone => stone.fate == :in_river))
  claim result.stations == game.stations and result.foresight.month == game.month

  Trade {
    in_river: game.bed.stones.filter(stone => stone.fate == :in_river),
    routines: yearly_loads(game),
    stations: game.stations,
    foresight: Foresight(game.seed, game.month),
  }
}

pub proof fn nothing_unseen_is_given_away(one: Game, other: Game) {
  require look_alike(one, other)
  claim Trade(one) == Trade(other)

  prove yearly_loads(one) == yearly_loads(other)
}

pub fn Trade.estimate(self) -> TradeEstimate {
  claim before Trade.shares(trade, given) { trade == self and given == @stations }
  claim Trade.shares.calls.size == 1

  TradeEstimate {
    shares: @shares(@stations),
    better_rough: @routines.filter(routine => @is_better_rough(routine)).map(it => it.rock),
  }
}

fn Trade.is_better_rough(self, routine: Yearly) -> Bool {
  january = @coming_januaries().first() else return false
  worth = Haul(routine.load, [january], @stations, @foresight).total()
  worth - F64(routine.cartage) < F64(routine.rough_price)
}

// The total if a station were built here, with everything ticked.
pub fn Trade.total_with_station(self, place: Place) -> F64 {
  claim before Trade.shares(trade, given) {
    trade == self and given == @stations + [Station { place }]
  }

  claim Trade.shares.calls.size == 1

  @shares(@stations + [Station { place }]).values().sum()
}

fn Trade.shares(self, stations: [Station]) -> Map<Place, F64> {
  // The river's stones and the routines' loads are each counted once, and nothing else is.
  claim before Trade.from_river(trade, given) { trade == self and given == stations }
  claim before Trade.from_routines(trade, given) { trade == self and given == stations }
  claim Trade.from_river.calls.size == 1 and Trade.from_routines.calls.size == 1
  claim Haul.new.calls.size == 2

  (rolling, tipped) = (@from_river(stations), @from_routines(stations))
  Map.of(stations, it => (it.place, rolling.share_of(it) + tipped.share_of(it)))
}

// The river's stones go in today, and never again.
fn Trade.from_river(self, stations: [Station]) -> Haul {
  claim Haul.new.calls.size == 1
  claim before Haul.new(stones, tippings, given, foresight) {
    stones == @in_river
      and tippings == [@foresight.month]
      and given == stations
      and foresight == @foresight
  }

  Haul(@in_river, [@foresight.month], stations, @foresight)
}

fn Trade.from_routines(self, stations: [Station]) -> Haul {
  claim Haul.new.calls.size == 1
  claim before Haul.new(stones, _, given, foresight) {
    stones == @routines.flat_map(routine => routine.load)
      and given == stations
      and foresight == @foresight
  }

  loads = @routines.flat_map(routine => routine.load)
  Haul(loads, @coming_januaries(), stations, @foresight)
}

fn Trade.coming_januaries(self) -> List<Size> {
  januaries: List<Size> = List.filled_by(years_in_the_lease, year => year * months_in_a_year)
  januaries.filter(month => month > @foresight.month)
}
