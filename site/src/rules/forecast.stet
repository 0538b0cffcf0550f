// What the river will make of some stones. It says where, since only the weather knows when.
import ./market { Buyer }
import ./river { Place, mouth, strength }
import ./stone { Stone }
import ./weather { ordinary_spring }

pub data Forecast {
  // For each place, what each buyer would pay for all of the stones that can get there.
  takings: List<List<Int>>,
  // The first place from which most of the stones are too heavy for an ordinary year, unless that's
  // `stuck_at`, where high water wouldn't help.
  stranded_at: Place?,
  // The place by which most of the stones are stuck for good.
  stuck_at: Place?,
  // The place by which most of the stones are sand.
  sand_at: Place?,
  // The journey of a stone of middling weight.
  sample: List<Stone>,
} where takings.size == mouth + 1

pub fn Forecast.new(stones: [Stone]) -> Forecast {
  spec ways = lightest_first(stones).map(stone => stone.way_ahead())
  claim adds_up(result.takings, ways.flat_map(way => way))

  journeys = lightest_first(stones).map(stone => stone.way_ahead())
  stranded_at = reached_by_most(journeys.filter_map(stages => stranding(stages)), stones.size)
  stuck_at = reached_by_most(journeys.filter_map(stages => sticking(stages)), stones.size)
  Forecast {
    takings: takings_along(journeys),
    stranded_at: if stranded_at == stuck_at { none } else { stranded_at },
    stuck_at,
    sand_at: reached_by_most(journeys.filter_map(stages => wearing_out(stages)), stones.size),
    sample: if journeys.is_empty() { [] } else { journeys[journeys.size / 2] },
  }
}

fn lightest_first(stones: [Stone]) -> List<Stone> {
  claim is_permutation(result, stones)

  stones.sorted_by(stone => stone.weight)
}

// What a buyer pays at a place for a stone at this stage, if it's there and they bid the most.
spec fn paid_for(stage: Stone, place: Int, buyer: Buyer) -> Int {
  if stage.place != place or stage.fate != :in_river { return 0 }
  bid = market.best_bid(Buyer.all, stage.rock, stage.outline) else return 0
  if bid.buyer == buyer { bid.price } else { 0 }
}

spec fn adds_up(takings: [List<Int>], stages: [Stone]) -> Bool {
  takings.size == mouth + 1 and every place, row in takings {
    row.size == Buyer.all.size and every buyer: Buyer {
      row[Int(buyer)] == stages.sum(stage => paid_for(stage, place, buyer))
    }
  }
}

fn takings_along(journeys: [List<Stone>]) -> List<List<Int>> {
  claim adds_up(result, journeys.flat_map(way => way))

  var takings = List.filled(mouth + 1, List.filled(Buyer.all.size, 0))
  for done, stages in journeys {
    invariant adds_up(takings, journeys[..done].flat_map(way => way))

    for step, stage in stages {
      invariant adds_up(takings, journeys[..done].flat_map(way => way) + stages[..step])

      if stage.fate != :in_river { continue }
      bid = market.best_bid(Buyer.all, stage.rock, stage.outline) else continue
      takings[stage.place][Int(bid.buyer)] += bid.price
    }
  }

  takings
}

fn stranding(stages: [Stone]) -> Place? {
  stages.first_where(stage => needs_high_water(stage))?.place
}

fn needs_high_water(stone: Stone) -> Bool {
  stone.fate == :in_river and stone.weight > strength(stone.place, ordinary_spring)
}

fn sticking(stages: [Stone]) -> Place? {
  stages.first_where(stage => stage.is_stuck_for_good())?.place
}

fn wearing_out(stages: [Stone]) -> Place? {
  stages.first_where(stage => stage.fate == :sand)?.place
}

fn reached_by_most(places: [Place], stone_count: Int) -> Place? {
  places.sorted().get(stone_count / 2)
}

pub fn Forecast.worth_at(self, place: Place) -> Int { @takings[place].sum() }

// Where the stones would fetch the most, or none if nobody would buy them anywhere.
pub fn Forecast.best_place(self) -> Place? {
  spec most = if result is some(place) { @takings[place].sum() } else { 0 }
  claim every place in 0..=mouth { @takings[place].sum() <= most }
  claim result is none or most > 0

  var best: Place = 0
  for place in 0..=mouth {
    if @worth_at(place) > @worth_at(best) { best = place }
  }

  if @worth_at(best) > 0 { best } else { none }
}
