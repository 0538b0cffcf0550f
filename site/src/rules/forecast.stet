// What the river will make of some stones. It says where, since only the weather knows when.
import ./market { Buyer }
import ./river { Place, mouth, strength }
import ./stone { Stone }
import ./weather { ordinary_spring }

pub data Forecast {
  // For each place, what each buyer would pay for all of the stones that can get there.
  takings: List<List<Int>>,
  // The first place from which most of the stones are too heavy for an ordinary year, unless that's
  // `stuck_at`, where high water wouldn't help.
  stranded_at: Place?,
  // The place by which most of the stones are stuck for good.
  stuck_at: Place?,
  // The place by which most of the stones are sand.
  sand_at: Place?,
  // The journey of a stone of middling weight.
  sample: List<Stone>,
}

pub fn Forecast.new(stones: [Stone]) -> Forecast {
  journeys = stones.sorted_by(stone => stone.weight).map(stone => stone.way_ahead())
  stranded_at = reached_by_most(journeys.filter_map(stages => stranding(stages)), stones.size)
  stuck_at = reached_by_most(journeys.filter_map(stages => sticking(stages)), stones.size)
  Forecast {
    takings: takings_along(journeys),
    stranded_at: if stranded_at == stuck_at { none } else { stranded_at },
    stuck_at,
    sand_at: reached_by_most(journeys.filter_map(stages => wearing_out(stages)), stones.size),
    sample: if journeys.is_empty() { [] } else { journeys[journeys.size / 2] },
  }
}

fn takings_along(journeys: [List<Stone>]) -> List<List<Int>> {
  var takings = List.filled(mouth + 1, List.filled(Buyer.all.size, 0))
  for stages in journeys {
    for stage in stages {
      if stage.fate != :in_river { continue }
      bid = market.best_bid(Buyer.all, stage.rock, stage.outline) else continue
      takings[stage.place][Int(bid.buyer)] += bid.price
    }
  }

  takings
}

fn stranding(stages: [Stone]) -> Place? {
  stages.first_where(stage => stage.weight > strength(stage.place, ordinary_spring))?.place
}

fn sticking(stages: [Stone]) -> Place? {
  stages.first_where(stage => stage.is_stuck_for_good())?.place
}

fn wearing_out(stages: [Stone]) -> Place? {
  stages.first_where(stage => stage.fate == :sand)?.place
}

fn reached_by_most(places: [Place], stone_count: Int) -> Place? {
  places.sorted().get(stone_count / 2)
}

pub fn Forecast.worth_at(self, place: Place) -> Int { @takings[place].sum() }

// Where the stones would fetch the most, or none if nobody would buy them anywhere.
pub fn Forecast.best_place(self) -> Place? {
  var best: Place = 0
  for place in 0..=mouth {
    if @worth_at(place) > @worth_at(best) { best = place }
  }

  if @worth_at(best) > 0 { best } else { none }
}
