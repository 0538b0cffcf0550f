import random
import ../test_helpers/outlines { circle }
import ../test_helpers/stories { pass_months }
import ./bed { Bed }
import ./game { Game, months_in_the_lease }
import ./rock { Rock }
import ./rubble

fn tipped(rock: Rock, place: Place) -> List<Stone> {
  rubble.load(1, rock, 0).map(rough => Stone(rock, rough, place))
}

test "the forecast is what the stones really fetch when they get there" {
  var stones = tipped(:marble, 20)
  forecast = Forecast(stones)
  var takings = 0
  for edit stone in stones {
    stone.drift(weather.highest_water, 30)
    takings += market.best_bid(Buyer.all, :marble, stone.outline)?.price else 0
  }

  expect takings > 0 and forecast.worth_at(50) == takings
  expect forecast.worth_at(19) == 0 and forecast.worth_at(20) == 0
}

test "it warns that sandstone wears away, and that granite waits for floods" {
  expect Forecast(tipped(:sandstone, 0)).sand_at is not none
  granite = Forecast(tipped(:granite, 34))
  expect granite.sand_at is none
  expect granite.stranded_at.map(place => river.reach_at(place)) == :pool
}

test "sandstone on the flats is worth only the one stone that a flood can move" {
  var played = Game(1)
  played.make(:tip(:sandstone, 206))
  forecast = Forecast(played.bed.stones)
  pass_months(edit played, 480)
  expect played.bed.stones.count(stone => stone.place == 206) == 15

  best = forecast.best_place() else panic("one stone gets away")
  expect (best, forecast.worth_at(best)) == (238, 1_33)
}

test "half of a load isn't most of it" {
  (boulder, bead) = (Stone(:granite, circle(200), 206), Stone(:jasper, circle(20), 206))
  lower = Stone(:granite, circle(200), 220)
  expect Forecast([boulder, lower, bead, bead]).stuck_at is none
  expect Forecast([boulder, lower, boulder, bead]).stuck_at == 220
}

test "a stone at the river's mouth is at sea and not stuck, however heavy it is" {
  expect Forecast(tipped(:granite, mouth - 1)).stuck_at == mouth - 1
  expect Forecast(tipped(:granite, mouth)).stuck_at is none
}

test "a load that's swept out to sea needs no high water there" {
  expect Forecast(tipped(:granite, mouth)).stranded_at is none
  expect Forecast(tipped(:jasper, 184)).stranded_at is none
}

expect Forecast([]).best_place() is none

// A few stones from a quarry's first load, and how many months pass after they're tipped.
data Handful { rock: Rock, place: Place, count: Few, months: u8 }
type Few = Int where 1 <= it <= 4

fn left_in_the_river(seed: Int, handfuls: [Handful]) -> List<Stone> {
  var bed = Bed(), rng = random.new(seed)
  for handful in handfuls {
    bed.tip(handful.rock, rubble.load(seed, handful.rock, 0)[..handful.count], handful.place)
    for month in 0..handful.months {
      _ = bed.run(weather.flow_in_month(seed, month), [], edit rng)
    }
  }

  bed.stones.filter(stone => stone.fate == :in_river)
}

// The stone at each place that it gets to, if the lease's wettest month comes again and again.
fn carried(seed: Int, take stone: Stone) -> List<Stone> {
  flows = List.filled_by(months_in_the_lease, month => weather.flow_in_month(seed, month))
  wettest = flows.max() else panic("a lease has months")
  var stages = List<Stone>()
  while stages.last() != stone {
    stages.push(stone)
    stone.drift(wettest, 1)
  }

  stages
}

test "a forecast counts each stone just where the weather can bring it, at its price there" (
  seed: u16,
  handfuls: [Handful; 3],
) {
  stones = left_in_the_river(seed, handfuls)
  ways = stones.sorted_by(stone => stone.weight).map(stone => carried(seed, stone))
  stages = ways.flat_map(way => way)
  forecast = Forecast(stones)
  for place in 0..=mouth {
    bids = stages
      .filter(stage => stage.place == place and stage.fate == :in_river)
      .filter_map(stage => market.best_bid(Buyer.all, stage.rock, stage.outline))
    expect forecast.takings[place]
      == Buyer.all.map(buyer => bids.filter(bid => bid.buyer == buyer).sum(bid => bid.price))

    sand = stages.count(stage => stage.fate == :sand and stage.place <= place)
    expect (forecast.sand_at is some(at) and at <= place) == (2 * sand > stones.size)
    stuck =
      ways.count(way => way.last() is some(end) and end.fate == :in_river and end.place <= place)
    expect (forecast.stuck_at is some(at) and at <= place) == (2 * stuck > stones.size)
  }

  expect forecast.sample == (ways.get(ways.size / 2) else [])
}

// Where a stone is left in the river, if the April of an ordinary year comes again and again.
fn left_by_ordinary_springs(seed: Int, take stone: Stone) -> Place? {
  for _ in 0..mouth { stone.drift(weather.flow_in_month(seed, 3), 1) }
  if stone.fate == :in_river { stone.place } else { none }
}

test "a load needs high water just where ordinary years leave most of it" (
  seed: u16,
  rock: Rock,
  place: Place,
) {
  stones = rubble.load(seed, rock, 0).map(rough => Stone(rock, rough, place))
  forecast = Forecast(stones)
  ends = stones.filter_map(stone => left_by_ordinary_springs(seed, stone))
  most = ends.filter(end => 2 * ends.count(other => other <= end) > stones.size).min()
  expect forecast.stranded_at == if most == forecast.stuck_at { none } else { most }
}

// Two centuries are long enough for any stone to get as far as it ever will.
test "a stone left to the real weather ends where its forecast does" (
  seed: u16,
  rock: Rock,
  place: Place,
) {
  var bed = Bed(), rng = random.new(seed)
  bed.tip(rock, rubble.load(seed, rock, 0)[..1], place)
  forecast = Forecast(bed.stones)
  for month in 0..200 * weather.months_in_a_year {
    _ = bed.run(weather.flow_in_month(seed, month), [], edit rng)
  }

  expect forecast.sample.last() == bed.stones[0]
  for below in bed.stones[0].place + 1..=mouth { expect forecast.worth_at(below) == 0 }
}
