import ../test_helpers/stories { pass_months, story }
import ./game { Move }
import ./market { Buyer }

test "each load's forecast is for the stones that then go in" {
  var played = Game(1)
  played.make(:sell_rubble(:sandstone))
  for _ in 0..5 {
    forecast = forecast_of_load(played, :sandstone, 20)
    already = played.bed.stones.size
    played.make(:tip(:sandstone, 20))
    expect forecast == Forecast(played.bed.stones[already..])
    pass_months(edit played, 12)
  }
}

// Ten loads are too heavy for the end of the flats, so the first 80 stones are worth nothing.
test "in a busy river, a station's forecast counts the newest load as much as the oldest" {
  var played = Game(1)
  played.make(:set_routine(:sandstone, :sell))
  pass_months(edit played, 20 * 12)
  played.make(:set_routine(:sandstone, :tip(239)))
  pass_months(edit played, 10 * 12)
  played.make(:tip(:sandstone, 12))
  in_river = played.bed.count(:in_river)
  whole = Forecast(played.bed.stones).worth_at(32)
  sampled = forecast_of_river(played).worth_at(32)
  expect in_river > 160 and whole > 0
  expect 85 < 100 * sampled * in_river / (80 * whole) < 115
}

test "a station's forecast has every stone of a quiet river, and none that has left it" {
  var played = Game(1)
  played.make(:tip(:sandstone, 12))
  played.make(:build(36))
  pass_months(edit played, 24)
  played.make(:tip(:sandstone, 240))
  played.make(:tip(:sandstone, 12))
  expect played.bed.count(:collected) > 0 and played.bed.count(:at_sea) == 16
  expect forecast_of_river(played)
    == Forecast(played.bed.stones.filter(stone => stone.fate == :in_river))
}

// A forecast that's worth these amounts at these places, and nothing elsewhere.
fn worth_only(hills: [(Place, Int)]) -> Forecast {
  var outlook = Forecast([])
  for (place, worth) in hills { outlook.takings[place][0] = worth }
  outlook
}

test "a station is offered at the clear place that's worth most, and upstream in a tie" {
  played = game.with_stations([33])
  expect place_for_station(played, worth_only([(28, 7), (29, 9), (37, 9), (38, 8)])) == 38
  expect place_for_station(played, worth_only([(28, 8), (33, 9), (38, 8), (120, 8)])) == 28
  expect place_for_station(played, worth_only([(33, 9), (240, 1)])) == 240
}

test "if the stones are worth something only beside a station, the middle is offered" {
  outlook = worth_only([(33, 9)])
  expect place_for_station(game.with_stations([33]), outlook) == 120
  expect place_for_station(game.with_stations([33, 120]), outlook) == 115
  expect place_for_station(game.with_stations([33, 119]), outlook) == 124
}

test "the last clear place is offered, and after that the best of all" {
  var played = game.with_stations(List.filled_by(27, index => 9 * index + 1))
  expect place_for_station(played, worth_only([(33, 9)])) == 240
  played.make(:build(240))
  expect place_for_station(played, worth_only([(33, 9)])) == 33
  expect place_for_station(played, worth_only([])) == 120
}

type Seed = Int where 0 <= it < 1_000_000

test "README.md's example has a pebble to sell by February of year 2, with any seed" (seed: Seed) {
  set_time_limit(120s)
  var played = Game(seed)
  played.make(:tip(:sandstone, story([]).last_tipping_place(:sandstone)))
  played.make(:build(place_for_station(played, forecast_of_river(played))))
  pass_months(edit played, 13)
  sales = [Move.deliver(:rockery)] + Buyer.all.map(buyer => Move.sell(buyer))
  expect sales.any(sale => played.refusal(sale) is none)
}
