import ./game { Game }
import ./rock { Rock }
import ./rubble

fn tipped(rock: Rock, place: Place) -> List<Stone> {
  rubble.load(1, rock, 0).map(rough => Stone(rock, rough, place))
}

test "the forecast is what the stones really fetch when they get there" {
  var stones = tipped(:marble, 20)
  forecast = Forecast(stones)
  var takings = 0
  for edit stone in stones {
    stone.drift(400, 30)
    takings += market.best_bid(Buyer.all, :marble, stone.outline)?.price else 0
  }

  expect takings > 0 and forecast.worth_at(50) == takings
  expect forecast.worth_at(19) == 0 and forecast.worth_at(20) == 0
}

test "it warns that sandstone wears away, and that granite waits for floods" {
  expect Forecast(tipped(:sandstone, 0)).sand_at is not none
  granite = Forecast(tipped(:granite, 34))
  expect granite.sand_at is none
  expect granite.stranded_at.map(place => river.reach_at(place)) == :pool
}

test "sandstone on the flats is worth only the one stone that a flood can move" {
  var played = Game(1)
  played.make(:tip(:sandstone, 206))
  forecast = Forecast(played.bed.stones)
  while not played.is_over() { played.pass_month() }
  expect played.bed.stones.count(stone => stone.place == 206) == 15

  best = forecast.best_place() else panic("one stone gets away")
  expect (best, forecast.worth_at(best)) == (238, 1_33)
}

expect Forecast([]).best_place() is none
