import ./rock { Rock }
import ./rubble

fn tipped(rock: Rock, place: Place) -> List<Stone> {
  rubble.load(1, rock, 0).map(rough => Stone(rock, rough, place))
}

test "the forecast is what the stones really fetch when they get there" {
  var stones = tipped(:marble, 20)
  forecast = Forecast(stones)
  var takings = 0
  for edit stone in stones {
    stone.drift(400, 30)
    takings += market.best_bid(Buyer.all, :marble, stone.outline)?.price else 0
  }

  expect takings > 0 and forecast.worth_at(50) == takings
  expect forecast.worth_at(19) == 0 and forecast.worth_at(20) == 0
}

test "it warns that sandstone wears away, and that granite waits for floods" {
  expect Forecast(tipped(:sandstone, 0)).sand_at is not none
  granite = Forecast(tipped(:granite, 34))
  expect granite.sand_at is none
  expect granite.stranded_at.map(place => river.reach_at(place)) == :pool
}

expect Forecast([]).best_place() is none
