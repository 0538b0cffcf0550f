import ../test_helpers/merchants { hasty_plan, master_plan, patient_plan, play }
import ../test_helpers/stories { pass_months }

test "a load is worth several times as much after the river has had it" (seed: u8) {
  var hasty = Game(seed), patient = Game(seed)
  hasty.make(:sell_rubble(:sandstone))
  patient.make(:tip(:sandstone, 12))
  patient.make(:build(36))
  pass_months(edit patient, 24)
  expect shop.worth(patient.shop.stock) > 2 * (hasty.money - 60_00)
}

pub fn with_stations(places: [Place]) -> Game {
  Game { ..Game(1), money: 2000_00, stations: places.map(place => Station { place }) }
}

test "each collected stone is in stock or sold, and only once" (moves: [Move; 6]) {
  var game = Game(1)
  game.make(:tip(:sandstone, 12))
  game.make(:build(30))
  for move in moves {
    if game.refusal(move) is none { game.make(move) }
    pass_months(edit game, 2)
  }

  ids = game.shop.stock.map(pebble => pebble.id) + game.shop.sales.map(sale => sale.id)
  for id, stone in game.bed.stones {
    expect ids.count(other => other == id) == if stone.fate == :collected { 1 } else { 0 }
  }

  for pebble in game.shop.stock { expect pebble.stone == game.bed.stones[pebble.id] }
}

test "over a whole lease, the river makes several times what rubble does" {
  set_time_limit(120s)
  seed = each(1, 2)
  (patient, hasty) = (play(seed, patient_plan, 480).0, play(seed, hasty_plan, 480).0)
  expect hasty.money > 1000_00 and patient.money > 3 * hasty.money
}

test "more stations catch enough of what slips past to earn the highest rank" {
  set_time_limit(120s)
  expect play(1, master_plan, 480).0.money >= 14_000_00
}
