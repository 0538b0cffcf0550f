import ./rubble
import ./shape

fn Game.pass_months(edit self, months: Int) {
  for _ in 0..months { @pass_month() }
}

test "a load is worth several times as much after the river has had it" (seed: u8) {
  var hasty = Game(seed), patient = Game(seed)
  hasty.make(:sell_rubble(:sandstone))
  patient.make(:tip(:sandstone, 12))
  patient.make(:build(36))
  patient.pass_months(24)
  expect shop.worth(patient.shop.stock) > 2 * (hasty.money - 60_00)
}

test "carting costs 30p a kilometer, upstream or down" {
  var game = Game(1)
  game.make(:tip(:sandstone, each(2, 22)))
  expect game.money == 59_40 and game.bed.stones.size == 16
}

test "a move that can't be made says why" {
  var game = Game(1)
  expect game.make(:tip(:slate, 0)) fails Refusal.no_rights
  expect game.make(:buy_rights(:sandstone)) fails Refusal.has_rights
  expect game.make(:buy_rights(:granite)) fails Refusal.too_poor
  expect game.make(:take_down(30)) fails Refusal.no_station
  game.make(:build(30))
  expect game.make(:build(34)) fails Refusal.too_close
  expect game.make(:build(35)) fails Refusal.too_poor
  for _ in 0..3 { game.make(:sell_rubble(:sandstone)) }
  expect game.make(:sell_rubble(:sandstone)) fails Refusal.no_load
}

test "orders for a station that isn't there are refused" {
  var game = Game(1)
  game.make(:build(30))
  expect game.make(:instruct(Station { place: 31, rocks: [] })) fails Refusal.no_station
  game.make(:take_down(30))
  expect game.make(:instruct(Station { place: 30, rocks: [] })) fails Refusal.no_station
}

test "the last penny can be spent" {
  var game = Game(1)
  game.make(:buy_rights(:slate))
  expect game.money == 0 and game.quarry(:slate).is_owned
}

test "a yard gains a load a year, up to three" {
  var game = Game(1)
  for _ in 0..2 { game.make(:sell_rubble(:sandstone)) }
  game.pass_months(11)
  expect game.quarry(:sandstone).waiting == 1
  game.pass_months(1)
  expect game.quarry(:sandstone).waiting == 2
  game.pass_months(36)
  expect game.quarry(:sandstone).waiting == 3
}

test "a routine tips each new load, unless the carter can't be paid" {
  var game = Game(1)
  game.make(:set_routine(:sandstone, :tip(12)))
  game.pass_months(24)
  expect game.bed.stones.size == 32
  game.make(:buy_rights(:slate))
  game.make(:set_routine(:sandstone, :tip(0)))
  game.pass_months(12)
  expect game.bed.stones.size == 32 and game.quarry(:sandstone).waiting == 3
}

test "a routine does each January just what its move would by hand" {
  (routine, move) = each((Routine.sell, Move.sell_rubble(:slate)), (:tip(70), :tip(:slate, 70)))
  var by_hand = Game { ..Game(1), money: 100_00 }
  by_hand.make(:buy_rights(:slate))
  for _ in 0..3 { by_hand.make(:sell_rubble(:slate)) }
  var by_routine = copy by_hand
  by_routine.make(:set_routine(:slate, routine))
  for _ in 0..3 {
    by_routine.pass_months(12)
    by_hand.pass_months(12)
    by_hand.make(move)
  }

  by_routine.make(:set_routine(:slate, :keep))
  expect by_routine == by_hand
}

test "a routine that can't be paid for leaves the purse as it was" {
  var game = Game(1)
  for move in [Move.tip(:sandstone, 62), :set_routine(:sandstone, :tip(62)), :build(100)] {
    game.make(move)
  }

  game.pass_months(5 * 12)
  expect game.money == 2_00
  game.pass_months(12)
  expect (game.money, game.bed.stones.size, game.quarry(:sandstone).waiting) == (2_00, 96, 3)
}

// It's December, and the merchant has the rights to every quarry.
fn with_every_quarry(money: Size) -> Game {
  quarries = Rock.all.map(rock => Quarry { rock, is_owned: true })
  Game { ..Game(1), month: 11, money, quarries }
}

test "a routine that carts jasper to the spring costs its cartage, and no more" {
  var game = with_every_quarry(300_00)
  game.make(:set_routine(:jasper, :tip(0)))
  game.pass_month()
  expect (game.money, game.bed.stones.size) == (290_16, 16)
}

data Yard { waiting: quarry.Loads, routine: Routine }

// Cartage comes in sixpences, so a lean purse is often just enough, or just short.
test "a January is its routines' moves by hand" (sixpences: u8, year: u8, yards: [Yard; 5]) {
  var by_hand = with_every_quarry(6 * Int(sixpences) + each(0, 5, 300_00))
  by_hand.month += 12 * (Int(year) % 39)
  for index, yard in yards { by_hand.quarries[index].waiting = yard.waiting }
  var by_routine = copy by_hand
  for index, rock in Rock.all { by_routine.make(:set_routine(rock, yards[index].routine)) }
  by_routine.pass_month()
  by_hand.pass_month()
  for index, rock in Rock.all {
    move: Move = match yards[index].routine {
      :keep => continue
      :sell => :sell_rubble(rock)
      :tip(place) => :tip(rock, place)
    }

    if by_hand.refusal(move) is none { by_hand.make(move) }
  }

  for rock in Rock.all { by_routine.make(:set_routine(rock, :keep)) }
  expect by_routine == by_hand
}

pub fn with_stations(places: [Place]) -> Game {
  Game { ..Game(1), money: 2000_00, stations: places.map(place => Station { place }) }
}

test "taking down a station brings back half of its price" {
  var game = Game(1)
  game.make(:build(30))
  game.make(:take_down(30))
  expect game.money == 40_00 and game.stations.is_empty()
}

test "each station costs £40 more, and any one of them fetches half of the last's price" {
  var game = Game { ..Game(1), money: 400_00 }
  for (place, left) in [(30, 360_00), (10, 280_00), (50, 160_00), (20, 0)] {
    game.make(:build(place))
    expect game.money == left
  }

  for (place, left) in [(30, 80_00), (20, 140_00), (10, 180_00), (50, 200_00)] {
    game.make(:take_down(place))
    expect game.money == left
  }
}

test "when the lease ends the stock is sold, and nothing more happens" {
  var game = Game(1)
  game.make(:tip(:sandstone, 12))
  game.make(:build(36))
  game.pass_months(479)
  worth = shop.worth(game.shop.stock)
  game.pass_months(5)
  expect worth > 0 and game.money == 20_00 + worth and game.month == 480
  expect game.make(:sell_rubble(:sandstone)) fails Refusal.lease_is_over
}

test "each collected stone is in stock or sold, and only once" (moves: [Move; 6]) {
  var game = Game(1)
  game.make(:tip(:sandstone, 12))
  game.make(:build(30))
  for move in moves {
    if game.refusal(move) is none { game.make(move) }
    game.pass_months(2)
  }

  ids = game.shop.stock.map(pebble => pebble.id) + game.shop.sales.map(sale => sale.id)
  for id, stone in game.bed.stones {
    expect ids.count(other => other == id) == if stone.fate == :collected { 1 } else { 0 }
  }

  for pebble in game.shop.stock { expect pebble.stone == game.bed.stones[pebble.id] }
}

fn with_cobbles_in_stock() -> Game {
  var game = Game(1)
  for _ in 0..2 { game.make(:tip(:sandstone, 12)) }
  game.make(:build(36))
  game.pass_months(24)
  game
}

test "a commission pays triple, for only as many as it asked for" {
  var game = with_cobbles_in_stock()
  (in_stock, worth) = (game.shop.stock.size, shop.worth(game.set_aside(:rockery)))
  game.make(:deliver(:rockery))
  expect game.make(:deliver(:rockery)) fails Refusal.no_pebbles
  expect game.money == 20_00 + 3 * worth and game.shop.stock.size == in_stock - 10
}

test "pebbles are set aside for a commission until it lapses" {
  var game = with_cobbles_in_stock()
  game.make(:sell(:gardener))
  game.pass_months(47)
  expect game.set_aside(:rockery).size == 10 and game.tray(:gardener).is_empty()
  game.pass_months(1)
  expect game.set_aside(:rockery).is_empty() and game.tray(:gardener).size == 10
}

// A commission can be met if a good part of a load would suit it at some one place.
test "every commission can be met" {
  commission = Commission.all[each(0..8)]
  var suited = List.filled(river.mouth + 1, 0)
  for rough in rubble.load(1, commission.rock, 0) {
    for stage in stone.Stone(commission.rock, rough, 0).way_ahead() {
      found = shape.measure(stage.outline)
      if commission.buyer.objection(found) is none and found.smoothness >= commission.smoothness {
        suited[stage.place] += 1
      }
    }
  }

  expect suited.any(count => count >= 8)
}

test "several loads are all tipped and paid for, or else nothing changes" {
  var game = Game(1)
  game.make(:build(36))
  before = copy game
  expect game.tip(:sandstone, 124, 3) fails Refusal.too_poor
  expect game.tip(:slate, 66, 2) fails Refusal.no_rights
  expect game == before
  game.tip(:sandstone, 123, 3)
  expect (game.money, game.bed.stones.size, game.quarry(:sandstone).waiting) == (2, 48, 0)
}

test "no more loads can be tipped than are waiting" {
  var game = Game(1)
  game.make(:sell_rubble(:sandstone))
  before = copy game
  expect game.tip(:sandstone, 12, 3) fails Refusal.no_load
  expect game == before
}

test "tipping several loads gives the game that tipping them one after another does" (
  seed: u8,
  earlier: [Move; 4],
  place: Place,
  loads: Batch,
) {
  var start = Game(seed)
  for move in earlier {
    if start.refusal(move) is none { start.make(move) }
  }

  var at_once = copy start, by_hand = copy start, tipped = 0
  while tipped < loads and by_hand.refusal(:tip(:sandstone, place)) is none {
    by_hand.make(:tip(:sandstone, place))
    tipped += 1
  }

  if tipped == loads {
    at_once.tip(:sandstone, place, loads)
    expect at_once == by_hand
  } else {
    expect at_once.tip(:sandstone, place, loads) fails _
    expect at_once == start
  }
}
