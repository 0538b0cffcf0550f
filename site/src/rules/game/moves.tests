test "carting costs 30p a kilometer, upstream or down" {
  var game = Game(1)
  game.make(:tip(:sandstone, each(2, 22)))
  expect game.money == 59_40 and game.bed.stones.size == 16
}

test "a move that can't be made says why" {
  var game = Game(1)
  expect game.make(:tip(:slate, 0)) fails Refusal.no_rights
  expect game.make(:buy_rights(:sandstone)) fails Refusal.has_rights
  expect game.make(:buy_rights(:granite)) fails Refusal.too_poor
  expect game.make(:take_down(30)) fails Refusal.no_station
  game.make(:build(30))
  expect game.make(:build(34)) fails Refusal.too_close
  expect game.make(:build(35)) fails Refusal.too_poor
  for _ in 0..3 { game.make(:sell_rubble(:sandstone)) }
  expect game.make(:sell_rubble(:sandstone)) fails Refusal.no_load
}

test "orders for a station that isn't there are refused" {
  var game = Game(1)
  game.make(:build(30))
  expect game.make(:instruct(Station { place: 31, rocks: [] })) fails Refusal.no_station
  game.make(:take_down(30))
  expect game.make(:instruct(Station { place: 30, rocks: [] })) fails Refusal.no_station
}

test "the last penny can be spent" {
  var game = Game(1)
  game.make(:buy_rights(:slate))
  expect game.money == 0 and game.quarry(:slate).is_owned
}

test "taking down a station brings back half of its price" {
  var game = Game(1)
  game.make(:build(30))
  game.make(:take_down(30))
  expect game.money == 40_00 and game.stations.is_empty()
}

test "each station costs £40 more, and any one of them fetches half of the last's price" {
  var game = Game { ..Game(1), money: 400_00 }
  for (place, left) in [(30, 360_00), (10, 280_00), (50, 160_00), (20, 0)] {
    game.make(:build(place))
    expect game.money == left
  }

  for (place, left) in [(30, 80_00), (20, 140_00), (10, 180_00), (50, 200_00)] {
    game.make(:take_down(place))
    expect game.money == left
  }
}

test "several loads are all tipped and paid for, or else nothing changes" {
  var game = Game(1)
  game.make(:build(36))
  before = copy game
  expect game.tip(:sandstone, 124, 3) fails Refusal.too_poor
  expect game.tip(:slate, 66, 2) fails Refusal.no_rights
  expect game == before
  game.tip(:sandstone, 123, 3)
  expect (game.money, game.bed.stones.size, game.quarry(:sandstone).waiting) == (2, 48, 0)
}

test "no more loads can be tipped than are waiting" {
  var game = Game(1)
  game.make(:sell_rubble(:sandstone))
  before = copy game
  expect game.tip(:sandstone, 12, 3) fails Refusal.no_load
  expect game == before
}

test "tipping several loads gives the game that tipping them one after another does" (
  seed: u8,
  earlier: [Move; 4],
  place: Place,
  loads: Batch,
) {
  var start = Game(seed)
  for move in earlier {
    if start.refusal(move) is none { start.make(move) }
  }

  var at_once = copy start, by_hand = copy start, tipped = 0
  while tipped < loads and by_hand.refusal(:tip(:sandstone, place)) is none {
    by_hand.make(:tip(:sandstone, place))
    tipped += 1
  }

  if tipped == loads {
    at_once.tip(:sandstone, place, loads)
    expect at_once == by_hand
  } else {
    expect at_once.tip(:sandstone, place, loads) fails _
    expect at_once == start
  }
}
