import ../../test_helpers/stories { pass_months }

test "a yard gains a load a year, up to three" {
  var game = Game(1)
  for _ in 0..2 { game.make(:sell_rubble(:sandstone)) }
  pass_months(edit game, 11)
  expect game.quarry(:sandstone).waiting == 1
  pass_months(edit game, 1)
  expect game.quarry(:sandstone).waiting == 2
  pass_months(edit game, 36)
  expect game.quarry(:sandstone).waiting == 3
}

test "a routine tips each new load, unless the carter can't be paid" {
  var game = Game(1)
  game.make(:set_routine(:sandstone, :tip(12)))
  pass_months(edit game, 24)
  expect game.bed.stones.size == 32
  game.make(:buy_rights(:slate))
  game.make(:set_routine(:sandstone, :tip(0)))
  pass_months(edit game, 12)
  expect game.bed.stones.size == 32 and game.quarry(:sandstone).waiting == 3
}

test "a routine does each January just what its move would by hand" {
  (routine, move) = each((Routine.sell, Move.sell_rubble(:slate)), (:tip(70), :tip(:slate, 70)))
  var by_hand = Game { ..Game(1), money: 100_00 }
  by_hand.make(:buy_rights(:slate))
  for _ in 0..3 { by_hand.make(:sell_rubble(:slate)) }
  var by_routine = copy by_hand
  by_routine.make(:set_routine(:slate, routine))
  for _ in 0..3 {
    pass_months(edit by_routine, 12)
    pass_months(edit by_hand, 12)
    by_hand.make(move)
  }

  by_routine.make(:set_routine(:slate, :keep))
  expect by_routine == by_hand
}

test "a routine that can't be paid for leaves the purse as it was" {
  var game = Game(1)
  for move in [Move.tip(:sandstone, 62), :set_routine(:sandstone, :tip(62)), :build(100)] {
    game.make(move)
  }

  pass_months(edit game, 5 * 12)
  expect game.money == 2_00
  pass_months(edit game, 12)
  expect (game.money, game.bed.stones.size, game.quarry(:sandstone).waiting) == (2_00, 96, 3)
}

// It's December, and the merchant has the rights to every quarry.
fn with_every_quarry(money: Size) -> Game {
  quarries = Rock.all.map(rock => Quarry { rock, is_owned: true })
  Game { ..Game(1), month: 11, money, quarries }
}

test "a routine that carts jasper to the spring costs its cartage, and no more" {
  var game = with_every_quarry(300_00)
  game.make(:set_routine(:jasper, :tip(0)))
  game.pass_month()
  expect (game.money, game.bed.stones.size) == (290_16, 16)
}

data Yard { waiting: quarry.Loads, routine: Routine }

// Cartage comes in sixpences, so a lean purse is often just enough, or just short.
test "a January is its routines' moves by hand" (sixpences: u8, year: u8, yards: [Yard; 5]) {
  var by_hand = with_every_quarry(6 * Int(sixpences) + each(0, 5, 300_00))
  by_hand.month += 12 * (Int(year) % 39)
  for index, yard in yards { by_hand.quarries[index].waiting = yard.waiting }
  var by_routine = copy by_hand
  for index, rock in Rock.all { by_routine.make(:set_routine(rock, yards[index].routine)) }
  by_routine.pass_month()
  by_hand.pass_month()
  for index, rock in Rock.all {
    move: Move = match yards[index].routine {
      :keep => continue
      :sell => :sell_rubble(rock)
      :tip(place) => :tip(rock, place)
    }

    if by_hand.refusal(move) is none { by_hand.make(move) }
  }

  for rock in Rock.all { by_routine.make(:set_routine(rock, :keep)) }
  expect by_routine == by_hand
}
