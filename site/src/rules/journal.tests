import ../test_helpers/merchants { attempt, patient_plan, play }
import ../test_helpers/stories { in_month, old_save, pass_months, replayed, story }
import ./stone { Fate }

test "a saved game comes back just as it was" (seed: u8, moves: [Move; 6]) {
  var played = Game(seed), journal = Journal { seed }
  for move in moves {
    _ = attempt(edit played, edit journal, move)
    played.pass_month()
  }

  journal.month = played.month
  expect json.decode<Journal>(json.encode(journal)).replay() == played
}

data Turn { moves: [Move; 3], years: u8, months: u8 }

// Three good years come first, so that there's money, rights and stock for the drawn moves to use.
test "a game comes back from any year of its lease" (seed: u32, turns: [Turn; 10]) {
  set_time_limit(120s)
  var (played, journal) = play(seed, patient_plan, 36)
  for turn in turns {
    pass_months(edit played, 12 * Int(turn.years % 8) + turn.months % 12)
    for move in turn.moves { _ = attempt(edit played, edit journal, move) }
  }

  journal.month = played.month
  expect json.decode<Journal>(json.encode(journal)).replay() == played
}

test "a whole busy lease comes back, after its last sale" {
  set_time_limit(120s)
  (played, journal) = play(999_999, patient_plan, months_in_the_lease)
  expect played.is_over() and journal.entries.size > 400
  expect json.decode<Journal>(json.encode(journal)).replay() == played
}

// If this fails, the change alters games that players have saved. Update it only if that's meant.
test "an old save still gives the game that it did" {
  played = replayed(old_save())
  expect (played.month, played.money, played.shop.stock.size) == (455, 2050_09, 106)
  expect Fate.all.map(fate => (played.bed.count(fate), played.bed.weight(fate)))
    == [(176, 256_376_983), (803, 298_038_994), (53, 1_467_323_619), (40, 386_039)]
}

// Slate's sale comes too late for sandstone's carter in year 2. From year 4 both are tipped, until
// the money runs out.
test "a save whose carters often go unpaid still gives the game that it did" {
  set_time_limit(120s)
  saved = story(
    [:buy_rights(:slate), :set_routine(:sandstone, :tip(0)), :set_routine(:slate, :sell)],
    later: in_month(30, [:set_routine(:slate, :tip(116))]),
    month: 480,
  )
  played = replayed(saved)
  expect (played.money, played.quarries.map(pit => pit.taken)) == (13, [13, 11, 0, 0, 0])
  expect Fate.all.map(fate => (played.bed.count(fate), played.bed.weight(fate)))
    == [(0, 0), (0, 0), (208, 334_887_256), (144, 4_293_366)]
}

test "a journal that cheats is refused" { expect story([:buy_rights(:jasper)]).replay() is none }

test "a journal whose months run backward is refused" {
  (build, tip) = (in_month(100, [:build(36)]), in_month(0, [:tip(:sandstone, 12)]))
  expect story([], later: tip + build, month: 100).replay() is not none
  expect story([], later: build + tip, month: 100).replay() is none
  expect story([], later: tip + build, month: 99).replay() is none
}

test "each rock remembers the last place that it was tipped" {
  journal = story([:tip(:sandstone, 5), :tip(:sandstone, 20), :tip(:slate, 70), :build(90)])
  expect Rock.all.map(rock => journal.last_tipping_place(rock)) == [20, 70, 34, 110, 164]
}
