import ../test_helpers/merchants { attempt, patient_plan, play }
import ../test_helpers/stories { old_save }
import ./stone { Fate }

test "a saved game comes back just as it was" (seed: u8, moves: [Move; 6]) {
  var played = Game(seed), journal = Journal { seed }
  for move in moves {
    if played.refusal(move) is none {
      played.make(move)
      journal.entries.push(Entry { month: played.month, move })
    }

    played.pass_month()
  }

  journal.month = played.month
  expect json.decode<Journal>(json.encode(journal)).replay() == played
}

data Turn { moves: [Move; 3], years: u8, months: u8 }

// Three good years come first, so that there's money, rights and stock for the drawn moves to use.
test "a game comes back from any year of its lease" (seed: u32, turns: [Turn; 10]) {
  set_time_limit(120s)
  var (played, journal) = play(seed, patient_plan, 36)
  for turn in turns {
    for _ in 0..12 * Int(turn.years % 8) + turn.months % 12 { played.pass_month() }
    for move in turn.moves { _ = attempt(edit played, edit journal, move) }
  }

  journal.month = played.month
  expect json.decode<Journal>(json.encode(journal)).replay() == played
}

test "a whole busy lease comes back, after its last sale" {
  set_time_limit(120s)
  (played, journal) = play(999_999, patient_plan, months_in_the_lease)
  expect played.is_over() and journal.entries.size > 400
  expect json.decode<Journal>(json.encode(journal)).replay() == played
}

// If this fails, the change alters games that players have saved. Update it only if that's meant.
test "an old save still gives the game that it did" {
  played = old_save().replay() else panic("it was a fair game")
  expect (played.month, played.money, played.shop.stock.size) == (455, 2050_09, 106)
  expect Fate.all.map(fate => (played.bed.count(fate), played.bed.weight(fate)))
    == [(176, 256_376_983), (803, 298_038_994), (53, 1_467_323_619), (40, 386_039)]
}

// Slate's sale comes too late for sandstone's carter in year 2. From year 4 both are tipped, until
// the money runs out.
test "a save whose carters often go unpaid still gives the game that it did" {
  set_time_limit(120s)
  entries = [
    Entry { month: 0, move: :buy_rights(:slate) },
    Entry { month: 0, move: :set_routine(:sandstone, :tip(0)) },
    Entry { month: 0, move: :set_routine(:slate, :sell) },
    Entry { month: 30, move: :set_routine(:slate, :tip(116)) },
  ]

  played = Journal { seed: 1, month: 480, entries }.replay() else panic("it was a fair game")
  expect (played.money, played.quarries.map(pit => pit.taken)) == (13, [13, 11, 0, 0, 0])
  expect Fate.all.map(fate => (played.bed.count(fate), played.bed.weight(fate)))
    == [(0, 0), (0, 0), (208, 334_887_256), (144, 4_293_366)]
}

test "a journal that cheats is refused" {
  expect Journal { seed: 1, entries: [Entry { month: 0, move: :buy_rights(:jasper) }] }.replay()
    is none
}

test "a journal whose months run backward is refused" {
  (build, tip) =
    (Entry { month: 100, move: :build(36) }, Entry { month: 0, move: :tip(:sandstone, 12) })
  expect Journal { seed: 1, month: 100, entries: [tip, build] }.replay() is not none
  expect Journal { seed: 1, month: 100, entries: [build, tip] }.replay() is none
  expect Journal { seed: 1, month: 99, entries: [tip, build] }.replay() is none
}

test "each rock remembers the last place that it was tipped" {
  moves: List<Move> = [:tip(:sandstone, 5), :tip(:sandstone, 20), :tip(:slate, 70), :build(90)]
  journal = Journal { seed: 1, entries: moves.map(move => Entry { month: 0, move }) }
  expect Rock.all.map(rock => journal.last_tipping_place(rock)) == [20, 70, 34, 110, 164]
}
