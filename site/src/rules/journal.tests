test "a saved game comes back just as it was" (seed: u8, moves: [Move; 6]) {
  var played = Game(seed), journal = Journal { seed }
  for move in moves {
    if played.refusal(move) is none {
      played.make(move)
      journal.entries.push(Entry { month: played.month, move })
    }

    played.pass_month()
  }

  journal.month = played.month
  expect json.decode<Journal>(json.encode(journal)).replay() == played
}

test "a journal that cheats is refused" {
  expect Journal { seed: 1, entries: [Entry { month: 0, move: :buy_rights(:jasper) }] }.replay()
    is none
}
