// Leases for a test to begin from, as saves or as games.
import json
import ../rules/game { Game, Move }
import ../rules/journal { Entry, Journal, Month }

// A lease that has got as far as `month`, with these moves on its first day and then the later
// ones.
pub fn story(moves: [Move], later: [Entry] = [], month: Month = 0, seed: Int = 1) -> Journal {
  Journal { seed, month, entries: in_month(0, moves) + later }
}

pub fn in_month(month: Month, moves: [Move]) -> List<Entry> {
  moves.map(move => Entry { month, move })
}

pub fn replayed(saved: Journal) -> Game {
  saved.replay() else panic("a move in this story is refused, or is out of order")
}

pub fn pass_months(edit played: Game, months: Int) {
  for _ in 0..months { played.pass_month() }
}

// Ten years of selling rubble pay for the granite quarry, and then for these moves.
pub fn with_granite(moves: [Move], month: Month) -> Journal {
  story(
    [:buy_rights(:slate), :set_routine(:slate, :sell), :set_routine(:sandstone, :sell)],
    later: in_month(120, [Move.buy_rights(:granite)] + moves),
    month: month,
  )
}

const old_save_text: Str = embed "old_save.json"

// A lease with every kind of move and of rock, as it's saved in a player's browser.
pub fn old_save() -> Journal { json.decode<Journal>(old_save_text) }

// The same lease in another month, with only its moves up to then.
pub fn old_save_until(month: Month) -> Journal {
  saved = old_save()
  Journal { ..saved, month, entries: saved.entries.filter(entry => entry.month <= month) }
}
