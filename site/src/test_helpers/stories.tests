// Saved leases for a test to begin from.
import json
import ../rules/game { Move }
import ../rules/journal { Entry, Journal, Month }

// A game in which these moves were made on the first day.
pub fn story(moves: [Move], month: Month = 0) -> Journal {
  Journal { seed: 1, month, entries: moves.map(move => Entry { month: 0, move }) }
}

const old_save_text: Str = embed "old_save.json"

// A lease with every kind of move and of rock, as it's saved in a player's browser.
pub fn old_save() -> Journal { json.decode<Journal>(old_save_text) }

// The same lease in another month, with only its moves up to then.
pub fn old_save_until(month: Month) -> Journal {
  saved = old_save()
  Journal { ..saved, month, entries: saved.entries.filter(entry => entry.month <= month) }
}
