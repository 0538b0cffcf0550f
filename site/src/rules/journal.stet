// A game is saved as its seed and its moves. Loading plays them again by the rules, so no saved
// text can make a stone or a price that the rules wouldn't.
import json { Json }
import ./game { Game, Move, months_in_the_lease }
import ./quarry
import ./river { Place }
import ./rock { Rock }

pub type Month = Int where 0 <= it <= months_in_the_lease

pub data Entry { month: Month, move: Move }
pub Entry is Json

pub data Journal { seed: Int, month: Month = 0, entries: List<Entry> = [] }
pub Journal is Json

// The game that the journal describes, or none if it has a move that couldn't have been made, or
// its months run backward.
pub fn Journal.replay(self) -> Game? {
  claim if result is some(played) { played.seed == @seed and played.month == @month }

  // Every move is made in its own month, and none is left out.
  claim if result is not none {
    every entry in @entries {
      any Game.make(played, move) returned _ { played.month == entry.month and move == entry.move }
    }
  }

  var played = Game(@seed)
  for done, entry in @entries {
    // Each move so far has been made in its own month.
    invariant every earlier in @entries[..done] {
      any Game.make(then, move) returned _ { then.month == earlier.month and move == earlier.move }
    }

    while played.month < entry.month { played.pass_month() }
    if played.month != entry.month { return none }
    played.make(entry.move) catch _ { return none }
  }

  while played.month < @month { played.pass_month() }
  if played.month != @month { return none }
  played
}

// Where the player last chose to tip this rock, or else beside its quarry.
pub fn Journal.last_tipping_place(self, rock: Rock) -> Place {
  for entry in reverse @entries {
    if entry.move is :tip(tipped, place) and tipped == rock { return place }
  }

  quarry.place_of(rock)
}
