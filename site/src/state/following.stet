// Following one stone, whose close look shares its panel with choosing a place.
import ./choosing
import ./session

pub var stone_id: Int? = none

// The keyboard gets to the river's stones only by going on from the one that's followed.
tested claim if @stone_id is some(id) {
  0 <= id < session.game.bed.stones.size
} else {
  session.game.bed.count(:in_river) == 0
}

pub fn follow(id: Int) {
  @stone_id = id
  choosing.cancel()
}

// Follows the next stone that's still in the river, if there is one.
pub fn next() {
  count = session.game.bed.stones.size
  for step in 1..=count {
    id = ((@stone_id else -1) + step) % count
    if session.game.bed.stones[id].fate == :in_river { return follow(id) }
  }
}

// A routine's stones may be the first in the river.
pub fn begin_if_idle() {
  if @stone_id is none { next() }
}

pub fn reset() {
  @stone_id = none
  next()
}
