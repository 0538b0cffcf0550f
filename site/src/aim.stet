// A load or a station that the player is finding a place for.
import ./rules/game { Game, Move }
import ./rules/quarry
import ./rules/river { Place }
import ./rules/rock { Rock }

pub type Cargo = load(Rock) | station

pub data Aim { cargo: Cargo, place: Place }

pub fn Aim.move(self) -> Move {
  match @cargo {
    :load(rock) => :tip(rock, @place)
    :station => :build(@place)
  }
}

// Where this rock was last tipped, or else beside its quarry.
pub fn usual_place(game: Game, rock: Rock) -> Place {
  game.bed.stones.last_where(stone => stone.rock == rock)?.tipped_at else quarry.place_of(rock)
}
