// A load or a station that the player is finding a place for.
import ./rules/forecast { Forecast }
import ./rules/game { Game, Move }
import ./rules/river { Place }
import ./rules/rock { Rock }
import ./rules/stone { Stone }

const largest_sample = 80

pub type Cargo = load(Rock) | station

pub data Aim { cargo: Cargo, place: Place }

pub fn Aim.move(self) -> Move {
  match @cargo {
    :load(rock) => :tip(rock, @place)
    :station => :build(@place)
  }
}

pub fn forecast_of_load(game: Game, rock: Rock, place: Place) -> Forecast {
  Forecast(game.quarry(rock).next_load(game.seed).map(rough => Stone(rock, rough, place)))
}

// A busy river has too many stones to forecast without a delay, so this takes an even sample.
pub fn forecast_of_river(game: Game) -> Forecast {
  stones = game.bed.stones.filter(stone => stone.fate == :in_river)
  count = min(stones.size, largest_sample)
  Forecast(List.filled_by(count, index => stones[index * stones.size / count]))
}
