// A load or a station that the player is finding a place for.
import ./rules/forecast { Forecast }
import ./rules/game { Game, Move }
import ./rules/river { Place }
import ./rules/rock { Rock }
import ./rules/stone { Stone }

const largest_sample = 80

pub type Cargo = load(Rock) | station

pub data Aim { cargo: Cargo, place: Place }

pub fn Aim.move(self) -> Move {
  match @cargo {
    :load(rock) => :tip(rock, @place)
    :station => :build(@place)
  }
}

pub fn forecast_of_load(game: Game, rock: Rock, place: Place) -> Forecast {
  claim before Forecast.new(stones) { stones == game.stones_to_tip(rock, place) }
  claim Forecast.new returned result

  Forecast(game.quarry(rock).next_load(game.seed).map(rough => Stone(rock, rough, place)))
}

// Cut the stones into 80 equal shares, and take the one in which each share begins.
spec fn is_even_sample(sample: [Stone], stones: [Stone]) -> Bool {
  if stones.size <= 80 { return sample == stones }
  sample.size == 80 and every share in 0..80 { sample[share] == stones[share * stones.size / 80] }
}

// A busy river has too many stones to forecast without a delay, so this takes an even sample.
pub fn forecast_of_river(game: Game) -> Forecast {
  claim before Forecast.new(sample) {
    is_even_sample(sample, game.bed.stones.filter(stone => stone.fate == :in_river))
  }

  claim Forecast.new returned result

  stones = game.bed.stones.filter(stone => stone.fate == :in_river)
  count = min(stones.size, largest_sample)
  Forecast(List.filled_by(count, index => stones[index * stones.size / count]))
}
