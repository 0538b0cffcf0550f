// A load or a station that the player is finding a place for.
import ./forecast { Forecast }
import ./game { Game, Move, Refusal }
import ./quarry { Batch }
import ./river { Place, mouth }
import ./rock { Rock }
import ./stone { Stone }

const largest_sample = 80
const halfway = mouth / 2

pub type Cargo = loads(rock: Rock, count: Batch) | station

pub data Aim { cargo: Cargo, place: Place }

// It's none for a station.
pub fn Aim.rock(self) -> Rock? {
  if @cargo is :loads(rock, _) { rock } else { none }
}

pub fn Aim.cost(self, game: Game) -> Int {
  match @cargo {
    :loads(rock, count) => count * game.cost(:tip(rock, @place))
    :station => game.cost(:build(@place))
  }
}

pub fn Aim.refusal(self, game: Game) -> Refusal? {
  match @cargo {
    :loads(rock, count) => game.refusal_to_tip(rock, @place, count)
    :station => game.refusal(:build(@place))
  }
}

// The most loads that can be chosen, which is 1 even for an empty yard.
pub fn most_loads(game: Game, rock: Rock) -> Batch { max(game.quarry(rock).waiting, 1) }

// A rough sale may leave fewer loads than were chosen.
pub fn Cargo.limited_to_yard(self, game: Game) -> Cargo {
  match self {
    :loads(rock, count) => :loads(rock, min(count, most_loads(game, rock)))
    :station => :station
  }
}

pub fn forecast_of_load(game: Game, rock: Rock, place: Place) -> Forecast {
  claim before Forecast.new(stones) { stones == game.stones_to_tip(rock, place) }
  claim Forecast.new returned result

  Forecast(game.quarry(rock).next_stones(game.seed, place))
}

// Cut the stones into 80 equal shares, and take the one in which each share begins.
spec fn is_even_sample(sample: [Stone], stones: [Stone]) -> Bool {
  if stones.size <= 80 { return sample == stones }
  sample.size == 80 and every share in 0..80 { sample[share] == stones[share * stones.size / 80] }
}

// A busy river has too many stones to forecast without a delay, so this takes an even sample.
pub fn forecast_of_river(game: Game) -> Forecast {
  claim before Forecast.new(sample) {
    is_even_sample(sample, game.bed.stones.filter(stone => stone.fate == :in_river))
  }

  claim Forecast.new returned result

  Forecast(sample_of_river(game))
}

fn sample_of_river(game: Game) -> List<Stone> {
  stones = game.bed.stones.filter(stone => stone.fate == :in_river)
  count = min(stones.size, largest_sample)
  List.filled_by(count, index => stones[index * stones.size / count])
}

spec fn is_clear(game: Game, place: Int) -> Bool {
  every station in game.stations { (station.place - place).abs() >= 5 }
}

// Where the mark for a new station starts.
pub fn place_for_station(game: Game, forecast: Forecast) -> Place {
  // The place that's offered is refused only if every other would be.
  claim every place: Place {
    if game.refusal(:build(place)) is none { game.refusal(:build(result)) is none }
  }

  // No clear place is worth more, or where none is worth anything, is nearer 24 km. A tie goes
  // upstream.
  spec worth = forecast.worth_at(result)
  claim every other: Place {
    if is_clear(game, other) {
      is_clear(game, result)
        and if worth > 0 {
          (-worth, result) <= (-forecast.worth_at(other), other)
        } else {
          forecast.worth_at(other) <= 0
            and ((result - 120).abs(), result) <= ((other - 120).abs(), other)
        }
    }
  }

  claim if not (any place: Place { is_clear(game, place) }) {
    result == (forecast.best_place() else 120)
  }

  var best: Place? = none
  for place in 0..=mouth {
    invariant if best is some(site) { site < place and is_clear(game, site) }
    invariant every other: Place {
      if other < place and is_clear(game, other) {
        best is some(site) and (-appeal(forecast, site), site) <= (-appeal(forecast, other), other)
      }
    }

    if game.has_station_near(place) { continue }
    if best is some(site) and appeal(forecast, place) <= appeal(forecast, site) { continue }
    best = place
  }

  best else forecast.best_place() else halfway
}

// Being near the middle of the river counts only where the stones are worth nothing.
fn appeal(forecast: Forecast, place: Place) -> Int {
  worth = forecast.worth_at(place)
  if worth > 0 { worth } else { -(place - halfway).abs() }
}
