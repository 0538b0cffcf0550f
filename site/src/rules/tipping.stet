// The estimate for the loads that are being aimed.
import ./forecast { Forecast }
import ./game { Game, look_alike }
import ./haul { Haul }
import ./quarry { Batch }
import ./river { Place }
import ./rock { Rock }
import ./station { Station }
import ./stone { Stone }
import ./weather { Foresight }

// This holds only what the player can see, and not the game or its seed. Of the loads that's just
// the next, so each is assumed to be like it.
pub data Tipping { load: List<Stone>, loads: Batch, stations: List<Station>, foresight: Foresight }

// It has the place of the station that was assumed, if the player has none.
pub data LoadEstimate { assumed: Place?, worth: F64, years_to_half: Int }

pub fn Tipping.new(game: Game, rock: Rock, place: Place, loads: Batch = 1) -> Tipping {
  Tipping {
    load: game.quarry(rock).next_stones(game.seed, place),
    loads,
    stations: game.stations,
    foresight: Foresight(game.seed, game.month),
  }
}

pub proof fn nothing_unseen_is_given_away(one: Game, other: Game, rock: Rock, place: Place) {
  require look_alike(one, other)
  claim if one.quarry(rock).next_load(one.seed) == other.quarry(rock).next_load(other.seed) {
    every loads: Batch {
      Tipping(one, rock, place, loads) == Tipping(other, rock, place, loads)
    }
  }
}

// This is none if there's no station, and no best place to assume one at.
pub fn Tipping.estimate(self) -> LoadEstimate? {
  assumed = if @stations.is_empty() { some(try Forecast(@load).best_place()) } else { none }
  stations: List<Station> = if assumed is some(place) { [Station { place }] } else { @stations }
  found = Haul(@load, [@foresight.month], stations, @foresight)
  LoadEstimate { assumed, worth: F64(@loads) * found.total(), years_to_half: found.years_to_half() }
}
