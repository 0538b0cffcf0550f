// What each estimate on the page is about. A question holds only what the player can see, and not
// the game or its seed, so its answer can't give away the weather or the luck to come.
import ./aim
import ./rules/estimate { Estimate }
import ./rules/forecast { Forecast }
import ./rules/game { Game }
import ./rules/river { Place }
import ./rules/rock { Rock }
import ./rules/station { Station }
import ./rules/stone { Stone }
import ./rules/weather { Foresight }

// A load that's being aimed.
pub data Tipping { load: List<Stone>, stations: List<Station>, foresight: Foresight }

// It has the place of the station that was supposed, if the player has none.
pub data LoadEstimate { supposed: Place?, worth: F64, years_to_half: Int }

pub fn Tipping.new(game: Game, rock: Rock, place: Place) -> Tipping {
  Tipping {
    load: aim.next_load(game, rock, place),
    stations: game.stations,
    foresight: Foresight(game.seed, game.month),
  }
}

// This is none if there's no station, and no best place to suppose one at.
pub fn Tipping.estimate(self) -> LoadEstimate? {
  supposed = if @stations.is_empty() { some(try Forecast(@load).best_place()) } else { none }
  stations: List<Station> = if supposed is some(place) { [Station { place }] } else { @stations }
  found = Estimate(@load, [@foresight.month], stations, @foresight)
  LoadEstimate { supposed, worth: found.total(), years_to_half: found.years_to_half() }
}
