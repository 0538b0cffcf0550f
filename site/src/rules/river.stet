// The river's course, and how heavy a stone its current can move.
import ./weather { Flow }

pub const places_in_a_kilometer = 5
pub const mouth = 48 * places_in_a_kilometer

// A stretch of riverbed, counted from the spring.
pub type Place = Int where 0 <= it <= mouth

// Roughness is how hard the bed knocks a stone, as a percentage of an ordinary bed.
pub table Reach | title: Str      | start: Place | roughness: Roughness {
  gorge         | "Raven Gorge"   | 0            | 130
  pool          | "Miller's Pool" | 38           | 80
  rapids        | "White Rapids"  | 62           | 150
  meadows       | "Long Meadows"  | 98           | 80
  narrows       | "The Narrows"   | 146          | 130
  flats         | "Heron Flats"   | 182          | 80
}

pub type Roughness = Int where 1 <= it <= 200

pub fn reach_at(place: Place) -> Reach {
  Reach.all.last_where(reach => reach.start <= place) else :gorge
}

// The pull is about the width, in millimeters, of the largest stone that an ordinary flow moves.
data Sounding { place: Place, pull: Int }

const soundings = [
  Sounding { place: 0, pull: 210 },
  Sounding { place: 30, pull: 170 },
  Sounding { place: 52, pull: 72 },
  Sounding { place: 66, pull: 165 },
  Sounding { place: 90, pull: 150 },
  Sounding { place: 128, pull: 58 },
  Sounding { place: 152, pull: 110 },
  Sounding { place: 174, pull: 100 },
  Sounding { place: 206, pull: 34 },
  Sounding { place: mouth, pull: 30 },
]

const pulls = List.filled_by(mouth + 1, place => between_soundings(place))

fn between_soundings(place: Int) -> Int {
  next = soundings.find_where(sounding => sounding.place > place) else soundings.size - 1
  (above, below) = (soundings[next - 1], soundings[next])
  above.pull + (below.pull - above.pull) * (place - above.place) / (below.place - above.place)
}

pub fn pull(place: Place) -> Int { pulls[place] }

// The weight, in milligrams, of the heaviest stone that the current moves here. Twice the flow
// moves eight times the weight.
pub fn strength(place: Place, flow: Flow) -> Int {
  width = pull(place) * flow / 100
  width * width * width
}

pub proof fn more_water_moves_no_less(place: Place, low: Flow, high: Flow) {
  require low <= high
  claim strength(place, low) <= strength(place, high)
}
