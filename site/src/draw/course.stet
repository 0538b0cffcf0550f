// Where the river runs on the map. A position is a place that may have a fraction.
import ../rules/river { Place, mouth }
import ./brush { Point, mix }

pub const map_width = 1000.0
pub const map_height = 520.0

// The river is drawn a little past its mouth, so that both banks meet the slanting shore.
pub const past_the_shore = mouth + 4

const bends = [
  (62, 62), (130, 104), (225, 66), (320, 118), (420, 84), (540, 118), (660, 96), (770, 62),
  (900, 92), (930, 190), (830, 250), (715, 212), (600, 292), (470, 226), (345, 292), (220, 222),
  (88, 262), (70, 380), (180, 446), (300, 398), (440, 452), (590, 408), (730, 446), (880, 440),
]

// The middle of the river at each place, and half of its width there.
const middles = evenly_spaced(rounded(bends.map(((x, y)) => Point(F64(x), F64(y)))))
const half_widths = List.filled_by(mouth + 1, place => half_width_for_pull(place))

// Cutting every corner a few times turns a zigzag into a curve.
fn rounded(take corners: List<Point>) -> List<Point> {
  for _ in 0..4 {
    var cut: List<Point> = [corners[0]]
    for i in 1..corners.size {
      cut.push(corners[i - 1].toward(corners[i], 0.25))
      cut.push(corners[i - 1].toward(corners[i], 0.75))
    }

    cut.push(corners[corners.size - 1])
    corners = cut
  }

  corners
}

fn evenly_spaced(curve: [Point]) -> List<Point> {
  var lengths: List<F64> = [0.0]
  for i in 1..curve.size {
    lengths.push(lengths[i - 1] + curve[i - 1].distance_to(curve[i]))
  }

  List.filled_by(mouth + 1, place => {
    length = lengths[curve.size - 1] * F64(place) / F64(mouth)
    next = lengths.partition_point(other => other <= length).clamp(1, curve.size - 1)
    share = (length - lengths[next - 1]) / (lengths[next] - lengths[next - 1])
    curve[next - 1].toward(curve[next], share)
  })
}

// Slow water is wide, so the map shows where heavy stones will stop.
fn half_width_for_pull(place: Int) -> F64 {
  nearby = List.filled_by(7, step => river.pull((place + step - 3).clamp(0, mouth)))
  pull = F64(nearby.sum()) / F64(nearby.size)
  estuary = F64(max(place - 228, 0)).powi(2) * 0.12
  min(2750.0 / (pull + 26.0), 35.0) + estuary
}

fn split(position: F64) -> (Int, F64) {
  place = position.floor().to_int_clamped(0, mouth - 1)
  (place, position - F64(place))
}

pub fn middle(position: F64) -> Point {
  (place, share) = split(position)
  middles[place].toward(middles[place + 1], share)
}

pub fn half_width(position: F64) -> F64 {
  (place, share) = split(position)
  mix(half_widths[place], half_widths[place + 1], share)
}

// The point that's some way from the middle, toward the right bank as one looks downstream.
pub fn beside(position: F64, distance: F64) -> Point {
  (above, below) = (middle(position - 0.5), middle(position + 0.5))
  scale = distance / above.distance_to(below)
  middle(position).moved((above.y - below.y) * scale, (below.x - above.x) * scale)
}

// A point in the water, where a lane of -1 is the left bank and 1 is the right.
pub fn in_lane(position: F64, lane: F64) -> Point { beside(position, lane * half_width(position)) }

// A point on land, past the right bank, or past the left for a negative distance.
pub fn inland(position: F64, distance: F64) -> Point {
  beside(position, half_width(position).copysign(distance) + distance)
}

// The outline of a part of the river, with its width scaled and then a margin added.
pub fn banks(first: Int, last: Int, scale: F64, margin: F64) -> List<Point> {
  var right = List<Point>(), left = List<Point>()
  for place in first..=last {
    distance = half_width(F64(place)) * scale + margin
    right.push(beside(F64(place), distance))
    left.push(beside(F64(place), -distance))
  }

  right + left.reversed()
}

pub fn nearest_place(point: Point) -> Place {
  var nearest: Place = 0
  for place in 0..=mouth {
    if middles[place].distance_to(point) < middles[nearest].distance_to(point) { nearest = place }
  }

  nearest
}

// How far a point is from the water's edge. It's negative in the water.
pub fn distance_from_bank(point: Point) -> F64 {
  place = nearest_place(point)
  middles[place].distance_to(point) - half_widths[place]
}
