// The stones in the river, as they slide from last month's places to this month's.
import browser
import ../rules/stone { Stone }
import ./brush { Pen, Point, mix, scatter }
import ./course
import ./pebble

// Where each stone that was in the river began the month, and how much of the month has been shown.
pub data Drift { starts: Map<Int, Int> = Map(), progress: F64 = 1.0 }

pub fn Drift.begin_month(edit self, stones: [Stone]) {
  var starts = Map<Int, Int>()
  for id, stone in stones {
    if stone.fate == :in_river { starts[id] = stone.place }
  }

  @starts = starts
}

// A stone that has left the river stays in sight until it reaches the place where it left.
pub fn Drift.shows(self, id: Int, stone: Stone) -> Bool {
  stone.fate == :in_river or (@progress < 1.0 and @starts.has(id))
}

fn Drift.position(self, id: Int, stone: Stone) -> F64 {
  mix(F64(@starts.get(id) else stone.place), F64(stone.place), @progress)
}

// Stones that share a place are spread over it, and each weaves a little as it goes. One that's
// collected is lifted onto the bank.
pub fn Drift.point(self, id: Int, stone: Stone) -> Point {
  position = @position(id, stone)
  lane = 1.2 * (scatter(id, 1) - 0.5) + 0.15 * (position * 0.4 + F64(id)).sin()
  afloat = course.in_lane(position + scatter(id, 2) - 0.5, lane)
  if stone.fate != :collected { return afloat }
  afloat.toward(course.inland(F64(stone.place), -12.0), @progress.powi(3))
}

// The id of the stone that's drawn nearest to a point, if any is within reach of it.
pub fn Drift.stone_near(self, stones: [Stone], point: Point, reach: F64) -> Int? {
  var nearest: Int? = none, least = reach
  for id, stone in stones {
    if not @shows(id, stone) { continue }
    distance = @point(id, stone).distance_to(point)
    if distance < least { (nearest, least) = (id, distance) }
  }

  nearest
}

pub fn Drift.paint(self, pen: Pen, stones: [Stone], is_close: Bool) {
  for id, stone in stones {
    if not @shows(id, stone) { continue }
    if stone.fate != :in_river { @paint_departure(pen, id, stone) }
    @paint_stone(pen, id, stone, is_close)
  }
}

// A spreading ring marks a stone that leaves the river, and it's gold if the stone was collected.
fn Drift.paint_departure(self, pen: Pen, id: Int, stone: Stone) {
  color = if stone.fate == :collected { brush.gold } else { brush.cream }
  brush.ring(pen, @point(id, stone), 5.0 + 9.0 * @progress, color, 2.5 * (1.02 - @progress))
}

// Sizes are squeezed together, so that a bead can be seen beside a boulder.
pub fn Drift.paint_stone(self, pen: Pen, id: Int, stone: Stone, is_close: Bool) {
  middle = @point(id, stone)
  scale = 0.66 / pebble.reach(stone.outline).sqrt()
  turn = F64(id) + @position(id, stone) * 0.9
  pebble.paint_plain(pen, stone.rock, stone.outline, middle, scale, turn)
  if is_close { pebble.add_shine(pen, stone.outline, middle, scale, turn) }
}
