// The still pictures in the panels.
import browser
import ../rules/forecast { Forecast }
import ../rules/outline { Outline }
import ../rules/river { Place }
import ../rules/rock { Rock }
import ../rules/stone { Stone }
import ./brush { Pen, Point, scatter }
import ./chart
import ./pebble

pub type Sketch =
  | heap(Rock, List<Outline>)
  | chart(Forecast, stations: List<Place>, mark: Place, shows_money: Bool)
  | specimen(id: Int, Stone, longest: Int)
  | portrait(id: Int, stages: List<Stone>)
  | filmstrip(id: Int, stages: List<Stone>)

pub fn Sketch.paint(self, pen: Pen, width: F64, height: F64) {
  match self {
    :heap(rock, load) => paint_heap(pen, rock, load, width, height)
    :chart(forecast, stations, mark, shows_money) => {
      chart.paint(pen, forecast, stations, mark, width)
      if shows_money { chart.paint_money(pen, forecast, width) }
    }
    :specimen(id, stone, longest) => paint_specimen(pen, id, stone, F64(longest), width)
    :portrait(id, stages) => paint_portrait(pen, id, stages, width)
    :filmstrip(id, stages) => paint_filmstrip(pen, id, stages, height)
  }
}

// Where the pieces on top of a load lie, as shares of the picture.
const heap_spots = [(0.38, 0.32), (0.64, 0.38), (0.27, 0.66), (0.74, 0.68), (0.5, 0.7)]

fn paint_heap(pen: Pen, rock: Rock, load: [Outline], width: F64, height: F64) {
  for piece, (x, y) in heap_spots {
    scale = height * (0.24 + 0.04 * scatter(piece, 1)) / pebble.reach(load[piece])
    pebble.paint(pen, rock, load[piece], Point(x * width, y * height), scale, piece)
  }
}

// A stone in a tray, where one that's near the longest fills its square.
fn paint_specimen(pen: Pen, id: Int, stone: Stone, longest: F64, side: F64) {
  scale = side * 0.46 / max(longest * 0.4, pebble.reach(stone.outline))
  pebble.paint(pen, stone.rock, stone.outline, Point(side / 2.0, side / 2.0), scale, id)
}

// The last stage, inside the outlines of the earlier ones. The view closes in as the stone shrinks.
fn paint_portrait(pen: Pen, id: Int, stages: [Stone], side: F64) {
  now = stages.last() else return
  middle = Point(side / 2.0, side / 2.0)
  scale = side * 0.45 / min(pebble.reach(stages[0].outline), 1.6 * pebble.reach(now.outline))
  for stage in stages[..stages.size - 1] {
    pebble.trace_outline(pen, stage.outline, middle, scale)
    brush.stroke(pen, "#cfe9e466", 1.0)
  }

  pebble.paint(pen, now.rock, now.outline, middle, scale, id)
}

// The stages in a row of squares, all to one scale.
fn paint_filmstrip(pen: Pen, id: Int, stages: [Stone], side: F64) {
  for index, stage in stages {
    scale = side * 0.46 / pebble.reach(stages[0].outline)
    middle = Point((F64(index) + 0.5) * side, side / 2.0)
    pebble.paint(pen, stage.rock, stage.outline, middle, scale, id)
  }
}
