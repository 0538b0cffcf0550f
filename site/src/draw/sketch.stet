// The still pictures in the panels.
import browser
import ../rules/forecast { Forecast }
import ../rules/outline { Outline }
import ../rules/river { Place }
import ../rules/rock { Rock }
import ./brush { Pen, Point, scatter }
import ./chart
import ./pebble

pub type Sketch = heap(Rock, List<Outline>) | chart(Forecast, stations: List<Place>, mark: Place)

pub fn Sketch.paint(self, pen: Pen, width: F64, height: F64) {
  match self {
    :heap(rock, load) => paint_heap(pen, rock, load, width, height)
    :chart(forecast, stations, mark) => chart.paint(pen, forecast, stations, mark)
  }
}

// Where the pieces on top of a load lie, as shares of the picture.
const heap_spots = [(0.38, 0.32), (0.64, 0.38), (0.27, 0.66), (0.74, 0.68), (0.5, 0.7)]

fn paint_heap(pen: Pen, rock: Rock, load: [Outline], width: F64, height: F64) {
  for piece, (x, y) in heap_spots {
    scale = height * (0.24 + 0.04 * scatter(piece, 1)) / pebble.reach(load[piece])
    pebble.paint(pen, rock, load[piece], Point(x * width, y * height), scale, piece)
  }
}
