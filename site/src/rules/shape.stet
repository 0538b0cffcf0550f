// What a buyer's calipers and thumb find out about an outline.
import ./outline { Outline, spokes }

pub type Percent = Int where 0 <= it <= 100

// The length is in millimeters. The stretch is the length as a percentage of the width, so it's
// 100 for a circle.
pub data Shape { length: Int, stretch: Int, smoothness: Percent }

const half_turn = spokes / 2

// Freshly broken rock is at least this jagged, and a well-made oval is no more than that.
const jaggedness_of_rubble = 6000
const jaggedness_of_an_oval = 500

pub fn measure(outline: Outline) -> Shape {
  spec spans = range_list(0, 16).map(spoke => outline.radii[spoke] + outline.radii[spoke + 16])
  claim spans.max() is some(length)
    and spans.min() is some(width)
    and result.length == length / 1000
    and (width == 0 or result.stretch == 100 * length / width)

  var longest = 0, narrowest = across(outline, 0)
  for spoke in 0..half_turn {
    invariant every done in 0..spoke { narrowest <= spans[done] <= longest }
    invariant spans.has(narrowest) and (if spoke == 0 { longest == 0 } else { spans.has(longest) })

    longest = max(longest, across(outline, spoke))
    narrowest = min(narrowest, across(outline, spoke))
  }

  Shape {
    length: longest / 1000,
    stretch: longest * 100 / max(narrowest, 1),
    smoothness: smoothness(outline),
  }
}

fn across(outline: Outline, spoke: Int) -> Int {
  outline.radii[spoke] + outline.radii[spoke + half_turn]
}

fn smoothness(outline: Outline) -> Percent {
  worn_off = jaggedness_of_rubble - jaggedness(outline)
  (worn_off * 100 / (jaggedness_of_rubble - jaggedness_of_an_oval)).clamp(0, 100)
}

// How much the edge's bend changes on the way round. It's nothing for a circle, and a lot where
// flat faces meet at corners. It doesn't depend on the stone's size.
fn jaggedness(outline: Outline) -> Int {
  var total = 0, previous = bend(outline, spokes - 1)
  for spoke in 0..spokes {
    here = bend(outline, spoke)
    total += (here - previous).abs()
    previous = here
  }

  total
}

fn bend(outline: Outline, spoke: Int) -> Int {
  outline.bulge(spoke) * 10_000 / max(outline.radii[spoke], 1)
}
