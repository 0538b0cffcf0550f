// What the merchant has on the map, and the marks that help to place it.
import browser
import ../rules/quarry { Quarry }
import ../rules/river { Place }
import ../rules/rock { Rock }
import ./brush { Pen, Point, cream, figure, gold, line, ring, sign }
import ./course
import ./pebble

// Each quarry is on the bank that has room for its sign.
pub fn quarry_spot(rock: Rock) -> Point {
  side = if rock is :sandstone | :granite | :slate { 1.0 } else { -1.0 }
  course.inland(F64(quarry.place_of(rock)), 34.0 * side)
}

pub fn paint_quarry(pen: Pen, pit: Quarry) {
  spot = quarry_spot(pit.rock)
  color = pebble.color(pit.rock)
  figure(
    pen,
    spot,
    [(-27.0, 8.0), (-16.0, -12.0), (-2.0, -19.0), (15.0, -13.0), (28.0, 8.0)],
    "#7c8a68",
  )
  figure(pen, spot, [(-19.0, 8.0), (-12.0, -10.0), (11.0, -11.0), (19.0, 8.0)], color)
  for ledge in [-4.0, 2.0] {
    line(pen, [spot.moved(-13.0, ledge), spot.moved(13.0, ledge)], "#00000038", 1.6)
  }

  if pit.is_owned {
    sign(pen, pit.rock.title, spot.moved(0.0, 17.0))
  } else {
    sign(pen, pit.rock.title, spot.moved(0.0, 17.0), board: "#4a5a4a99", color: cream)
  }
}

// The carter's way from a quarry to where its load goes in.
pub fn paint_cart_track(pen: Pen, rock: Rock, place: Place) {
  pen.set_line_dash([1, 6])
  line(pen, [quarry_spot(rock), course.middle(F64(place))], "#5b4632", 2.5)
  pen.set_line_dash(List<F64>())
}

pub fn paint_target(pen: Pen, place: Place, label: Str) {
  middle = course.middle(F64(place))
  ring(pen, middle, 14.0, brush.ink, 5.0)
  ring(pen, middle, 14.0, gold, 3.0)
  sign(pen, label, middle.moved(0.0, -28.0), board: gold)
}
