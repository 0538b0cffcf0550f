// What the merchant has on the map, and the marks that help to place it.
import browser
import ../rules/quarry { Quarry }
import ../rules/river { Place }
import ../rules/rock { Rock }
import ./brush { Pen, Point, disc, figure, gold, line, ring }
import ./course
import ./label { Area, Label, Lettering }
import ./pebble
import ./scenery

// Each quarry is on the bank that has room for its sign.
pub fn quarry_spot(rock: Rock) -> Point {
  side = if rock is :sandstone | :granite | :slate { 1.0 } else { -1.0 }
  course.inland(F64(quarry.place_of(rock)), 34.0 * side)
}

pub fn quarry_area(rock: Rock) -> Area {
  Area { middle: quarry_spot(rock).moved(0.0, -5.0), width: 38.0, height: 24.0 }
}

// It hangs from the quarry's foot, however large it is.
pub fn quarry_sign(pit: Quarry, pixels: F64) -> Label {
  middle = quarry_spot(pit.rock).moved(0.0, 8.5 + 8.5 * Lettering.sign.size_at(pixels))
  Label(pit.rock.title, middle, :sign, if pit.is_owned { :light } else { :faint }, pixels)
}

pub fn paint_quarry(pen: Pen, pit: Quarry) {
  spot = quarry_spot(pit.rock)
  color = pebble.color(pit.rock)
  figure(
    pen,
    spot,
    [(-27.0, 8.0), (-16.0, -12.0), (-2.0, -19.0), (15.0, -13.0), (28.0, 8.0)],
    "#7c8a68",
  )
  figure(pen, spot, [(-19.0, 8.0), (-12.0, -10.0), (11.0, -11.0), (19.0, 8.0)], color)
  for ledge in [-4.0, 2.0] {
    line(pen, [spot.moved(-13.0, ledge), spot.moved(13.0, ledge)], "#00000038", 1.6)
  }
}

// The carter's way from a quarry to where its load goes in.
pub fn paint_cart_track(pen: Pen, rock: Rock, place: Place) {
  pen.set_line_dash([1, 6])
  line(pen, [quarry_spot(rock), course.middle(F64(place))], "#5b4632", 2.5)
  pen.set_line_dash(List<F64>())
}

pub fn target_area(place: Place) -> Area {
  Area { middle: course.middle(F64(place)), width: 33.0, height: 33.0 }
}

pub fn paint_target(pen: Pen, place: Place) {
  middle = course.middle(F64(place))
  ring(pen, middle, 14.0, brush.ink, 5.0)
  ring(pen, middle, 14.0, gold, 3.0)
}

pub fn hut_spot(place: Place) -> Point { course.inland(F64(place), -17.0) }

pub fn hut_area(place: Place) -> Area {
  Area { middle: hut_spot(place), width: 24.0, height: 18.0 }
}

pub fn station_badge(place: Place, number: Int, pixels: F64) -> Label {
  size = Lettering.badge.size_at(pixels)
  Label("{number}", hut_spot(place).moved(7.0 + 7.0 * size, -7.5 * size), :badge, :dark, pixels)
}

// A line of stakes across the river, and the pickers' hut on the left bank.
pub fn paint_station(pen: Pen, place: Place) {
  position = F64(place)
  (left, right) = (course.inland(position, -5.0), course.inland(position, 5.0))
  line(pen, [left, right], "#5b4632", 1.6)
  for stake in 0..=6 {
    post = left.toward(right, F64(stake) / 6.0)
    disc(pen, post, 2.3, "#5b4632")
    disc(pen, post, 1.2, "#e8cf9c")
  }

  scenery.house(pen, hut_spot(place).moved(0.0, 9.0), 10.0, "#c2452f")
}
