// The valley, which never changes, and so is painted once and kept.
import browser
import ../rules/river { Reach }
import ./brush { Pen, Point, disc, polygon, scatter }
import ./course { map_height, map_width, past_the_shore }
import ./scenery

const town = Point(842.0, 330.0)
const farms = [Point(500.0, 330.0), Point(176.0, 306.0)]

pub table name_spot(reach: Reach) -> Point {
  :gorge   => Point(330.0, 62.0)
  :pool    => Point(570.0, 58.0)
  :rapids  => Point(832.0, 184.0)
  :meadows => Point(592.0, 212.0)
  :narrows => Point(222.0, 370.0)
  :flats   => Point(572.0, 490.0)
}

pub fn paint(pen: Pen) {
  paint_ground(pen)
  for farm in farms { paint_farm(pen, farm) }
  polygon(pen, course.banks(0, past_the_shore, 1.25, 14.0), "#93b26a55")
  polygon(pen, course.banks(0, past_the_shore, 1.0, 5.0), "#e6d8ae")
  disc(pen, course.middle(0.0), course.half_width(0.0) + 5.0, "#e6d8ae")
  for foot in peaks { scenery.mountain(pen, foot, 24.0 + 16.0 * variation(foot)) }
  for foot in plants { paint_plant(pen, foot) }
  paint_town(pen)
}

fn paint_ground(pen: Pen) {
  slope = pen.create_linear_gradient(300, 0, 480, map_height)
  slope.add_color_stop(0, "#bcc0a0")
  slope.add_color_stop(0.45, "#b7c98a")
  slope.add_color_stop(1, "#d3d69a")
  pen.fill_style = slope
  pen.fill_rect(0, 0, map_width, map_height)
  for patch in 0..420 {
    color = if patch % 2 == 0 { "#fffbd808" } else { "#4f7a3a05" }
    disc(pen, anywhere(patch), 10.0 + 40.0 * scatter(patch, 3), color)
  }
}

fn anywhere(item: Int) -> Point {
  Point(scatter(item, 1) * map_width, scatter(item, 2) * map_height)
}

fn variation(point: Point) -> F64 { (point.x * 7.3).floor_mod(1.0) }

// Whether something could stand here, this far from the water and from what has to be seen.
fn is_clear(point: Point, room: F64) -> Bool {
  landmarks = Reach.all.map(name_spot) + farms.map(farm => farm.moved(60.0, 16.0)) + [town]
  course.distance_from_bank(point) > room and landmarks.all(mark => {
    (point.x - mark.x).abs() > 44.0 + room or (point.y - mark.y).abs() > 6.0 + room
  })
}

// Both are in the order of their painting, from far to near.
const peaks = List
  .filled_by(330, item => anywhere(item + 5000).moved(0.0, 26.0))
  .filter(foot => is_highland(foot) and is_clear(foot.moved(0.0, -14.0), 28.0))
  .sorted_by(foot => foot.y.to_int_clamped())

const plants = List
  .filled_by(2600, item => anywhere(item + 1000))
  .filter(
    foot => is_wooded(foot) and not is_highland(foot) and is_clear(foot.moved(0.0, -5.0), 23.0)
  )
  .sorted_by(foot => foot.y.to_int_clamped())

fn is_highland(point: Point) -> Bool {
  point.y < max(215.0 - point.x * 0.55, 62.0 - point.x * 0.03)
}

fn is_wooded(point: Point) -> Bool {
  (point.x / 61.0).sin() + (point.y / 37.0 + point.x / 140.0).cos() > 0.55
    or variation(point) < 0.06
}

fn paint_plant(pen: Pen, foot: Point) {
  size = 4.2 + 2.6 * variation(foot)
  lowness = foot.y + foot.x * 0.1 + 60.0 * variation(foot)
  if lowness < 290.0 {
    scenery.pine(pen, foot, size)
  } else if lowness < 490.0 {
    scenery.oak(pen, foot, size)
  } else {
    scenery.reeds(pen, foot, size)
  }
}

fn paint_farm(pen: Pen, corner: Point) {
  for plot, color in ["#dccb7c", "#a9bf6e", "#cbb27a", "#b9c977", "#e3d590"] {
    (column, row) = (F64(plot % 3), F64(plot / 3))
    scenery.field(pen, corner.moved(column * 40.0 + row * 7.0, row * 22.0 - column * 3.0), color)
  }
}

fn paint_town(pen: Pen) {
  for home in 0..14 {
    (column, row) = (F64(home % 5), F64(home / 5))
    foot = town.moved(column * 21.0 - row * 9.0 - 34.0, row * 17.0 + 7.0 * scatter(home, 4) - 14.0)
    scenery.house(
      pen,
      foot,
      5.5 + 2.0 * scatter(home, 5),
      if home % 3 == 0 { "#6f7f8a" } else { "#b9805c" },
    )
  }
}
