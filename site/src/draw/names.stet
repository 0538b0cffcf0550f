// The labels that stay on the map. On a small map they're enlarged until they can be read, and
// those that then have no room are left out. `pixels` is how many of the screen's make a unit of
// the map.
import ../rules/quarry { Quarry }
import ../rules/river { Place, Reach, places_in_a_kilometer }
import ./brush { Point }
import ./course { map_height, map_width }
import ./label { Area, Label, Lettering }
import ./land
import ./works

// The corner that the zoom buttons hide on a wide screen.
pub fn under_the_buttons(pixels: F64) -> Area {
  (width, height) = (120.0 / pixels, 44.0 / pixels)
  Area { middle: Point(map_width - width / 2.0, map_height - height / 2.0), width, height }
}

// A label, and the other spots where it could stand.
data Name { label: Label, spots: List<Point> }

fn nearby(label: Label) -> Name {
  var spots = List<Point>()
  for across in [0.0, 24.0, -24.0, 40.0, -40.0] {
    for down in [0.0, -10.0, 10.0, -20.0, 20.0, -32.0] {
      spots.push(label.middle.moved(across, down))
    }
  }

  Name { label, spots }
}

// If a hut has the room below a quarry, its sign can go above it.
fn quarry_name(pit: Quarry, pixels: F64) -> Name {
  var name = nearby(works.quarry_sign(pit, pixels))
  name.spots.push(name.label.middle.toward(works.quarry_area(pit.rock).middle, 2.1))
  name
}

fn milestone(kilometer: Int, pixels: F64) -> Name {
  position = F64(kilometer * places_in_a_kilometer)
  distance = 10.0 + 7.0 * Lettering.milestone.size_at(pixels)
  label = Label("{kilometer} km", course.inland(position, distance), :milestone, :on_land, pixels)
  Name { label, spots: [course.inland(position, -distance)] }
}

// The first have the first choice of where to stand.
fn wanted(quarries: [Quarry], pixels: F64) -> List<Name> {
  var names = quarries.map(pit => quarry_name(pit, pixels))
  for kilometer in 10..=40 by 10 { names.push(milestone(kilometer, pixels)) }
  for reach in Reach.all {
    names.push(nearby(Label(reach.title, land.name_spot(reach), :place_name, :on_land, pixels)))
  }

  names.push(nearby(Label("The Sea", Point(958.0, 400.0), :place_name, :on_water, pixels)))
  for kilometer in 5..=45 by 10 { names.push(milestone(kilometer, pixels)) }
  names
}

// Every station has its number, and the other labels keep clear of those, of each other, and of the
// buildings.
pub fn laid_out(
  quarries: [Quarry],
  stations: [Place],
  pixels: F64,
  area_of: fn(Label) -> Area,
) -> List<Label> {
  var labels =
    List.filled_by(stations.size, at => works.station_badge(stations[at], at + 1, pixels))
  var labeled = labels.map(label => area_of(label)) + [under_the_buttons(pixels)]
  var taken = stations.map(place => works.hut_area(place))
    + quarries.map(pit => works.quarry_area(pit.rock))
    + labeled
  for name in wanted(quarries, pixels) {
    room = area_of(name.label)
    var found = room.moved_clear_of(taken, name.spots)

    // Zooming in would make no more room for a label that's at its own size, so it may cover a hut.
    if found is none and name.label.size == 1.0 { found = room.moved_clear_of(labeled, name.spots) }
    area = found else continue
    labels.push(Label { ..name.label, middle: area.middle })
    labeled.push(area)
    taken.push(area)
  }

  labels
}
