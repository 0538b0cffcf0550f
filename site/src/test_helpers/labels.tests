// Helpers for the tests of the map's labels.
import ../draw/course
import ../draw/label { Area, Label }
import ../rules/game { Game }

// How many pixels make a unit of the whole map on each screen.
pub const large = 1.2
pub const laptop = 0.72
pub const phone = 0.35

pub const quarries = Game(1).quarries

// Fonts differ between machines, so this takes a letter's width, as a share of the label's height.
pub fn area_in(letter: F64, label: Label) -> Area {
  height = label.lettering.height
  Area {
    middle: label.middle,
    width: (F64(label.text.size) * letter * height + label.lettering.margin) * label.size,
    height: height * label.size,
  }
}

fn edges(area: Area) -> (F64, F64, F64, F64) {
  (left, top) = (area.middle.x - area.width / 2.0, area.middle.y - area.height / 2.0)
  (left, top, left + area.width, top + area.height)
}

pub fn is_on_the_map(label: Label, letter: F64) -> Bool {
  (left, top, right, bottom) = edges(area_in(letter, label))
  left >= 0.0 and top >= 0.0 and right <= course.map_width and bottom <= course.map_height
}

pub fn covered_by(label: Label, others: [Label], letter: F64) -> List<Label> {
  (left, top, right, bottom) = edges(area_in(letter, label))
  others.filter(other => {
    (west, north, east, south) = edges(area_in(letter, other))
    max(left, west) < min(right, east) and max(top, north) < min(bottom, south)
  })
}
