// The signs that say where the mark is and what a forecast foresees. Each keeps clear of the map's
// other labels, and has a line to its place.
import browser
import ../rules/forecast { Forecast }
import ../rules/river { Place }
import ../words
import ./brush { Pen, Point, ink }
import ./course
import ./label { Area, Label, Lettering }
import ./names
import ./works

pub data Note { place: Place, label: Label }

// The mark's own sign is first, so it has the first choice of where to stand.
fn notes_for(forecast: Forecast, mark: Place, pixels: F64) -> List<Note> {
  above = course.middle(F64(mark)).moved(0.0, -28.0 - growth(pixels))
  label = Label(words.kilometers(mark), above, :sign, :gold, pixels)
  foreseen = [
    on_the_bank(forecast.best_place(), "worth most", 1.0, pixels),
    on_the_bank(forecast.stuck_at, "mostly stuck for good", -1.0, pixels),
    on_the_bank(forecast.stranded_at, "needs high water", -1.0, pixels),
    on_the_bank(forecast.sand_at, "sand by here", -1.0, pixels),
  ]

  [Note { place: mark, label }] + foreseen.filter_map(note => note)
}

// How much farther from the water an enlarged sign has to stand.
fn growth(pixels: F64) -> F64 {
  (Lettering.sign.size_at(pixels) - 1.0) * Lettering.sign.height / 2.0
}

fn on_the_bank(place: Place?, text: Str, side: F64, pixels: F64) -> Note? {
  at = try place
  middle = course.inland(F64(at), side * (10.0 + growth(pixels)))
  Note { place: at, label: Label(text, middle, :sign, :dark, pixels) }
}

// A note that's in the way moves to either bank, as near to its place as there's room. If there's
// none, it takes the room of other labels, which are then removed.
pub fn laid_out(
  forecast: Forecast,
  mark: Place,
  edit labels: List<Label>,
  pixels: F64,
  area_of: fn(Label) -> Area,
) -> List<Note> {
  var taken: List<Area> = [works.target_area(mark), names.under_the_buttons(pixels)]
  var taken_or_labeled = labels.map(label => area_of(label)) + taken
  var notes = List<Note>()
  for note in notes_for(forecast, mark, pixels) {
    wanted = area_of(note.label)
    area = wanted.moved_clear_of(taken_or_labeled, spots_beside(note.place, pixels))
      else wanted.moved_clear_of(taken, spots_beside(note.place, pixels, spread: note.label.size))
      else continue
    labels.retain(label => not area_of(label).touches(area))
    notes.push(Note { ..note, label: Label { ..note.label, middle: area.middle } })
    taken.push(area)
    taken_or_labeled.push(area)
  }

  notes
}

// Those that are straight across from the place come first, and then those up and down the river.
fn spots_beside(place: Place, pixels: F64, spread: F64 = 1.0) -> List<Point> {
  var spots = List<Point>()
  for along in [0.0, 2.0, -2.0, 4.0, -4.0, 8.0, -8.0] {
    for distance in 10..=70 by 5 {
      for side in [-1.0, 1.0] {
        inland = side * (F64(distance) * spread + growth(pixels))
        spots.push(course.inland(F64(place) + along * spread, inland))
      }
    }
  }

  spots
}

pub fn paint(pen: Pen, notes: [Note], mark: Place) {
  for note in notes {
    middle = course.middle(F64(note.place))

    // The line stops short of the ribbon, or of the ring round the mark.
    gap = if note.place == mark { works.target_area(mark).width / 2.0 } else { 6.0 }
    tip = middle.toward(note.label.middle, gap / middle.distance_to(note.label.middle))
    brush.line(pen, [note.label.middle, tip], ink, 1.2 * note.label.size)
  }

  for note in notes { note.label.paint(pen) }
}
