// The signs that say where the mark is and what a forecast foresees. Each keeps clear of the map's
// other labels, and has a line to its place.
import browser
import ../rules/forecast { Forecast }
import ../rules/river { Place }
import ../rules/rock { Rock }
import ../words
import ./brush { Pen, Point, cream, gold, ink }
import ./course
import ./label { Area, Label }
import ./land
import ./water
import ./works

// The corner that the zoom buttons hide, in a window of ordinary size.
const under_the_buttons = Area { middle: Point(925.0, 495.0), width: 150.0, height: 50.0 }

data Note { place: Place, label: Label, is_mark: Bool = false }

// The mark's own sign is first, so it has the first choice of where to stand.
fn notes_for(forecast: Forecast, mark: Place) -> List<Note> {
  label = Label(words.kilometers(mark), course.middle(F64(mark)).moved(0.0, -28.0), :sign)
  foreseen = [
    on_the_bank(forecast.best_place(), "worth most", 10.0),
    on_the_bank(forecast.stuck_at, "mostly stuck for good", -10.0),
    on_the_bank(forecast.stranded_at, "needs high water", -10.0),
    on_the_bank(forecast.sand_at, "sand by here", -10.0),
  ]

  [Note { place: mark, label, is_mark: true }] + foreseen.filter_map(note => note)
}

fn on_the_bank(place: Place?, text: Str, inland: F64) -> Note? {
  at = try place
  Note { place: at, label: Label(text, course.inland(F64(at), inland), :sign) }
}

fn fixed_labels(stations: [Place]) -> List<Label> {
  var labels = land.names + land.milestones + [water.sea_name] + Rock.all.map(works.quarry_sign)
  for index, place in stations { labels.push(works.station_badge(place, index + 1)) }
  labels
}

// A note that's in the way moves to either bank, as near to its place as there's room.
fn laid_out(
  forecast: Forecast,
  stations: [Place],
  mark: Place,
  area_of: fn(Label) -> Area,
) -> List<Note> {
  var taken = fixed_labels(stations).map(label => area_of(label))
    + [works.target_area(mark), under_the_buttons]
  var notes = notes_for(forecast, mark)
  for edit note in notes {
    area = area_of(note.label).moved_clear_of(taken, spots_beside(note.place))
    note.label.middle = area.middle
    taken.push(area)
  }

  notes
}

// Those that are straight across from the place come first, and then those up and down the river.
fn spots_beside(place: Place) -> List<Point> {
  var spots = List<Point>()
  for along in [0.0, 2.0, -2.0, 4.0, -4.0, 8.0, -8.0] {
    for distance in 10..=70 by 5 {
      for side in [-1.0, 1.0] {
        spots.push(course.inland(F64(place) + along, side * F64(distance)))
      }
    }
  }

  spots
}

pub fn paint(pen: Pen, forecast: Forecast, stations: [Place], mark: Place) {
  notes = laid_out(forecast, stations, mark, label => label.area(pen))
  for note in notes {
    middle = course.middle(F64(note.place))

    // The line stops short of the ribbon, or of the ring round the mark.
    gap = if note.place == mark { works.target_area(mark).width / 2.0 } else { 6.0 }
    tip = middle.toward(note.label.middle, gap / middle.distance_to(note.label.middle))
    brush.line(pen, [note.label.middle, tip], ink, 1.2)
  }

  for note in notes {
    if note.is_mark {
      note.label.paint_on_board(pen, board: gold)
    } else {
      note.label.paint_on_board(pen, board: ink, color: cream)
    }
  }
}
