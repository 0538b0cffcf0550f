import ../aim { forecast_of_load }
import ../rules/game { Game }
import ../rules/river { mouth }

fn said(rock: Rock, place: Place) -> List<Text> {
  notes = laid_out(forecast_of_load(Game(1), rock, place), [], place, label => area_in(0.5, label))
  notes.map(note => "{note.place}: {note.label.text}")
}

test "the map names the places that the forecast does" {
  expect said(:sandstone, 206) == ["206: 41.2 km", "238: worth most", "206: mostly stuck for good"]
  expect said(:granite, 110)
    == ["110: 22.0 km", "201: worth most", "128: mostly stuck for good", "110: needs high water"]
  expect said(:sandstone, 12) == ["12: 2.4 km", "32: worth most", "161: sand by here"]
}

// Fonts differ between machines, so this takes a letter's width, as a share of the label's height.
fn area_in(letter: F64, label: Label) -> Area {
  height = label.lettering.height
  Area {
    middle: label.middle,
    width: F64(label.text.size) * letter * height + label.lettering.margin,
    height,
  }
}

fn edges(area: Area) -> (F64, F64, F64, F64) {
  (left, top) = (area.middle.x - area.width / 2.0, area.middle.y - area.height / 2.0)
  (left, top, left + area.width, top + area.height)
}

fn expect_legible(forecast: Forecast, stations: [Place], mark: Place) {
  for letter in [0.3, 0.45] {
    var others = fixed_labels(stations)
    for note in laid_out(forecast, stations, mark, label => area_in(letter, label)) {
      (left, top, right, bottom) = edges(area_in(letter, note.label))
      expect left >= 0.0
        and top >= 0.0
        and right <= course.map_width
        and bottom <= course.map_height
      covered = others.filter(other => {
        (west, north, east, south) = edges(area_in(letter, other))
        max(left, west) < min(right, east) and max(top, north) < min(bottom, south)
      })

      expect (mark, note, covered) == (mark, note, [])
      others.push(note.label)
    }
  }
}

test "wherever a load is aimed, no note covers a label or leaves the map" {
  set_time_limit(120s)
  rock = Rock.all[each(0..5)]
  every_kilometer: List<Place> = List.filled_by(49, index => index * 5)
  for mark in 0..=mouth {
    forecast = forecast_of_load(Game(1), rock, mark)
    expect_legible(forecast, [], mark)
    expect_legible(forecast, every_kilometer, mark)
  }
}

test "there's room even if every note is about the same place" {
  for place in 0..=mouth {
    var forecast = Forecast { ..Forecast([]), stranded_at: place, stuck_at: place }
    forecast.takings[place][0] = 1
    expect_legible(forecast, [place], place)
  }
}
