import ../rules/aim { forecast_of_load }
import ../rules/game { Game }
import ../rules/river { mouth }
import ../rules/rock { Rock }
import ../test_helpers/labels { area_in, covered_by, is_on_the_map, laptop, large, phone, quarries }

fn said(rock: Rock, place: Place) -> List<Text> {
  var labels = List<Label>()
  forecast = forecast_of_load(Game(1), rock, place)
  notes = laid_out(forecast, place, edit labels, laptop, label => area_in(0.5, label))
  notes.map(note => "{note.place}: {note.label.text}")
}

test "the map names the places that the forecast does" {
  expect said(:sandstone, 206) == ["206: 41.2 km", "238: worth most", "206: mostly stuck for good"]
  expect said(:granite, 110)
    == ["110: 22.0 km", "201: worth most", "128: mostly stuck for good", "110: needs high water"]
  expect said(:sandstone, 12) == ["12: 2.4 km", "32: worth most", "161: sand by here"]
}

// On a large map there's room for every label. On a smaller one, some may give way to a note.
fn expect_legible(forecast: Forecast, stations: [Place], mark: Place) {
  for pixels in [large, laptop, phone] {
    for letter in [0.3, 0.45] {
      fixed = names.laid_out(quarries, stations, pixels, label => area_in(letter, label))
      var others = copy fixed
      notes = laid_out(forecast, mark, edit others, pixels, label => area_in(letter, label))
      expect (mark, pixels, notes.size) == (mark, pixels, notes_for(forecast, mark, pixels).size)
      if pixels == large { expect others == fixed }
      for note in notes {
        expect is_on_the_map(note.label, letter)
        expect (mark, note, covered_by(note.label, others, letter)) == (mark, note, [])
        others.push(note.label)
      }
    }
  }
}

test "wherever a load is aimed, no note covers a label or leaves the map" {
  set_time_limit(120s)
  rock = Rock.all[each(0..5)]
  every_kilometer: List<Place> = List.filled_by(49, index => index * 5)
  for mark in 0..=mouth {
    forecast = forecast_of_load(Game(1), rock, mark)
    expect_legible(forecast, [], mark)
    expect_legible(forecast, every_kilometer, mark)
  }
}

test "there's room even if every note is about the same place" {
  for place in 0..=mouth {
    var forecast = Forecast { ..Forecast([]), stranded_at: place, stuck_at: place }
    forecast.takings[place][0] = 1
    expect_legible(forecast, [place], place)
  }
}
