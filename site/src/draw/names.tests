import ../test_helpers/labels { area_in, covered_by, is_on_the_map, laptop, phone, quarries }

fn shown(stations: [Place], pixels: F64, letter: F64) -> List<Label> {
  laid_out(quarries, stations, pixels, label => area_in(letter, label))
}

test "at any scale, what's shown is large enough to read, and covers no other label" (
  hundredths: u8,
  stations: [Place; 4],
) {
  (pixels, letter) = (0.28 + F64(hundredths) / 100.0, each(0.3, 0.45))
  labels = shown(stations, pixels, letter)
  expect labels[..4].map(label => label.text) == ["1", "2", "3", "4"]
  for index, label in labels {
    least = if label.lettering == :badge { 11.0 } else { 12.0 }
    expect label.lettering.letters * label.size * pixels > least - 0.001
    if index < 4 { continue }
    expect is_on_the_map(label, letter) and covered_by(label, labels[..index], letter) == []
  }
}

// There are five quarries, six reaches, the sea and nine milestones.
test "a laptop has every label, and so does a phone that's zoomed in" {
  expect shown([], each(laptop, 4.0 * phone), each(0.3, 0.45)).size == 21
}

test "wherever a station stands, zooming in brings back every label" {
  expect shown([each(0..241)], 5.0 * phone, 0.45).size == 22
}

test "zooming in brings back every label, even with a station at each kilometer" {
  first = each(0..5)
  stations: List<Place> = List.filled_by(48, index => first + 5 * index)
  expect shown(stations, 5.0 * phone, 0.45).size == 21 + 48
}

test "a phone leaves some out, but has the quarries and every tenth kilometer" {
  texts = shown([], phone, 0.45).map(label => label.text)
  expect texts.size < 21
  for text in [
    "Sandstone", "Slate", "Granite", "Marble", "Jasper", "10 km", "20 km", "30 km", "40 km",
  ] {
    expect texts.has(text)
  }
}
