// How amounts are written for the player.
import ./rules/river { Place, places_in_a_kilometer }
import ./rules/weather { months_in_a_year }

const month_names = [
  "January", "February", "March", "April", "May", "June",
  "July", "August", "September", "October", "November", "December",
]

pub fn money(pence: Int) -> Text { "£{(pence / 100).with_commas()}.{(pence % 100).zero_pad(2)}" }

// An estimate, to the nearest pound. It's none if that's £0.
pub fn about(pence: F64) -> Text? {
  pounds = (pence / 100.0).round().to_int() else panic("an estimate is a number")
  if pounds > 0 { "about £{pounds.with_commas()}" } else { none }
}

// An estimate and the words that follow it, or else only "next to nothing".
pub fn estimate(pence: F64, after: Str = "") -> Text {
  (about(pence) else return "next to nothing") + after
}

pub fn date(month: Size) -> Text {
  "{month_names[month % months_in_a_year]}, year {month / months_in_a_year + 1}"
}

pub fn kilometers(places: Int) -> Text {
  "{(F64(places) / F64(places_in_a_kilometer)).to_fixed(1)} km"
}

pub fn place(at: Place) -> Text { "{river.reach_at(at).title}, {kilometers(at)}" }

pub fn weight(milligrams: Int) -> Text {
  grams = F64(milligrams) / 1000.0
  if grams >= 100_000.0 {
    return "{((milligrams + 500_000) / 1_000_000).with_commas()} kg"
  }

  if grams >= 999.5 { return "{(grams / 1000.0).to_fixed(2)} kg" }
  "{grams.to_fixed(if grams < 100.0 { 1 } else { 0 })} g"
}

pub fn ratio(stretch: Int) -> Text { (F64(stretch) / 100.0).to_fixed(2) }

pub fn any_of(names: [Str]) -> Text {
  if names.size <= 1 { return names.join("") }
  "{names[..names.size - 1].join(", ")} or {names[names.size - 1]}"
}

expect weight(12_340) == "12.3 g" and weight(250_400) == "250 g" and weight(1_080_000) == "1.08 kg"
expect weight(2_443_600_000) == "2,444 kg"
expect place(41) == "Miller's Pool, 8.2 km"
expect money(5) == "£0.05" and money(123_450) == "£1,234.50"
expect estimate(49.9, after: " more") == "next to nothing" and estimate(50.0) == "about £1"
expect estimate(123_449.9, after: " more") == "about £1,234 more"
expect date(0) == "January, year 1" and date(23) == "December, year 2"
expect any_of(["slate"]) == "slate" and any_of(["slate", "jasper"]) == "slate or jasper"
expect any_of(["sandstone", "slate", "granite"]) == "sandstone, slate or granite"
