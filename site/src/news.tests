import ./words

test "each piece of news comes once, in the January of its year" {
  var played = Game(1), heard = List<Text>()
  while not played.is_over() {
    played.pass_month()
    for item in of_the_month(played) { heard.push("{words.date(played.month)}: {item}") }
  }

  expect heard.count(item => item.contains("New at the market")) == 7
  expect heard.has("January, year 27: New at the market: A coronation necklace.")
  expect heard.filter(item => item.contains("Ten years are left")).map(item => item.cut(':').0)
    == ["January, year 31"]
  for year in 0..years_in_the_lease {
    expect heard.count(item => item.contains("year {year + 1}: A flood year"))
      == Int(weather.in_year(1, year) == :flood)
  }
}
