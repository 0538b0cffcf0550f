expect flow_in_month(5, 3) == 140 and flow_in_month(5, 12 + 7) == 84

test "each kind of year has its own April" {
  aprils = Map.of(
    List.filled_by(7, year => year + 2),
    year => (in_year(5, year), flow_in_month(5, 12 * year + 3)),
  )
  expect Weather.all.map(kind => aprils[kind]) == [70, 103, 140, 168, 252]
}

test "each run of seven years has one flood" (seed: u16, run: u8) {
  years = List.filled_by(7, year => in_year(seed, 2 + 7 * Int(run) + year))
  expect years.count(weather => weather == :flood) == 1
}

test "only a flood year brings a spate" (seed: u16, month: u16) {
  if flow_in_month(seed, month) >= spate { expect in_year(seed, month / 12) == :flood }
}

test "the highest water comes in April of each flood year, and at no other time" (seed: u16) {
  for month in 0..9 * 12 {
    expect (flow_in_month(seed, month) == highest_water)
      == (month % 12 == 3 and in_year(seed, month / 12) == :flood)
  }
}

test "the weather differs from game to game" {
  expect List.filled_by(20, year => in_year(1, year))
    != List.filled_by(20, year => in_year(2, year))
}

test "the merchant foresees this year's and next year's real flows" (seed: u16, now: u8) {
  for month in Int(now)..12 * (Int(now) / 12 + 2) {
    expect Foresight(seed, now).flow_in(month) == flow_in_month(seed, month)
  }
}

test "later years are assumed to run the same way, whatever the game" (seed: u16, now: u8) {
  aprils = List.filled_by(9, later => Foresight(seed, now).flow_in(12 * (now / 12 + 2 + later) + 3))
  expect aprils == [140, 103, 168, 70, 252, 103, 140, 140, 103]
}
