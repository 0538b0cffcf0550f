import ../test_helpers/stories { in_month, pass_months, replayed, story, with_granite }

test "a routine's load is weighed against its rough price after cartage" {
  var trade = Trade(replayed(with_granite([:build(120), :set_routine(:granite, :tip(62))], 192)))
  [granite] = copy trade.routines else panic("only granite is tipped")
  worth = Haul(granite.load, [204], trade.stations, trade.foresight).total()
  expect (worth.round(), granite.cartage, granite.rough_price) == (4063.0, 1_68, 39_73)
  expect trade.estimate().better_rough == [:granite]
  trade.routines[0].cartage = 89
  expect trade.estimate().better_rough == []
}

test "a load that would earn just its rough price has no line" {
  var trade = Trade(replayed(story([:set_routine(:sandstone, :tip(12))])))
  trade.routines[0].rough_price = each(0, 1)
  expect trade.estimate().better_rough.size == trade.routines[0].rough_price
}

test "the last January that a routine tips in is year 40's" {
  for (month, januaries) in [(455, [456, 468]), (456, [468]), (467, [468]), (468, [])] {
    expect Trade(replayed(story([], month: month))).coming_januaries() == januaries
  }
}

type Years = Int where 0 <= it <= 9

// Up to eleven loads go in, which is well over the 80 stones of a station's forecast.
test "what's expected of a river is the sum of what's expected of each stone in it" (
  seed: u8,
  years: Years,
  tipped_at: Place,
  site: Place,
) {
  set_time_limit(120s)
  later = in_month(336, [:set_routine(:sandstone, :keep), :build(36)])
  var played =
    replayed(story([:set_routine(:sandstone, :sell)], later: later, month: 336, seed: seed))
  for year in 0..=years {
    if year > 0 { pass_months(edit played, 12) }
    while played.can_tip(:sandstone) { played.make(:tip(:sandstone, tipped_at)) }
  }

  trade = Trade(played)
  expected = trade.estimate()
  for station in played.stations {
    expect is_near(expected.shares[station.place], one_by_one(played, played.stations, station))
  }

  if played.has_station_near(site) { return }
  with_site = played.stations + [Station { place: site }]
  total = with_site.sum(station => one_by_one(played, with_site, station))
  expect is_near(trade.total_with_station(site), total)
}

fn one_by_one(played: Game, stations: [Station], taker: Station) -> F64 {
  foresight = Foresight(played.seed, played.month)
  in_river = played.bed.stones.filter(stone => stone.fate == :in_river)
  in_river.sum(stone => Haul([stone], [played.month], stations, foresight).share_of(taker))
}

fn is_near(pence: F64, other: F64) -> Bool { (pence - other).abs() < 0.001 }
