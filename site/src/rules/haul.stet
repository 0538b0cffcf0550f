// The average worth of what some stations would collect of some stones before the lease ends. It's
// in pence, at plain prices. Every estimate is made of these.
import ./game { months_in_the_lease }
import ./logbook
import ./market
import ./odds { Odds, certain }
import ./river { Place, mouth }
import ./station { Station }
import ./stone { Stone }
import ./weather { Foresight, months_in_a_year }

// The same worth is split in two ways: by where it's picked, and by whole years from now.
pub type Haul { by_place: List<F64>, by_year: List<F64> }

// These stones go in once in each of the `tippings`, after the river has run in that month.
pub fn Haul.new(
  stones: [Stone],
  tippings: [Size],
  stations: [Station],
  foresight: Foresight,
) -> Haul {
  // Each stone meets these stations, and the river runs for it once in each month that's left.
  claim before Odds.new(_, given) { given == stations }
  claim Odds.run.calls.size == stones.size * (480 - foresight.month)
  claim before Odds.run(_, flow) {
    any month in foresight.month + 1..=480 { flow == foresight.flow_in(month) }
  }

  // Each stone is followed once, and goes in once for each of the months left that has a tipping.
  spec times = range_list(foresight.month, 480).count(month => tippings.has(month))
  claim Odds.new.calls.size == stones.size
  claim Odds.put_in.calls.size == stones.size * times
  claim before Odds.new(stone, _) {
    stone == stones[Odds.new.calls.size] and Odds.put_in.calls.size == Odds.new.calls.size * times
  }

  now = foresight.month
  flows = List.filled_by(months_in_the_lease - now, ahead => foresight.flow_in(now + ahead + 1))
  var by_place = List.filled(mouth + 1, 0.0)
  var by_year = List.filled(flows.size.ceil_div(months_in_a_year), 0.0)
  is_tipping = List.filled_by(flows.size, ahead => tippings.has(now + ahead))
  for done, stone in stones {
    invariant Odds.run.calls.size == done * flows.size
    invariant Odds.new.calls.size == done and Odds.put_in.calls.size == done * times

    var odds = Odds(stone, stations)
    prices = Map.of(odds.wanted, step => (step, F64(market.plain_price(odds.way[step]))))
    for ahead, flow in flows {
      invariant Odds.run.calls.size == done * flows.size + ahead
      invariant Odds.put_in.calls.size
        == done * times + range_list(now, now + ahead).count(month => tippings.has(month))

      if is_tipping[ahead] { odds.put_in() }
      for pick in odds.run(flow) {
        worth = prices[pick.step] * (F64(pick.chance) / F64(certain))
        by_place[odds.way[pick.step].place] += worth
        by_year[ahead / months_in_a_year] += worth
      }
    }
  }

  Haul { by_place, by_year }
}

pub fn Haul.total(self) -> F64 { @by_year.sum() }

pub fn Haul.share_of(self, station: Station) -> F64 {
  var worth = 0.0
  for place in 0..=mouth {
    if station.covers(place) { worth += @by_place[place] }
  }

  worth
}

// The fewest whole years from now that bring at least half.
pub fn Haul.years_to_half(self) -> Int {
  var years = 0
  while 2.0 * @by_year[..years].sum() < @total() { years += 1 }
  years
}
