import random
import ../test_helpers/outlines { circle }
import ./bed { Bed }
import ./market { Buyer }
import ./river { Place }
import ./rock { Rock }
import ./rubble

// For each month, the chance of being picked at each place.
fn picked(stone: Stone, stations: [Station], flows: [Flow]) -> List<Map<Int, F64>> {
  var odds = Odds(stone, stations), months = List<Map<Int, F64>>()
  odds.put_in()
  for flow in flows {
    picks = odds.run(flow)
    months.push(Map.of(picks, it => (stone.place + it.step, F64(it.chance) / F64(certain))))
  }

  months
}

// The same, by really rolling a stone for each throw.
fn picked_slowly(stone: Stone, stations: [Station], flows: [Flow]) -> List<Map<Int, F64>> {
  var afloat = Map.of([stone], it => (Int(it.place), (it, 1.0))), months = List<Map<Int, F64>>()
  for flow in flows {
    var next = Map<Int, (Stone, F64)>(), taken = Map<Int, F64>()
    for _, (before, chance) in afloat {
      for stride in 0..=flow / 25 {
        var after = copy before
        after.drift(flow, stride)
        share = chance / F64(flow / 25 + 1)
        if flow < 170 and stations.any(station => station.picks(after)) {
          taken.get_or_insert(after.place, 0.0) += share
        } else {
          next.get_or_insert(after.place, (after, 0.0)).1 += share
        }
      }
    }

    afloat = next
    months.push(taken)
  }

  months
}

const bead = Stone(:jasper, circle(20), 0)

test "a light stone is as likely to go each distance, and may slip past the beat" {
  months = picked(bead, [Station { place: 2 }], [100, 100])
  expect months[0] == Map.of([1, 2, 3], place => (place, 0.2))
  expect months[1] == Map.of([1, 2, 3], place => (place, 0.04))
}

test "nothing is picked in a spate, or against orders" {
  expect picked(bead, [Station { place: 2 }], [169])[0].size == 3
  expect picked(bead, [Station { place: 2 }], [170])[0].is_empty()
  expect picked(bead, [Station { place: 2, rocks: [:slate] }], [100])[0].is_empty()
  expect picked(bead, [Station { place: 2, buyers: [:paver] }], [100])[0].is_empty()
}

test "a stone that can't move is picked once, where it lies" {
  months = picked(Stone(:marble, circle(100), 220), [Station { place: 220 }], [200, 100, 100])
  expect months.map(month => month.values()) == [[], [1.0], []]
}

type Water = Int where 35 <= it <= 252
type Gap = Int where 5 <= it <= 14

test "the odds are those of really rolling the stone" (
  rock: Rock,
  place: Place,
  worn_for: u8,
  gaps: [Gap; 3],
  buyer: Buyer,
  waters: [Water; 9],
) {
  set_time_limit(120s)
  var stone = Stone(rock, rubble.load(1, rock, 0)[worn_for % 16], max(Int(place) - worn_for, 0))
  stone.drift(400, place - stone.tipped_at)
  var stations = List<Station>(), site = Int(stone.place) - 6
  for index, gap in gaps {
    site += gap
    buyers = Buyer.all.filter(other => index != 1 or other != buyer)
    if Place.of(site) is some(at) { stations.push(Station { place: at, buyers }) }
  }

  flows = waters.map(water => Flow(water))
  (quick, slow) = (picked(stone, stations, flows), picked_slowly(stone, stations, flows))
  for month in 0..flows.size {
    for at in 0..=240 {
      expect ((quick[month].get(at) else 0.0) - (slow[month].get(at) else 0.0)).abs() < 1e-11
    }
  }
}

test "the real river takes as many stones as the odds say" {
  rough = rubble.load(1, :sandstone, 0)[0]
  stations = [Station { place: 30 }, Station { place: 40 }]
  flows: List<Flow> = [90, 125, 252, 180, 140, 125, 100, 70, 105, 168, 140, 100]
  var bed = Bed(), rng = random.new(1)
  bed.tip(:sandstone, List.filled(1000, rough), 12)
  for month, chances in picked(Stone(:sandstone, rough, 12), stations, flows) {
    taken = bed.run(flows[month], stations, edit rng).size
    expected = 1000.0 * chances.values().sum()
    expect (F64(taken) - expected).abs() <= 3.0 * expected.sqrt()
  }

  expect bed.count(:collected) > 800
}
