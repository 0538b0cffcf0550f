import ../test_helpers/outlines { circle, square }

fn with_cobble_and_block() -> Bed {
  var bed = Bed()
  bed.tip(:marble, [circle(100), square(80)], 220)
  bed
}

// Neither stone can move here in these flows, so only the station matters.
fn picked_by(station: Station, flow: Flow) -> List<Int> {
  var bed = with_cobble_and_block(), rng = random.new(1)
  bed.run(flow, [station], edit rng)
}

test "pickers take the round stone, and leave the sharp one" {
  expect picked_by(Station { place: 220 }, 100) == [0]
}

test "pickers keep to their beat" {
  expect picked_by(Station { place: each(219, 221) }, 100) == [0]
  expect picked_by(Station { place: each(218, 222) }, 100).is_empty()
}

test "pickers keep to their orders" {
  expect picked_by(Station { place: 220, buyers: [:paver, :jeweler] }, 100).is_empty()
  expect picked_by(Station { place: 220, rocks: [:granite] }, 100).is_empty()
}

test "nobody wades in a spate" {
  expect picked_by(Station { place: 220 }, 169) == [0]
  expect picked_by(Station { place: 220 }, 170).is_empty()
}

test "a stone is collected once, even where two beats meet" {
  var bed = with_cobble_and_block(), rng = random.new(1)
  stations = [Station { place: 219 }, Station { place: 221 }]
  expect bed.run(100, stations, edit rng) == [0]
  expect bed.run(100, stations, edit rng).is_empty()
  expect bed.count(:collected) == 1 and bed.weight(:collected) == 1_080_000
}

test "with no station, soft stone ends as sand and hard stone at sea" {
  var bed = Bed(), rng = random.new(1)
  bed.tip(:sandstone, [circle(40), circle(50)], 0)
  bed.tip(:jasper, [circle(50)], 0)
  for _ in 0..200 { _ = bed.run(150, [], edit rng) }
  expect Fate.all.map(fate => bed.count(fate)) == [0, 0, 2, 1]
  expect bed.weight(:at_sea) == bed.stones[2].weight
}

test "chance sends a light stone up to a place for each 25 of flow, each distance as often" {
  (flow, farthest): (Flow, Int) = each((35, 1), (99, 3), (100, 4), (252, 10))
  var bed = Bed(), rng = random.new(1)
  bed.tip(:jasper, List.filled(200 * (farthest + 1), circle(20)), 0)
  _ = bed.run(flow, [], edit rng)
  expect bed.stones.all(stone => stone.place <= farthest)
  for place in 0..=farthest {
    expect 160 < bed.stones.count(stone => stone.place == place) < 240
  }
}
