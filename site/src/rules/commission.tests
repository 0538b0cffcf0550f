import ../test_helpers/outlines { circle, oval }
import ./outline { Outline }
import ./shop { Shop }
import ./stone { Stone }

fn pebble_of(rock: Rock, outline: Outline) -> Pebble {
  var stall = Shop()
  stall.add(0, Stone(rock, outline, 0))
  stall.stock[0]
}

test "the rockery takes only the gardener's sandstone" {
  expect Commission.rockery.accepts(pebble_of(:sandstone, circle(80)))
  expect not Commission.rockery.accepts(pebble_of(:marble, circle(80)))
  expect not Commission.rockery.accepts(pebble_of(:sandstone, circle(20)))
}

test "the rockery takes a cobble that's 85% smooth, and not one that's 84%" {
  (smoother, sharper) = (oval(120, 80), oval(120, 79))
  expect measure(smoother).smoothness == 85 and measure(sharper).smoothness == 84
  expect Commission.rockery.accepts(pebble_of(:sandstone, smoother))
  expect not Commission.rockery.accepts(pebble_of(:sandstone, sharper))
}
