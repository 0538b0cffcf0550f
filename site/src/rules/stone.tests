import ../test_helpers/outlines { circle }
import ./rubble

expect weigh(:marble, circle(100)) == 1_080_000

test "a cobble lies still in a quiet month, and a flood moves it" {
  lying = Stone(:granite, circle(100), 128)
  var cobble = copy lying
  cobble.drift(74, 3)
  expect cobble == lying
  cobble.drift(250, 3)
  expect cobble.place == 131 and cobble.weight < lying.weight
}

test "a small pebble moves in the same quiet month" {
  var pebble = Stone(:granite, circle(30), 128)
  pebble.drift(74, 3)
  expect pebble.place == 131
}

test "a heavy stone stops where the pool slackens" {
  // This weighs 1.87 kg. The current moves 2.00 kg at place 40, and 1.77 kg at place 41.
  var cobble = Stone(:granite, circle(120), 0)
  cobble.drift(100, 200)
  expect cobble.place == 41 and cobble.fate == :in_river
}

test "over the whole river, sandstone wears away and granite reaches the sea" {
  for rough in rubble.load(1, :sandstone, 0) {
    expect Stone(:sandstone, rough, 0).journey().last()?.fate == :sand
  }

  for rough in rubble.load(1, :granite, 0) {
    expect Stone(:granite, rough, 0).journey().last()?.fate == :at_sea
  }
}

test "a stone's journey shows it as it really is at each place" (rock: Rock, flows: [Flow; 8]) {
  var stone = Stone(rock, rubble.load(1, rock, 0)[0], 10)
  stages = stone.journey()
  for flow in flows {
    stone.drift(flow, 7)
    expect stone == stages[stone.place - 10]
  }
}

test "a stone's history runs from where it was tipped to where it is" {
  var pebble = Stone(:slate, circle(40), 10)
  expect pebble.history(4) == [pebble]
  pebble.drift(100, 9)
  expect pebble.history(4).map(stage => stage.place) == [10, 13, 16, 19]
}
