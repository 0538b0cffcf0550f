import ../test_helpers/stories { replayed, story }

fn with_a_station(seed: Int) -> Game { replayed(story([:build(36)], seed: seed)) }

// Every seed has the same first two years, and after that its own weather and luck.
test "a load's estimate starts from the same facts, whatever can't be seen" (seed: u16) {
  seen = Tipping(with_a_station(1), :sandstone, 12)
  other = Tipping(with_a_station(seed), :sandstone, 12)
  expect Tipping { ..other, load: seen.load } == seen
}

test "several loads are each assumed to be like the next, whatever lies behind it" (seed: u16) {
  seen = Tipping(with_a_station(1), :sandstone, 12, 3)
  other = Tipping(with_a_station(seed), :sandstone, 12, 3)
  expect other.load == Game(seed).quarry(:sandstone).next_stones(seed, 12)
  expect Tipping { ..other, load: seen.load } == seen
}
