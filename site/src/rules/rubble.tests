import ./shape { measure }

expect load(7, :slate, 0) == load(7, :slate, 0)
expect load(7, :slate, 0) != load(7, :slate, 1)
expect load(7, :slate, 0) != load(8, :slate, 0)

test "rubble is sharp" (seed: u16, rock: Rock) {
  for outline in load(seed, rock, 0) { expect measure(outline).smoothness < 40 }
}
