expect reach_at(0) == :gorge and reach_at(37) == :gorge
expect reach_at(38) == :pool and reach_at(mouth) == :flats

expect pull(0) == 210 and pull(15) == 190 and pull(30) == 170 and pull(mouth) == 30

expect strength(174, 100) == 1_000_000
expect strength(174, 200) == 8_000_000
expect strength(0, 0) == 0

test "more water never moves less" (place: Place, one: Flow, other: Flow) {
  expect strength(place, min(one, other)) <= strength(place, max(one, other))
}
