test "the map finds the place that was drawn at a point" (place: Place) {
  expect nearest_place(in_lane(F64(place), each(-0.8, 0.0, 0.8))) == place
}

test "the river stays on the map" {
  for point in banks(0, mouth, 1.0, 10.0) {
    expect 0.0 < point.x < map_width and 0.0 < point.y < map_height
  }
}

expect half_width(52.0) > 1.5 * half_width(20.0)
