import ../test_helpers/outlines { circle, square }

// A ball that's 100 mm across holds 524 cubic centimeters, and a pebble is three quarters as thick.
expect circle(100).volume() == 400_000
expect circle(50).volume() == 50_000

test "a knock takes more from a corner than from a face" {
  before = square(100)
  after = before.knocked(200)
  from_face = before.radii[0] - after.radii[0]
  from_corner = before.radii[4] - after.radii[4]
  expect from_face > 0 and from_corner > 4 * from_face
}

test "enough knocks leave next to nothing" {
  var outline = square(100)
  for _ in 0..400 { outline = outline.knocked(400) }
  expect outline.volume() == 0
}
