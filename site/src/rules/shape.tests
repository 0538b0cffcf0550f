import ../test_helpers/outlines { circle, oval, square }
import ./outline { Radius }

expect measure(circle(40)) == Shape { length: 40, stretch: 100, smoothness: 100 }

// A square is longest from corner to corner.
expect measure(square(100)) == Shape { length: 141, stretch: 141, smoothness: 0 }

test "an oval is long, and still smooth" {
  shape = measure(oval(60, 40))
  expect shape.length == 60 and shape.stretch == 150 and shape.smoothness > 80
}

test "knocks make a square steadily smoother" {
  var outline = square(100)
  for _ in 0..60 {
    before = measure(outline).smoothness
    outline = outline.knocked(200)
    expect measure(outline).smoothness >= before
  }

  expect measure(outline).smoothness > 90
}

test "a stone measures the same however it lies, or whichever way up" (
  radii: [Radius; 32],
  turn: u8,
) {
  turned = List.filled_by(spokes, spoke => radii[(spoke + turn) % spokes])
  found = measure(Outline { radii })
  expect measure(Outline { radii: turned }) == found
  expect measure(Outline { radii: turned.reversed() }) == found
}

test "a chip costs smoothness wherever it is, and a deeper one costs more" {
  spoke = each(0..32)
  var chipped = circle(100)
  chipped.radii[spoke] = 49_000
  shallow = measure(chipped).smoothness
  chipped.radii[spoke] = 46_000
  expect measure(chipped).smoothness < shallow < 100
}
