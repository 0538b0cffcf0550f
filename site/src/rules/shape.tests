import ./samples { circle, oval, square }

expect measure(circle(40)) == Shape { length: 40, stretch: 100, smoothness: 100 }

// A square is longest from corner to corner.
expect measure(square(100)) == Shape { length: 141, stretch: 141, smoothness: 0 }

test "an oval is long, and still smooth" {
  shape = measure(oval(60, 40))
  expect shape.length == 60 and shape.stretch == 150 and shape.smoothness > 80
}

test "knocks make a square steadily smoother" {
  var outline = square(100)
  for _ in 0..60 {
    before = measure(outline).smoothness
    outline = outline.knocked(200)
    expect measure(outline).smoothness >= before
  }

  expect measure(outline).smoothness > 90
}
