// The things that stand on the land.
import browser
import ./brush { Pen, Point, disc, figure, line }

pub fn mountain(pen: Pen, foot: Point, size: F64) {
  figure(
    pen,
    foot,
    [(-1.0, 0.0), (-0.45, -0.6), (0.0, -1.1), (0.5, -0.5), (1.0, 0.0), (0.1, 0.12)],
    "#b9b5a0",
    size: size,
  )
  figure(
    pen,
    foot,
    [(0.0, -1.1), (0.5, -0.5), (1.0, 0.0), (0.1, 0.12), (0.2, -0.3), (-0.05, -0.6)],
    "#8b9188",
    size: size,
  )
  figure(
    pen,
    foot,
    [(0.0, -1.1), (0.28, -0.76), (0.1, -0.8), (-0.04, -0.64), (-0.15, -0.8), (-0.33, -0.73)],
    "#f7f5ec",
    size: size,
  )
}

pub fn pine(pen: Pen, foot: Point, size: F64) {
  disc(pen, foot.moved(size * 0.3, 0.0), size * 0.55, "#3c5a3226")
  figure(pen, foot, [(-0.7, 0.0), (0.0, -2.3), (0.7, 0.0)], "#567c58", size: size)
  figure(pen, foot, [(0.05, 0.0), (0.0, -2.3), (0.7, 0.0)], "#3f6449", size: size)
}

pub fn oak(pen: Pen, foot: Point, size: F64) {
  disc(pen, foot.moved(size * 0.4, -size * 0.2), size * 0.8, "#3c5a3226")
  line(pen, [foot, foot.moved(0.0, -size)], "#6a5238", size * 0.25)
  disc(pen, foot.moved(0.0, -size * 1.3), size, "#668c4c")
  disc(pen, foot.moved(-size * 0.22, -size * 1.52), size * 0.68, "#84a75a")
}

pub fn reeds(pen: Pen, foot: Point, size: F64) {
  for lean in [-0.5, 0.0, 0.5] {
    line(pen, [foot.moved(lean * 2.0, 0.0), foot.moved(lean * size, -size)], "#8a9a5b", 0.8)
  }
}

pub fn house(pen: Pen, foot: Point, size: F64, roof: Str) {
  figure(pen, foot, [(-1.0, 0.0), (1.6, 0.25), (1.5, -0.6), (-1.0, -0.6)], "#3c4a3230", size: size)
  figure(pen, foot, [(-1.0, 0.0), (1.0, 0.0), (1.0, -1.0), (-1.0, -1.0)], "#f7efdc", size: size)
  figure(pen, foot, [(-1.25, -0.9), (1.25, -0.9), (0.8, -1.75), (-0.8, -1.75)], roof, size: size)
  figure(pen, foot, [(-0.2, 0.0), (0.2, 0.0), (0.2, -0.62), (-0.2, -0.62)], "#5b4632", size: size)
}

pub fn field(pen: Pen, corner: Point, color: Str) {
  figure(pen, corner, [(0.0, 0.0), (38.0, -3.0), (44.0, 17.0), (6.0, 20.0)], color)
  for furrow in 1..5 {
    start = corner.moved(F64(furrow) * 1.2 + 2.0, F64(furrow) * 4.0)
    line(pen, [start, start.moved(34.0, -2.7)], "#6b5a2a24", 0.8)
  }
}

pub fn boat(pen: Pen, keel: Point) {
  figure(pen, keel, [(-10.0, -4.0), (11.0, -4.0), (7.0, 1.0), (-7.0, 1.0)], "#5b4632")
  figure(pen, keel, [(0.0, -24.0), (10.0, -6.0), (0.0, -6.0)], "#f7efdc")
  figure(pen, keel, [(-1.5, -19.0), (-1.5, -6.0), (-9.0, -6.0)], "#d9805a")
}
