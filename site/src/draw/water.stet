// The river and the sea. The river rises, browns and quickens with its flow.
import browser
import math { pi }
import ../rules/river { mouth }
import ./brush { Pen, Point, disc, line, mix, polygon, scatter }
import ./course { map_height, map_width, past_the_shore }
import ./scenery

// The flow that's shown, which eases toward the real one, and how far the ripples have run.
pub data Water { flow: F64 = 100.0, run: F64 = 0.0 }

pub fn Water.advance(edit self, flow: F64, seconds: F64) {
  @flow = mix(@flow, flow, min(seconds * 4.0, 1.0))
  @run += seconds * @flow / 100.0
}

// How much of the bed's width is under water.
pub fn Water.spread(self) -> F64 { 0.68 + @flow / 330.0 }

pub fn Water.paint(self, pen: Pen) {
  mud = ((@flow - 140.0) / 140.0).clamp(0.0, 0.7)
  shallows = "rgb({mix(126.0, 196.0, mud)} {mix(190.0, 166.0, mud)} {mix(190.0, 116.0, mud)})"
  deeps = "rgb({mix(29.0, 84.0, mud)} {mix(112.0, 66.0, mud)} {mix(132.0, 44.0, mud)} / 0.15)"
  polygon(pen, sea(-9.0), "#e6d8ae")
  disc(pen, course.middle(0.0), course.half_width(0.0) * @spread(), shallows)
  polygon(pen, course.banks(0, past_the_shore, @spread(), 0.0), shallows)
  for depth in [0.78, 0.48] {
    polygon(pen, course.banks(0, past_the_shore, @spread() * depth, 0.0), deeps)
  }

  @paint_ripples(pen)
  @paint_sea(pen)
}

// Each ripple appears, slides downstream at the speed of the water there, and fades.
fn Water.paint_ripples(self, pen: Pen) {
  for ripple in 0..mouth {
    age = (@run * 0.45 + scatter(ripple, 1)).floor_mod(1.0)
    pull = F64(river.pull(ripple)) / 100.0
    (position, lane) =
      (F64(ripple) + age * pull * 3.0, (scatter(ripple, 2) - 0.5) * 1.6 * @spread())
    pen.global_alpha = (age * pi).sin() * min(0.25 + 0.3 * pull, 0.85)
    line(pen, [0.0, 0.5, 1.0].map(step => course.in_lane(position + step, lane)), "white", 1.1)
  }

  pen.global_alpha = 1
}

fn Water.paint_sea(self, pen: Pen) {
  swell = 2.0 * (@run * 0.9).sin()
  polygon(pen, sea(0.0), "#7ebebe")
  for depth in [9.0, 26.0, 55.0, 95.0] { polygon(pen, sea(depth + swell), "#1d708430") }
  scenery.boat(pen, Point(940.0, 448.0 + swell / 2.0))
}

// Rain falls in the wettest months.
pub fn Water.paint_rain(self, pen: Pen) {
  heaviness = ((@flow - 145.0) / 100.0).clamp(0.0, 1.0)
  if heaviness == 0.0 { return }
  pen.fill_style = "rgb(30 45 70 / {0.16 * heaviness})"
  pen.fill_rect(0, 0, map_width, map_height)
  for drop in 0..(160.0 * heaviness).to_int_clamped() {
    fall = (@run * 0.45 + scatter(drop, 5)).floor_mod(1.0) * map_height
    top = Point(scatter(drop, 6) * map_width * 1.15 - fall / 4.0, fall)
    line(pen, [top, top.moved(-3.5, 14.0)], "#ffffff70", 0.7)
  }
}

// The sea's outline, from this far off the shore.
fn sea(offshore: F64) -> List<Point> {
  shore = List.filled_by(41, step => {
    along = F64(step) / 40.0
    x = 1030.0 - 360.0 * along + 190.0 * along * along + 6.0 * (along * 17.0).sin()
    Point(x + offshore, mix(270.0, map_height + 5.0, along) + offshore * 0.4)
  })

  shore + [Point(map_width + 120.0, map_height + 50.0)]
}
