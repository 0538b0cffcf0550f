// A stone, drawn from the same outline that gives its weight and its price.
import browser
import math { tau }
import ../rules/outline { Outline, spokes }
import ../rules/rock { Rock }
import ../rules/shape { measure }
import ./brush { Pen, Point, disc, line, scatter, stroke }

pub table color(rock: Rock) -> Str {
  :sandstone => "#e2a855"
  :slate     => "#4f5b74"
  :granite   => "#d3a9a0"
  :marble    => "#f3f0ea"
  :jasper    => "#b5352a"
}

const directions = List.filled_by(spokes, spoke => direction(tau * F64(spoke) / F64(spokes)))

fn direction(angle: F64) -> Point { Point(angle.cos(), angle.sin()) }

// The distance to the outline's farthest point, in millimeters.
pub fn reach(outline: Outline) -> F64 { F64(outline.radii.max() else 0) / 1000.0 }

// Makes the outline the pen's path. The scale is the size of a millimeter.
pub fn trace_outline(pen: Pen, outline: Outline, middle: Point, scale: F64, turn: F64 = 0.0) {
  (cosine, sine) = (turn.cos() * scale / 1000.0, turn.sin() * scale / 1000.0)
  pen.begin_path()
  for spoke, radius in outline.radii {
    (x, y) = (directions[spoke].x * F64(radius), directions[spoke].y * F64(radius))
    pen.line_to(middle.x + x * cosine - y * sine, middle.y + x * sine + y * cosine)
  }

  pen.close_path()
}

// A quick picture, for the hundreds that are on the map.
pub fn paint_plain(pen: Pen, rock: Rock, outline: Outline, middle: Point, scale: F64, turn: F64) {
  trace_outline(pen, outline, middle, scale, turn: turn)
  pen.fill_style = color(rock)
  pen.fill()
  stroke(pen, "#1c2f33b0", 0.5)
}

// Makes a plain stone look wet, with smaller copies of its outline toward the light.
pub fn add_shine(pen: Pen, outline: Outline, middle: Point, scale: F64, turn: F64) {
  pen.fill_style = "#ffffff2a"
  for share in [0.72, 0.4] {
    shift = (share - 1.0) * 0.3 * reach(outline) * scale
    trace_outline(pen, outline, middle.moved(shift, shift), scale * share, turn: turn)
    pen.fill()
  }
}

// A close look. The grain is fixed by `pattern`, so it stays put as the stone wears down through
// it.
pub fn paint(pen: Pen, rock: Rock, outline: Outline, middle: Point, scale: F64, pattern: Int) {
  size = reach(outline)
  trace_outline(pen, outline, middle.moved(size * scale * 0.06, size * scale * 0.1), scale)
  pen.fill_style = "#1c1a1038"
  pen.fill()

  pen.save()
  trace_outline(pen, outline, middle, scale)
  stroke(pen, "#33291f99", 1.2)
  pen.fill_style = color(rock)
  pen.fill()
  pen.clip()
  pen.translate(middle.x, middle.y)
  pen.scale(scale, scale)
  paint_grain(pen, rock, pattern)
  paint_light(pen, size, F64(measure(outline).smoothness) / 100.0)
  paint_facets(pen, outline, 1.0 - F64(measure(outline).smoothness) / 70.0)
  pen.restore()
}

fn paint_grain(pen: Pen, rock: Rock, pattern: Int) {
  pen.save()
  pen.rotate(scatter(pattern, 9) - 0.5)
  match rock {
    :sandstone => paint_bands(pen, pattern, ["#b9783555", "#f6d59a77"], 7.0, 2.0, 4.0)
    :slate => paint_bands(pen, pattern, ["#39435a", "#39435a", "#c8d0de88"], 4.5, 0.4, 1.1)
    :marble => paint_bands(pen, pattern, ["#7d889655", "#b9a88c55"], 8.0, 9.0, 1.3)
    :jasper => paint_bands(pen, pattern, ["#6e1a1a99", "#e8904caa", "#d9573b"], 2.6, 3.0, 2.0)
    :granite => paint_specks(pen, pattern)
  }

  pen.restore()
}

fn paint_bands(pen: Pen, pattern: Int, colors: [Str], gap: F64, wave: F64, width: F64) {
  for band in 0..21 {
    phase = scatter(pattern, band)
    points = List.filled_by(31, step => {
      along = F64(step - 15)
      Point(along * gap, F64(band - 10) * gap + wave * (along * 0.5 + phase * 4.0).sin())
    })

    line(pen, points, colors[band % colors.size], width * (0.3 + phase))
  }
}

fn paint_specks(pen: Pen, pattern: Int) {
  for speck in 0..420 {
    middle = Point(scatter(speck, pattern) - 0.5, scatter(speck + 500, pattern) - 0.5)
    shade = if speck % 2 == 0 { "#3d343499" } else { "#fff4eeaa" }
    disc(pen, Point(middle.x * 240.0, middle.y * 200.0), 1.2 + 2.4 * scatter(speck, 1), shade)
  }
}

// The smoother a stone is, the more it shines.
fn paint_light(pen: Pen, size: F64, polish: F64) {
  light =
    pen.create_radial_gradient(-0.3 * size, -0.35 * size, 0, -0.1 * size, -0.1 * size, 1.15 * size)
  light.add_color_stop(0, "rgb(255 255 255 / {0.08 + 0.55 * polish * polish})")
  light.add_color_stop(0.4, "#ffffff08")
  light.add_color_stop(0.6, "#20140a08")
  light.add_color_stop(1, "rgb(32 20 10 / {0.15 + 0.35 * polish})")
  pen.fill_style = light
  pen.fill_rect(-size, -size, 2.0 * size, 2.0 * size)
}

// A rough stone has a bevel round a flat top, each part of which is lit by the way that it faces.
fn paint_facets(pen: Pen, outline: Outline, sharpness: F64) {
  if sharpness <= 0.0 { return }
  top = Point(0.0, 0.0)
  edge = List.filled_by(
    spokes,
    spoke => top.toward(directions[spoke], F64(outline.radii[spoke]) / 1000.0),
  )
  for spoke, from in edge {
    to = edge[(spoke + 1) % spokes]
    lit = (to.x - from.x - (to.y - from.y)) / max(from.distance_to(to), 0.001)
    tone = if lit > 0.0 { "255 250 235" } else { "30 20 10" }
    corners = [from, to, top.toward(to, 0.62), top.toward(from, 0.62)]
    brush.polygon(pen, corners, "rgb({tone} / {lit.abs() * 0.24 * sharpness})")
  }
}
