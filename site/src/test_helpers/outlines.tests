// Outlines whose measurements are known from geometry. Sizes are in millimeters.
import math { tau }
import ../rules/outline { Outline, Radius, spokes }

pub fn circle(width: Int) -> Outline { oval(width, width) }

pub fn oval(length: Int, width: Int) -> Outline {
  trace_round(angle => 0.5 / (angle.cos() / F64(length)).hypot(angle.sin() / F64(width)))
}

pub fn square(side: Int) -> Outline {
  trace_round(angle => 0.5 * F64(side) / max(angle.cos().abs(), angle.sin().abs()))
}

fn trace_round(radius_at: fn(F64) -> F64) -> Outline {
  var radii = List<Radius>()
  for spoke in 0..spokes {
    millimeters = radius_at(tau * F64(spoke) / F64(spokes))
    radii.push((millimeters * 1000.0).round().to_int_clamped(0, 200_000))
  }

  Outline { radii }
}
