// A stone's outline, which is all that its weight, its price and its picture come from.

pub const spokes = 32

// A distance from a stone's middle to its edge, in thousandths of a millimeter.
pub type Radius = Int where 0 <= it <= 200_000

// How hard a knock is, as the thousandths of each corner that it takes off.
pub type Force = Int where 0 <= it <= 400

// The radii go once round the stone, at equal angles.
pub data Outline { radii: List<Radius> } where radii.size == spokes

// The cosine of the angle between two spokes, in ten-thousandths.
const spoke_cosine = 9808

// Grit scours every face by a share of its radius and by a fixed depth. The fixed depth is what
// finishes off a small stone.
const scoured_share = 18
const scoured_depth = 150

// How far a spoke's end sticks out past the straight line between its neighbors' ends. That's a
// lot at a corner, and nothing on a flat face or in a hollow.
pub fn Outline.bulge(self, spoke: Int) -> Radius {
  require 0 <= spoke < spokes

  before = @radii[(spoke + spokes - 1) % spokes]
  after = @radii[(spoke + 1) % spokes]
  if before + after == 0 { return @radii[spoke] }
  line = 2 * before * after / (before + after) * spoke_cosine / 10_000
  max(@radii[spoke] - line, 0)
}

// The outline after one knock. Corners lose the most, which is why a stone becomes round.
pub fn Outline.knocked(self, force: Force) -> Outline {
  claim result.fits_inside(self)

  Outline { radii: List.filled_by(spokes, spoke => @radius_after_knock(spoke, force)) }
}

fn Outline.radius_after_knock(self, spoke: Int, force: Force) -> Radius {
  require 0 <= spoke < spokes
  claim result <= @radii[spoke]

  radius = @radii[spoke]
  exposed = @bulge(spoke) + radius / scoured_share + scoured_depth
  max(radius - exposed * force / 1000, 0)
}

pub spec fn Outline.fits_inside(self, other: Outline) -> Bool {
  every spoke in 0..spokes { @radii[spoke] <= other.radii[spoke] }
}

// The volume in cubic millimeters. Each spoke stands for a wedge of a slightly flattened ball.
pub fn Outline.volume(self) -> Int {
  claim result >= 0

  @radii.sum(wedge) / wedges_to_a_cubic_millimeter
}

const wedges_to_a_cubic_millimeter = 10_000_000

fn wedge(radius: Radius) -> Int {
  hundredths = radius / 10
  hundredths * hundredths * hundredths
}

pub proof fn inner_is_smaller(inner: Outline, outer: Outline) {
  require inner.fits_inside(outer)
  claim inner.volume() <= outer.volume()

  inner_wedges_are_smaller(inner, outer, spokes)
}

proof fn inner_wedges_are_smaller(inner: Outline, outer: Outline, count: Int) {
  require inner.fits_inside(outer) and 0 <= count <= spokes
  claim inner.radii[..count].sum(wedge) <= outer.radii[..count].sum(wedge)

  if count > 0 {
    inner_wedges_are_smaller(inner, outer, count - 1)
    prove wedge(inner.radii[count - 1]) <= wedge(outer.radii[count - 1])
  }
}
