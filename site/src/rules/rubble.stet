// Rough stone, as it comes from a quarry.
import math { tau }
import random { Rng }
import ./outline { Outline, Radius, spokes }
import ./rock { Rock }

pub const stones_in_a_load = 16

// A flat side where the rock split: the way that it faces, and how far it is from the middle.
data Face { x: F64, y: F64, distance: F64 }

// A quarry's load of that number, which is always the same for the same seed.
pub fn load(seed: Int, rock: Rock, number: Int) -> List<Outline> {
  claim result.size == stones_in_a_load

  var rng = random.stream(seed, 1_000_000 * (Int(rock) + 1) + number)
  List.filled_by(stones_in_a_load, _ => break_off(rock, edit rng))
}

fn break_off(rock: Rock, edit rng: Rng) -> Outline {
  stretch = F64(rock.rough_stretch) / 100.0 * (0.85 + 0.3 * rng.float())
  length = F64(rock.rough_length) * 1000.0 * (0.75 + 0.5 * rng.float())
  faces = split_faces(stretch, edit rng)
  reaches = List.filled_by(spokes, spoke => reach(faces, tau * F64(spoke) / F64(spokes)))
  scale = length / (reaches[0] + reaches[spokes / 2])
  Outline { radii: reaches.map(distance => to_radius(distance * scale)) }
}

fn to_radius(distance: F64) -> Radius { distance.to_int_clamped(0, 200_000) }

// From five to seven faces, which close round the middle and are pulled out sideways.
fn split_faces(stretch: F64, edit rng: Rng) -> List<Face> {
  count = 5 + rng.below(3)
  first = tau * rng.float()
  List.filled_by(count, index => {
    angle = first + tau * (F64(index) + 0.55 * rng.float()) / F64(count)
    Face { x: angle.cos() / stretch, y: angle.sin(), distance: 0.8 + 0.3 * rng.float() }
  })
}

// How far it is from the middle to the nearest face, in one direction.
fn reach(faces: [Face], angle: F64) -> F64 {
  (x, y) = (angle.cos(), angle.sin())
  var nearest = F64.infinity()
  for face in faces {
    toward = face.x * x + face.y * y
    if toward > 0.0 { nearest = min(nearest, face.distance / toward) }
  }

  nearest
}
