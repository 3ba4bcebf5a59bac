// Random solids, and a slow, plain way to measure between them that shares nothing with GJK.
import random { Rng }
import vectors { vec3 }
import ./solids { Pose, Shape, Solid, Vector }

// Half of these are round numbers, so that faces are often parallel and edges often meet exactly.
fn random_number(edit rng: Rng, limit: F64) -> F64 {
  limit * if rng.chance(0.5) { F64(rng.below(5) - 2) / 2.0 } else { rng.float() * 2.0 - 1.0 }
}

pub fn random_pose(edit rng: Rng, reach: F64) -> Pose {
  var position = [0.0; 3], angles = [0.0; 3]
  for edit part in position { part = random_number(edit rng, reach) }
  if rng.chance(0.8) {
    for edit angle in angles { angle = random_number(edit rng, 180.0) }
  }

  solids.pose(position, angles)
}

// Sizes vary a hundredfold, which gives needles and plates too.
fn random_size(edit rng: Rng, limit: F64) -> F64 {
  limit * F64(10).pow(-random_number(edit rng, 2.0).abs())
}

pub fn random_solid(edit rng: Rng, size: F64, reach: F64) -> Solid {
  (a, b, c) =
    (random_size(edit rng, size), random_size(edit rng, size), random_size(edit rng, size))
  shape: Shape = match rng.below(3) {
    0 => :box(vec3(a, b, c))
    1 => :cylinder(a / 2.0, b)
    else => :sphere(a / 2.0)
  }

  Solid { shape, pose: random_pose(edit rng, reach) }
}

fn shortened(v: Vector, limit: F64) -> Vector {
  if v.length() > limit { v * (limit / v.length()) } else { v }
}

pub fn closest_point(solid: Solid, point: Vector) -> Vector {
  local = solid.pose.inverse().transform_point(point)
  closest = match solid.shape {
    :box(size) => local.max(size * -0.5).min(size * 0.5)
    :cylinder(radius, length) => shortened(vec3(local.x, local.y, 0.0), radius)
      + shortened(vec3(0.0, 0.0, local.z), length / 2.0)
    :sphere(radius) => shortened(local, radius)
  }

  solid.pose.transform_point(closest)
}

// Hops between the two solids' closest points. The answer is the distance between a point of each,
// so it's never too small, and it shrinks toward the true distance.
pub fn distance(a: Solid, b: Solid, hops: Int) -> F64 {
  var on_a = a.pose.at, on_b = b.pose.at
  for _ in 0..hops {
    on_b = closest_point(b, on_a)
    previous = replace(edit on_a, closest_point(a, on_b))
    if (on_a - previous).length() < 1e-9 { break }
  }

  (on_a - on_b).length()
}
