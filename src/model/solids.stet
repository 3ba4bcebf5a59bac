// The shapes that keep-out volumes and tools are made of. Lengths are in millimeters.
pub module

import vectors { vec3 }
import extra/space

pub type Vector = vectors.Vec3<F64>
pub type Pose = space.Pose<F64>

// Each shape is centered on its own origin, and a cylinder lies along its own z axis.
pub type Shape = box(size: Vector) | cylinder(radius: F64, length: F64) | sphere(radius: F64)

pub data Solid { shape: Shape, pose: Pose }

// `angles` are roll, pitch and yaw in degrees, about the fixed x, y and z axes in that order.
pub fn pose(position: [F64; 3], angles: [F64; 3] = [0.0; 3]) -> Pose {
  [roll, pitch, yaw] = angles
  turn = space.Quat.from_euler(:zyx, radians(yaw), radians(pitch), radians(roll))
  Pose { turn, at: vector(position) }
}

// Whole turns come off first, which is exact. Otherwise the rounding would grow with the angle.
fn radians(degrees: F64) -> F64 { (degrees % 360.0).to_radians() }

pub fn vector(parts: [F64; 3]) -> Vector { vec3(parts[0], parts[1], parts[2]) }

// Returns this solid as it's seen from outside, if its pose was given relative to `frame`.
pub fn Solid.placed(self, frame: Pose) -> Solid {
  Solid { shape: @shape, pose: frame.times(@pose) }
}

// A shape is a core with a layer of this thickness around it. A sphere's core is just its center,
// which makes distances to it exact and quick to find.
pub fn Shape.padding(self) -> F64 {
  match self {
    :box(_) | :cylinder(_, _) => 0.0
    :sphere(radius) => radius
  }
}

// The distance from the shape's center to the farthest point of its core.
pub fn Shape.core_radius(self) -> F64 {
  match self {
    :box(size) => size.length() / 2.0
    :cylinder(radius, length) => radius.hypot(length / 2.0)
    :sphere(_) => 0.0
  }
}

// Returns a point of the core that lies farthest in `direction` (its support point).
pub fn Solid.farthest_point(self, direction: Vector) -> Vector {
  local = @pose.turn.inverse().rotate(direction)
  point = match @shape {
    :box(size) =>
      vec3(size.x.copysign(local.x), size.y.copysign(local.y), size.z.copysign(local.z)) * 0.5
    :cylinder(radius, length) =>
      Vector.of(local.xy().normalize_or_zero() * radius, length.copysign(local.z) * 0.5)
    :sphere(_) => Vector.zero()
  }

  @pose.transform_point(point)
}
