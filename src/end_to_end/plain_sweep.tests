// A slow, plain model of a cell and of a move, written from README.md. It has no quaternions, and
// shares no geometry with the program. Its distances are exact, but one of the two solids has to be
// a sphere.
import math { tau }
import vectors { vec3 }

pub type Vector = vectors.Vec3<F64>

pub const axes: [Vector; 3] = [vec3(1.0, 0.0, 0.0), vec3(0.0, 1.0, 0.0), vec3(0.0, 0.0, 1.0)]

// Rodrigues' formula.
fn spun(point: Vector, axis: Vector, angle: F64) -> Vector {
  along = axis * axis.dot(point)
  along + (point - along) * angle.cos() + axis.cross(point) * angle.sin()
}

// A position and the directions of its own three axes. It has an `rpy` unless it was worked out.
pub data Place { at: Vector, rpy: Vector? = none, own_axes: List<Vector> }

pub fn Place.new(at: Vector, rpy: Vector) -> Place {
  own_axes = axes.map(axis => {
    rolled = spun(axis, axes[0], rpy.x.to_radians())
    spun(spun(rolled, axes[1], rpy.y.to_radians()), axes[2], rpy.z.to_radians())
  })

  Place { at, rpy, own_axes }
}

fn Place.turned(self, v: Vector) -> Vector {
  @own_axes[0] * v.x + @own_axes[1] * v.y + @own_axes[2] * v.z
}

fn Place.unturned(self, v: Vector) -> Vector {
  vec3(@own_axes[0].dot(v), @own_axes[1].dot(v), @own_axes[2].dot(v))
}

pub fn Place.outward(self, point: Vector) -> Vector { @turned(point) + @at }
fn Place.inward(self, point: Vector) -> Vector { @unturned(point - @at) }

pub fn Place.placing(self, inner: Place) -> Place {
  Place { at: @outward(inner.at), own_axes: inner.own_axes.map(axis => @turned(axis)) }
}

// Returns the outer frame, as it's seen from this place.
pub fn Place.reversed(self) -> Place {
  Place { at: @inward(Vector.zero()), own_axes: axes.map(axis => @unturned(axis)) }
}

pub fn Place.without_turn(self) -> Place { Place(@at, Vector.zero()) }

pub type Form = box | cylinder | sphere

// A round body's radius is `half.x`, and a cylinder's length is twice `half.z`.
pub data Body { form: Form, half: Vector, place: Place }

fn Body.distance_to(self, point: Vector) -> F64 {
  local = @place.inward(point)
  beyond = match @form {
    :box => local.abs() - @half
    :cylinder => vec3(local.x.hypot(local.y) - @half.x, 0.0, local.z.abs() - @half.z)
    :sphere => vec3(local.length() - @half.x, 0.0, 0.0)
  }

  beyond.max(Vector.zero()).length()
}

pub data Tool { mount: Place, tip: Place, parts: List<Body> }
pub data Cell { margin: F64, volumes: Map<Text, Body>, tools: Map<Text, Tool> }

// `guide` is what travels straight from `from` to `to`, and is placed from the flange. `angles` has
// one for each way around that the controller might take.
pub type Move { from: Place, to: Place, guide: Place, axis: Vector, angles: List<F64> }

pub fn Move.new(from: Place, to: Place) -> Move {
  Move.guided(from, to, Place(Vector.zero(), Vector.zero()))
}

pub fn Move.guided(from: Place, to: Place, guide: Place) -> Move {
  var sine = Vector.zero(), cosine = -0.5, unmoved = Vector.zero()
  for axis in axes {
    image = to.turned(from.unturned(axis))
    sine += axis.cross(image) * 0.5
    cosine += axis.dot(image) * 0.5
    if (axis + image).length() > unmoved.length() { unmoved = axis + image }
  }

  angle = sine.length().atan2(cosine)
  axis = (if sine.length() > 1e-7 { sine } else { unmoved }).normalize_or_zero()
  is_half_turn = angle.to_degrees() > (179.9899 + 179.99) / 2.0  // Between those, either will do.
  Move { from, to, guide, axis, angles: if is_half_turn { [angle, angle - tau] } else { [angle] } }
}

pub fn Move.is_half_turn(self) -> Bool { @angles.size == 2 }

pub fn Move.clearance_at(self, fraction: F64, tool: Tool, volume: Body) -> F64 {
  on_line = @from.at.mix(@to.at, fraction)
  mount = @guide.reversed().placing(tool.mount)
  var least = F64.infinity()
  for angle in @angles {
    for part in tool.parts {
      gap = if part.form is :sphere {
        center = spun(@from.turned(mount.outward(part.place.at)), @axis, angle * fraction)
        volume.distance_to(on_line + center) - part.half.x
      } else {
        center = @from.unturned(spun(volume.place.at - on_line, @axis, -angle * fraction))
        part.distance_to(mount.inward(center)) - volume.half.x
      }

      least = min(least, max(gap, 0.0))
    }
  }

  least
}

// No point of the tool goes farther than this on the whole move.
pub fn Move.max_travel(self, tool: Tool) -> F64 {
  mount = @guide.reversed().placing(tool.mount)
  reaches = tool.parts.map(part => mount.outward(part.place.at).length() + part.half.length())
  (@to.at - @from.at).length() + @angles[0] * 1.001 * (reaches.max() else 0.0)
}
