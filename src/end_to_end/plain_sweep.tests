// A slow, plain model of a cell and of a move, written from README.md. It has no quaternions, and
// shares no geometry with the program. Its distances are exact, but one of the two solids has to be
// a sphere.
import math { tau }
import random { Rng }
import vectors { vec3 }

type Vector = vectors.Vec3<F64>

const axes: [Vector; 3] = [vec3(1.0, 0.0, 0.0), vec3(0.0, 1.0, 0.0), vec3(0.0, 0.0, 1.0)]

// Rodrigues' formula.
fn spun(point: Vector, axis: Vector, angle: F64) -> Vector {
  along = axis * axis.dot(point)
  along + (point - along) * angle.cos() + axis.cross(point) * angle.sin()
}

// A position and the directions of its own three axes. It has an `rpy` unless it was worked out.
pub type Place { at: Vector, rpy: Vector? = none, own_axes: List<Vector> }

fn Place.new(at: Vector, rpy: Vector) -> Place {
  own_axes = axes.map(axis => {
    rolled = spun(axis, axes[0], rpy.x.to_radians())
    spun(spun(rolled, axes[1], rpy.y.to_radians()), axes[2], rpy.z.to_radians())
  })

  Place { at, rpy, own_axes }
}

fn Place.turned(self, v: Vector) -> Vector {
  @own_axes[0] * v.x + @own_axes[1] * v.y + @own_axes[2] * v.z
}

fn Place.unturned(self, v: Vector) -> Vector {
  vec3(@own_axes[0].dot(v), @own_axes[1].dot(v), @own_axes[2].dot(v))
}

fn Place.outward(self, point: Vector) -> Vector { @turned(point) + @at }
fn Place.inward(self, point: Vector) -> Vector { @unturned(point - @at) }

pub fn Place.placing(self, inner: Place) -> Place {
  Place { at: @outward(inner.at), own_axes: inner.own_axes.map(axis => @turned(axis)) }
}

// Returns the outer frame, as it's seen from this place.
pub fn Place.reversed(self) -> Place {
  Place { at: @inward(Vector.zero()), own_axes: axes.map(axis => @unturned(axis)) }
}

pub fn Place.without_turn(self) -> Place { Place(@at, Vector.zero()) }

type Form = box | cylinder | sphere

// A round body's radius is `half.x`, and a cylinder's length is twice `half.z`.
pub type Body { form: Form, half: Vector, place: Place }

fn Body.distance_to(self, point: Vector) -> F64 {
  local = @place.inward(point)
  beyond = match @form {
    :box => local.abs() - @half
    :cylinder => vec3(local.x.hypot(local.y) - @half.x, 0.0, local.z.abs() - @half.z)
    :sphere => vec3(local.length() - @half.x, 0.0, 0.0)
  }

  beyond.max(Vector.zero()).length()
}

pub data Tool { mount: Place, tip: Place, parts: List<Body> }

// `guide` is what travels straight from `from` to `to`, and is placed from the flange. `angles` has
// one for each way around that the controller might take.
pub type Move { from: Place, to: Place, guide: Place, axis: Vector, angles: List<F64> }

pub fn Move.new(from: Place, to: Place) -> Move {
  Move.guided(from, to, Place(Vector.zero(), Vector.zero()))
}

pub fn Move.guided(from: Place, to: Place, guide: Place) -> Move {
  var sine = Vector.zero(), cosine = -0.5, unmoved = Vector.zero()
  for axis in axes {
    image = to.turned(from.unturned(axis))
    sine += axis.cross(image) * 0.5
    cosine += axis.dot(image) * 0.5
    if (axis + image).length() > unmoved.length() { unmoved = axis + image }
  }

  angle = sine.length().atan2(cosine)
  axis = (if sine.length() > 1e-7 { sine } else { unmoved }).normalize_or_zero()
  is_half_turn = angle.to_degrees() > (179.9899 + 179.99) / 2.0  // Between those, either will do.
  Move { from, to, guide, axis, angles: if is_half_turn { [angle, angle - tau] } else { [angle] } }
}

pub fn Move.is_half_turn(self) -> Bool { @angles.size == 2 }

pub fn Move.clearance_at(self, fraction: F64, tool: Tool, volume: Body) -> F64 {
  on_line = @from.at.mix(@to.at, fraction)
  mount = @guide.reversed().placing(tool.mount)
  var least = F64.infinity()
  for angle in @angles {
    for part in tool.parts {
      gap = if part.form is :sphere {
        center = spun(@from.turned(mount.outward(part.place.at)), @axis, angle * fraction)
        volume.distance_to(on_line + center) - part.half.x
      } else {
        center = @from.unturned(spun(volume.place.at - on_line, @axis, -angle * fraction))
        part.distance_to(mount.inward(center)) - volume.half.x
      }

      least = min(least, max(gap, 0.0))
    }
  }

  least
}

// No point of the tool goes farther than this on the whole move.
pub fn Move.max_travel(self, tool: Tool) -> F64 {
  mount = @guide.reversed().placing(tool.mount)
  reaches = tool.parts.map(part => mount.outward(part.place.at).length() + part.half.length())
  (@to.at - @from.at).length() + @angles[0] * 1.001 * (reaches.max() else 0.0)
}

fn random_vector(edit rng: Rng, low: Int, high: Int) -> Vector {
  vec3(F64(rng.between(low, high)), F64(rng.between(low, high)), F64(rng.between(low, high)))
}

// Half of these have only right angles, so that half turns are common.
pub fn random_place(edit rng: Rng, reach: Int) -> Place {
  rpy = if rng.chance(0.5) {
    random_vector(edit rng, -4, 4) * 90.0
  } else {
    random_vector(edit rng, -360, 360)
  }

  Place(random_vector(edit rng, -reach, reach), rpy)
}

pub fn random_body(edit rng: Rng, is_sphere: Bool, reach: Int) -> Body {
  form = if is_sphere { Form.sphere } else { Form.all[rng.below(3)] }
  Body { form, half: random_vector(edit rng, 1, 120), place: random_place(edit rng, reach) }
}

fn json_of(v: Vector) -> Text { "[{v.x}, {v.y}, {v.z}]" }

fn Place.written_rpy(self) -> Vector { @rpy else panic("this place was worked out") }

fn Place.json_fields(self) -> Text { "\"at\": {json_of(@at)}, \"rpy\": {json_of(@written_rpy())}" }

pub fn Place.in_runbook(self, word: Str = "at") -> Text {
  rpy = @written_rpy()
  "{word} {@at.x} {@at.y} {@at.z} rpy {rpy.x} {rpy.y} {rpy.z}"
}

fn Body.json(self) -> Text {
  fields = match @form {
    :box => "\"size\": {json_of(@half * 2.0)}, {@place.json_fields()}"
    :cylinder => "\"radius\": {@half.x}, \"length\": {@half.z * 2.0}, {@place.json_fields()}"
    :sphere => "\"radius\": {@half.x}, \"at\": {json_of(@place.at)}"
  }

  "\{\"shape\": \"{@form.name}\", {fields}}"
}

fn Tool.json(self) -> Text {
  parts = @parts.map(part => part.json()).join(", ")
  "\{\"mount\": \{{@mount.json_fields()}}, \"tip\": \{{@tip.json_fields()}}, \"parts\": [{parts}]}"
}

pub data Cell { margin: F64, volumes: Map<Text, Body>, tools: Map<Text, Tool> }

pub fn Cell.json(self) -> Text {
  volumes = @volumes.map((name, volume) => "\"{name}\": {volume.json()}").join(", ")
  tools = @tools.map((name, tool) => "\"{name}\": {tool.json()}").join(", ")
  "\{\"margin\": {@margin}, \"volumes\": \{{volumes}}, \"tools\": \{{tools}}}"
}

pub fn random_cell(edit rng: Rng) -> Cell {
  has_round_tools = rng.chance(0.5)
  var cell = Cell { margin: F64(rng.below(3)) * 60.0, volumes: Map(), tools: Map() }
  for name in ["press", "lamp"] {
    cell.volumes[name] = random_body(edit rng, not has_round_tools, 400)
  }

  for name in ["probe", "camera"] {
    var parts = List<Body>()
    for _ in 0..rng.between(1, 3) { parts.push(random_body(edit rng, has_round_tools, 200)) }
    cell.tools[name] = Tool {
      mount: random_place(edit rng, 150),
      tip: random_place(edit rng, 200),
      parts,
    }
  }

  cell
}

// Angles in whole ten-thousandths of a degree add up exactly, and so are written just as meant.
fn place_of(at: Vector, fine_rpy: Vector) -> Place { Place(at, fine_rpy / 10_000.0) }

// Returns a runbook and a cell. The last step rolls the flange or a tip by `fine_angle`
// ten-thousandths of a degree, from any pose, and so about any axis. The only volume is where the
// probe would be after a roll of 90 degrees times `side`, which is 1 or -1.
pub fn random_roll(edit rng: Rng, fine_angle: Int, side: Int) -> (Text, Cell) {
  limit = if rng.chance(0.5) { 360 } else { 999_000 }
  fine_rpy = match rng.below(3) {
    0 => random_vector(edit rng, -4, 4) * 900_000.0
    1 => random_vector(edit rng, -limit, limit) * 10_000.0
    else => random_vector(edit rng, -limit * 10_000, limit * 10_000)
  }

  roll = vec3(F64(fine_angle), 0.0, 0.0)
  start = place_of(random_vector(edit rng, -900, 900), fine_rpy)
  end = place_of(start.at, fine_rpy + roll)
  (mount, tip) = (random_place(edit rng, 150), random_place(edit rng, 200))
  (words, turn, guide) = match rng.below(3) {
    0 => ("", end.in_runbook(), mount.reversed())
    1 => ("tip probe", end.in_runbook(), tip)
    else => ("tip probe", place_of(Vector.zero(), roll).in_runbook("by"), tip)
  }

  runbook = """
    1 at 0 0 0 rpy 0 0 0 attach probe
    2 {words} {start.in_runbook()}
    3 {words} {turn}
    """

  probe = Tool { mount, tip, parts: [ball(guide.outward(axes[1] * 500.0))] }
  post = ball(start.outward(axes[2] * F64(500 * side)))
  volumes = Map<Text, Body>.of_pairs([("post", post)])
  (runbook, Cell { margin: 25.0, volumes, tools: Map.of_pairs([("probe", probe)]) })
}

fn ball(at: Vector) -> Body {
  Body { form: :sphere, half: vec3(10.0, 10.0, 10.0), place: Place(at, Vector.zero()) }
}
