// Draws random cells and places, in the plain model's terms.
import random { Rng }
import vectors { vec3 }
import ./file_text { pose_words }
import ./plain_sweep { Body, Cell, Form, Place, Tool, Vector, axes }

fn random_vector(edit rng: Rng, low: Int, high: Int) -> Vector {
  vec3(F64(rng.between(low, high)), F64(rng.between(low, high)), F64(rng.between(low, high)))
}

// Half of these have only right angles, so that half turns are common.
pub fn random_place(edit rng: Rng, reach: Int) -> Place {
  rpy = if rng.chance(0.5) {
    random_vector(edit rng, -4, 4) * 90.0
  } else {
    random_vector(edit rng, -360, 360)
  }

  Place(random_vector(edit rng, -reach, reach), rpy)
}

pub fn random_body(edit rng: Rng, is_sphere: Bool, reach: Int) -> Body {
  form = if is_sphere { Form.sphere } else { Form.all[rng.below(3)] }
  Body { form, half: random_vector(edit rng, 1, 120), place: random_place(edit rng, reach) }
}

pub fn random_cell(edit rng: Rng) -> Cell {
  has_round_tools = rng.chance(0.5)
  var cell = Cell { margin: F64(rng.below(3)) * 60.0, volumes: Map(), tools: Map() }
  for name in ["press", "lamp"] {
    cell.volumes[name] = random_body(edit rng, not has_round_tools, 400)
  }

  for name in ["probe", "camera"] {
    var parts = List<Body>()
    for _ in 0..rng.between(1, 3) { parts.push(random_body(edit rng, has_round_tools, 200)) }
    cell.tools[name] = Tool {
      mount: random_place(edit rng, 150),
      tip: random_place(edit rng, 200),
      parts,
    }
  }

  cell
}

// Angles in whole ten-thousandths of a degree add up exactly, and so are written just as meant.
fn place_of(at: Vector, fine_rpy: Vector) -> Place { Place(at, fine_rpy / 10_000.0) }

// Returns a runbook and a cell. The last step rolls the flange or a tip by `fine_angle`
// ten-thousandths of a degree, from any pose, and so about any axis. The only volume is where the
// probe would be after a roll of 90 degrees times `side`, which is 1 or -1.
pub fn random_roll(edit rng: Rng, fine_angle: Int, side: Int) -> (Text, Cell) {
  limit = if rng.chance(0.5) { 360 } else { 999_000 }
  fine_rpy = match rng.below(3) {
    0 => random_vector(edit rng, -4, 4) * 900_000.0
    1 => random_vector(edit rng, -limit, limit) * 10_000.0
    else => random_vector(edit rng, -limit * 10_000, limit * 10_000)
  }

  roll = vec3(F64(fine_angle), 0.0, 0.0)
  start = place_of(random_vector(edit rng, -900, 900), fine_rpy)
  end = place_of(start.at, fine_rpy + roll)
  (mount, tip) = (random_place(edit rng, 150), random_place(edit rng, 200))
  (words, turn, guide) = match rng.below(3) {
    0 => ("", pose_words(end), mount.reversed())
    1 => ("tip probe", pose_words(end), tip)
    else => ("tip probe", pose_words(place_of(Vector.zero(), roll), "by"), tip)
  }

  runbook = """
    1 at 0 0 0 rpy 0 0 0 attach probe
    2 {words} {pose_words(start)}
    3 {words} {turn}
    """

  probe = Tool { mount, tip, parts: [round_body(guide.outward(axes[1] * 500.0))] }
  post = round_body(start.outward(axes[2] * F64(500 * side)))
  volumes = Map<Text, Body>.of_pairs([("post", post)])
  (runbook, Cell { margin: 25.0, volumes, tools: Map.of_pairs([("probe", probe)]) })
}

fn round_body(at: Vector) -> Body {
  Body { form: :sphere, half: vec3(10.0, 10.0, 10.0), place: Place(at, Vector.zero()) }
}
