// The paths that a move may take. A `Move` gives just the poses at its two ends, while a `MovePath`
// gives every pose between them, on one way around.
pub module

import math { tau }
import extra/space
import model/solids { Pose, Solid, Vector }

// The pivot travels in a straight line while the flange turns about it, on one fixed axis, both at
// an even rate. `turn` points along that axis, and its length is the whole angle in radians.
pub type MovePath {
  pivot: Vector,       // relative to the flange: a tool's tip, or zero for the flange itself
  line_start: Vector,  // where the pivot begins, in the cell
  travel: Vector,
  start_turn: space.Quat<F64>,
  turn: Vector,
}

// From 179.99 degrees on, the controller's rounding decides which way around it goes, and up to
// 179.9899 it goes the shorter way. This is midway, so that our own rounding can't move a turn from
// either range to the other.
const least_half_turn = F64(179.98995).to_radians()

// Returns each path that the controller might take between two poses of the flange. That's the
// shorter way around, or both ways for a half turn.
pub fn between(start: Pose, end: Pose, pivot: Vector = Vector.zero()) -> List<MovePath> {
  claim 1 <= result.size <= 2

  turn = end.turn.times(start.turn.inverse()).to_rotation_vector()
  line_start = start.transform_point(pivot)
  travel = end.transform_point(pivot) - line_start
  shorter = MovePath { pivot, line_start, travel, start_turn: start.turn, turn }
  angle = turn.length()
  if angle < least_half_turn { return [shorter] }
  [shorter, MovePath { ..shorter, turn: turn * ((angle - tau) / angle) }]
}

// Returns the path of a flange that stays where it is, in the form that `between` gives.
pub fn standing_still(pose: Pose) -> List<MovePath> { between(pose, pose) }

// Returns the flange's pose. `fraction` goes from 0 at the start of the path to 1 at its end.
pub fn MovePath.pose_at(self, fraction: F64) -> Pose {
  turn = space.Quat.from_rotation_vector(@turn * fraction).times(@start_turn)
  on_line = @line_start + @travel * fraction

  // This is the sweep's inner loop, so a step without a tip skips the rotation.
  Pose { turn, at: if @pivot == Vector.zero() { on_line } else { on_line - turn.rotate(@pivot) } }
}

// The highest speed that turning gives any point of `part`, whose pose is relative to the flange.
// Speeds are in millimeters for the whole path.
fn MovePath.turning_speed(self, part: Solid) -> F64 {
  offset = @start_turn.rotate(part.pose.at - @pivot)
  @turn.cross(offset).length() + @turn.length() * part.shape.core_radius()
}

// No point of `part`'s core goes farther than this, in any `share` of the path.
pub fn MovePath.max_travel(self, part: Solid, share: F64) -> F64 {
  (@travel.length() + @turning_speed(part)) * share
}

// In any `share` of the path, each point of `part`'s core stays this close to the straight line
// between where it begins and ends. A curve strays from its chord by at most an eighth of its
// greatest acceleration times the square of the time, and only the turning accelerates a point.
pub fn MovePath.max_bulge(self, part: Solid, share: F64) -> F64 {
  @turn.length() * @turning_speed(part) * share * share / 8.0
}

// Like `max_bulge`, but for the path that a fixed `solid` seems to take as it's seen from the
// flange. In that turning frame, a point has a centrifugal and a Coriolis acceleration.
pub fn MovePath.max_apparent_bulge(self, solid: Solid, share: F64) -> F64 {
  offset = solid.pose.at - @line_start
  turning_speed = max(@turn.cross(offset).length(), @turn.cross(offset - @travel).length())
    + @turn.length() * solid.shape.core_radius()
  (@turn.length() * turning_speed + 2.0 * @turn.cross(@travel).length()) * share * share / 8.0
}
