// How the flange gets from one pose to the next.
pub module

import math { pi, tau }
import extra/space
import model/solids { Pose, Solid, Vector }

// The flange travels in a straight line while it turns about one fixed axis, both at an even rate.
// `turn` points along that axis, and its length is the whole angle in radians.
pub type Motion { start: Pose, travel: Vector, turn: Vector }

// This close to a half turn, the controller's rounding decides which way around it goes.
const half_turn_doubt = F64(0.01).to_radians()

// Returns each motion that the controller might make. That's the shorter way around, or both ways
// for a half turn.
pub fn between(start: Pose, end: Pose) -> List<Motion> {
  claim not result.is_empty()

  turn = end.turn.times(start.turn.inverse()).to_rotation_vector()
  shorter = Motion { start, travel: end.at - start.at, turn }
  angle = turn.length()
  if angle < pi - half_turn_doubt { return [shorter] }
  [shorter, Motion { ..shorter, turn: turn * ((angle - tau) / angle) }]
}

// `fraction` goes from 0 at the start of the motion to 1 at its end.
pub fn Motion.pose_at(self, fraction: F64) -> Pose {
  Pose {
    turn: space.Quat.from_rotation_vector(@turn * fraction).times(@start.turn),
    at: @start.at + @travel * fraction,
  }
}

// The highest speed that turning gives any point of `part`, whose pose is relative to the flange.
// Speeds are in millimeters for the whole motion.
fn Motion.turning_speed(self, part: Solid) -> F64 {
  @turn.cross(@start.turn.rotate(part.pose.at)).length() + @turn.length() * part.shape.core_radius()
}

// No point of `part`'s core goes farther than this, in any `share` of the motion.
pub fn Motion.max_travel(self, part: Solid, share: F64) -> F64 {
  (@travel.length() + @turning_speed(part)) * share
}

// In any `share` of the motion, each point of `part`'s core stays this close to the straight line
// between where it begins and ends. A curve strays from its chord by at most an eighth of its
// greatest acceleration times the square of the time, and only the turning accelerates a point.
pub fn Motion.max_bulge(self, part: Solid, share: F64) -> F64 {
  @turn.length() * @turning_speed(part) * share * share / 8.0
}

// Like `max_bulge`, but for the path that a fixed `solid` seems to take as it's seen from the
// flange. In that turning frame, a point has a centrifugal and a Coriolis acceleration.
pub fn Motion.max_apparent_bulge(self, solid: Solid, share: F64) -> F64 {
  offset = solid.pose.at - @start.at
  turning_speed = max(@turn.cross(offset).length(), @turn.cross(offset - @travel).length())
    + @turn.length() * solid.shape.core_radius()
  (@turn.length() * turning_speed + 2.0 * @turn.cross(@travel).length()) * share * share / 8.0
}
