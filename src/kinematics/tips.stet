// Works out where the flange has to be, for a tool's tip to be where a step asks.
pub module

import model/solids { Pose }

// Returns the flange's pose that puts `tip`, which is relative to the flange, at `target`.
pub fn flange_for(tip: Pose, target: Pose) -> Pose {
  // A target may come from the step before. Unless each turn is normalized, rounding would then
  // build up until it stretched the tools.
  turn = target.turn.times(tip.turn.inverse()).normalize() else panic("a turn is never zero")
  Pose { turn, at: target.at - turn.rotate(tip.at) }
}

// Returns the target that's placed by `shift` from where `tip` stands, as a part is from a mount.
pub fn shifted(flange: Pose, tip: Pose, shift: Pose) -> Pose { flange.times(tip).times(shift) }
