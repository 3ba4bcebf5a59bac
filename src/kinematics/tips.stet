// Works out where the flange has to be, for a tool's tip to be where a step asks. A cell gives a
// tip from its tool's mount, so `tip_from_flange` is that tip placed through the mount.
pub module

import model/solids { Pose }

// Returns the flange's pose that puts the tip at `target`.
pub fn flange_for(tip_from_flange: Pose, target: Pose) -> Pose {
  // A target may come from the step before. Unless each turn is normalized, rounding would then
  // build up until it stretched the tools.
  turn =
    target.turn.times(tip_from_flange.turn.inverse()).normalize() else panic("a turn is never zero")
  Pose { turn, at: target.at - turn.rotate(tip_from_flange.at) }
}

// Returns the target that's placed by `shift` from where the tip stands, as a part is from a mount.
pub fn shifted(flange: Pose, tip_from_flange: Pose, shift: Pose) -> Pose {
  flange.times(tip_from_flange).times(shift)
}
