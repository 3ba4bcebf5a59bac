// Works out where the flange has to be, for a tool's tip to be where a step asks.
pub module

import model/solids { Pose }

// Returns the flange's pose that puts `tip`, which is relative to the flange, at `target`.
pub fn flange_for(tip: Pose, target: Pose) -> Pose {
  turn = target.turn.times(tip.turn.inverse())
  Pose { turn, at: target.at - turn.rotate(tip.at) }
}
