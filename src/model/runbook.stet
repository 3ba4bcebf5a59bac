// What a runbook describes.
pub module

import ./cell { ToolId }
import ./solids { Pose, Vector }

// The flange moves to `pose`, and then the tools are changed. `number` is kept as it was written.
pub data Step {
  number: Text,
  pose: Pose,
  guide: Guide? = none,
  attaches: List<ToolId> = [],
  detaches: List<ToolId> = [],
}

// The tool whose tip travels straight, in place of the flange. `pivot` is the position of that tip,
// relative to the flange.
pub data Guide { tool: ToolId, pivot: Vector }

// The point that travels straight on the move to `step`, relative to the flange.
pub spec fn pivot_of(step: Step) -> Vector {
  if step.guide is some(guide) { guide.pivot } else { Vector.zero() }
}

// Whether `tool` is attached on the move to the step at `index`: an earlier step mounted it, and no
// step between the two removed it.
pub spec fn is_attached(steps: [Step], index: Int, tool: ToolId) -> Bool {
  any mounting in 0..min(index, steps.size) {
    steps[mounting].attaches.has(tool) and every later in mounting + 1..min(index, steps.size) {
      not steps[later].detaches.has(tool)
    }
  }
}
