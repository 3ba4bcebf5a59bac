// What a runbook describes.
pub module

import ./cell { ToolId }
import ./solids { Pose }

// The arm moves to `pose`, and then the tools are changed. `number` is kept as it was written.
pub data Step { number: Text, pose: Pose, attaches: List<ToolId> = [], detaches: List<ToolId> = [] }

// Whether `tool` is attached on the move to the step at `index`: an earlier step mounted it, and no
// step between the two removed it.
pub spec fn is_attached(steps: [Step], index: Int, tool: ToolId) -> Bool {
  any mounting in 0..min(index, steps.size) {
    steps[mounting].attaches.has(tool) and every later in mounting + 1..min(index, steps.size) {
      not steps[later].detaches.has(tool)
    }
  }
}
