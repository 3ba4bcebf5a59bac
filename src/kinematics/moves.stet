// Turns a runbook's steps into the moves that the arm makes, with the tools that it carries.
pub module

import model/cell { ToolId }
import model/runbook { Step, is_attached, pivot_of }
import model/solids { Pose, Vector }

// What one step asks of the arm. `from` and `to` are the flange's poses, and `pivot` is the point
// that travels straight between them.
pub data Move { from: Pose, to: Pose, pivot: Vector, tools: List<ToolId> }

// Returns the move to each step. The arm starts at the first step's pose, with no tools.
pub fn plan(steps: [Step]) -> List<Move> {
  claim result.size == steps.size
  claim every index, move in result { is_move_to(steps, index, move) }

  // The arm never jumps.
  claim every index in 1..result.size { identical(result[index].from, result[index - 1].to) }

  var moves = List<Move>(), attached = Set<ToolId>()
  for index, step in steps {
    invariant moves.size == index and every done, move in moves { is_move_to(steps, done, move) }
    invariant every tool: ToolId { attached.has(tool) == is_attached(steps, index, tool) }

    moves.push(Move {
      from: steps[max(index - 1, 0)].pose,
      to: step.pose,
      pivot: step.guide?.pivot else Vector.zero(),
      tools: attached.keys(),
    })

    attached.retain(tool => not step.detaches.has(tool))
    attached.extend(step.attaches)
  }

  moves
}

pub spec fn is_move_to(steps: [Step], index: Int, move: Move) -> Bool {
  0 <= index < steps.size
    and identical(move.from, steps[max(index - 1, 0)].pose)
    and identical(move.to, steps[index].pose)
    and identical(move.pivot, pivot_of(steps[index]))
    and are_attached_tools(steps, index, move.tools)
}

// Whether `tools` has each tool that's attached on the move to the step at `index`, just once.
pub spec fn are_attached_tools(steps: [Step], index: Int, tools: [ToolId]) -> Bool {
  (every tool: ToolId { tools.has(tool) == is_attached(steps, index, tool) })
    and tools.all_distinct(tool => tool)
}
