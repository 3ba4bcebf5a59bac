// Approves or rejects each step of a runbook.
pub module

import kinematics/motion { Motion }
import kinematics/moves
import model/cell { Cell, Tool, ToolId, Volume }
import model/runbook { Step, is_attached }
import model/solids { Pose }
import ./encounter { Encounter, Tick, last_tick }

// A tool that comes within the margin of a volume. `begins` is a fraction of the move, and
// `clearance` is the smallest distance between the two on the whole move.
pub data Contact { tool: Text, volume: Text, begins: F64, clearance: F64 }

pub data Verdict {
  number: Text,
  tools: List<Text>,                      // those that are attached on the move
  contacts: List<Contact>,                // in the order that they begin
  mounting_contacts: List<Contact> = [],  // of the tools that the step mounts, where it mounts them
}

pub fn Verdict.is_approved(self) -> Bool { @contacts.is_empty() and @mounting_contacts.is_empty() }

pub fn check_runbook(cell: Cell, steps: [Step]) -> List<Verdict> {
  // Each step has one verdict, in order and with its own number.
  claim result.size == steps.size
  claim every index, step in steps { result[index].number == step.number }
  claim every index, verdict in result {
    if verdict.is_approved() { is_safe_step(cell, steps, index) }
  }

  var verdicts = List<Verdict>()
  for index, move in moves.plan(steps) {
    invariant verdicts.size == index
    invariant every done, verdict in verdicts {
      verdict.number == steps[done].number
        and if verdict.is_approved() { is_safe_step(cell, steps, done) }
    }

    verdicts.push(Verdict {
      number: steps[index].number,
      tools: move.tools.map(id => cell.tools[id].name),
      contacts: find_contacts(cell, move.tools, move.from, move.to),
      mounting_contacts: find_contacts(cell, steps[index].attaches, move.to, move.to),
    })
  }

  verdicts
}

// Whether each tool that's attached on the move to the step at `index` is clear of each volume, and
// so is each tool that's mounted there.
spec fn is_safe_step(cell: Cell, steps: [Step], index: Int) -> Bool {
  0 <= index < steps.size and every id, tool in cell.tools {
    (from, to) = (steps[max(index - 1, 0)].pose, steps[index].pose)
    (if is_attached(steps, index, id) { is_tool_clear(cell, tool, from, to) })
      and (if steps[index].attaches.has(id) { is_tool_clear(cell, tool, to, to) })
  }
}

spec fn is_tool_clear(cell: Cell, tool: Tool, from: Pose, to: Pose) -> Bool {
  every volume in cell.volumes {
    is_clear_of(tool, volume, motion.between(from, to), cell.margin)
  }
}

// Whether each part of the tool is cleared for every tick of each motion.
spec fn is_clear_of(tool: Tool, volume: Volume, motions: [Motion], margin: F64) -> Bool {
  every motion in motions {
    every part in tool.parts {
      every tick in 0..last_tick {
        Encounter { motion, part: part.placed(tool.mount), volume: volume.solid }.is_cleared(
          tick, margin,
        )
      }
    }
  }
}

fn find_contacts(cell: Cell, tools: [ToolId], from: Pose, to: Pose) -> List<Contact> {
  claim if result.is_empty() {
    every id, tool in cell.tools {
      if tools.has(id) { is_tool_clear(cell, tool, from, to) }
    }
  }

  motions = motion.between(from, to)
  var contacts = List<Contact>()
  for id in tools {
    for volume in cell.volumes {
      if find_contact(cell.tools[id], volume, motions, cell.margin) is some(contact) {
        contacts.push(contact)
      }
    }
  }

  contacts.sort_by(contact => contact.begins)
  contacts
}

// Gives the earliest contact and the smallest clearance, which may come from different parts.
fn find_contact(tool: Tool, volume: Volume, motions: [Motion], margin: F64) -> Contact? {
  claim if result is none { is_clear_of(tool, volume, motions, margin) }

  var earliest: Tick? = none, clearance = F64.infinity()
  for motion in motions {
    for part in tool.parts {
      meeting = Encounter { motion, part: part.placed(tool.mount), volume: volume.solid }
      tick = meeting.first_contact(margin) else continue
      earliest = min(tick, earliest else last_tick)
      clearance = min(clearance, meeting.smallest_clearance())
    }
  }

  Contact {
    tool: tool.name,
    volume: volume.name,
    begins: encounter.fraction(try earliest),
    clearance,
  }
}
