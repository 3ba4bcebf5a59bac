// Approves or rejects each step of a runbook.
pub module

import kinematics/motion { Motion }
import kinematics/moves
import model/cell { Cell, Tool, ToolId, Volume }
import model/runbook { Step, is_attached }
import model/solids { Pose, Solid }
import ./encounter { Encounter, Tick, last_tick }

// A tool that comes within the margin of a volume. `begins` is a fraction of the move, and
// `clearance` is the smallest distance between the two on the whole move.
pub data Contact { tool: Text, volume: Text, begins: F64, clearance: F64 }

pub data Verdict {
  number: Text,
  tools: List<Text>,                      // those that are attached on the move
  contacts: List<Contact>,                // in the order that they begin
  mounting_contacts: List<Contact> = [],  // of the tools that the step mounts, where it mounts them
}

pub fn Verdict.is_approved(self) -> Bool { @contacts.is_empty() and @mounting_contacts.is_empty() }

pub fn check_runbook(cell: Cell, steps: [Step]) -> List<Verdict> {
  // Each step has one verdict, in order and with its own number.
  claim result.size == steps.size
  claim every index, step in steps { result[index].number == step.number }
  claim every index, verdict in result {
    if verdict.is_approved() { is_safe_step(cell, steps, index) }
  }

  var verdicts = List<Verdict>()
  for index, move in moves.plan(steps) {
    invariant verdicts.size == index
    invariant every done, verdict in verdicts {
      verdict.number == steps[done].number
        and if verdict.is_approved() { is_safe_step(cell, steps, done) }
    }

    verdicts.push(Verdict {
      number: steps[index].number,
      tools: move.tools.map(id => cell.tools[id].name),
      contacts: find_contacts(cell, move.tools, move.from, move.to),
      mounting_contacts: find_contacts(cell, steps[index].attaches, move.to, move.to),
    })
  }

  verdicts
}

// Whether each tool that's attached on the move to the step at `index` is clear of each volume, and
// so is each tool that's mounted there.
spec fn is_safe_step(cell: Cell, steps: [Step], index: Int) -> Bool {
  0 <= index < steps.size and every id, tool in cell.tools {
    (from, to) = (steps[max(index - 1, 0)].pose, steps[index].pose)
    (if is_attached(steps, index, id) { is_tool_clear(cell, tool, from, to) })
      and (if steps[index].attaches.has(id) { is_tool_clear(cell, tool, to, to) })
  }
}

spec fn is_tool_clear(cell: Cell, tool: Tool, from: Pose, to: Pose) -> Bool {
  every volume in cell.volumes {
    is_clear_of(tool, volume, motion.between(from, to), cell.margin)
  }
}

// Whether each part of the tool is cleared for every tick of each motion.
spec fn is_clear_of(tool: Tool, volume: Volume, motions: [Motion], margin: F64) -> Bool {
  every motion in motions {
    every part in tool.parts {
      every tick in 0..last_tick {
        Encounter { motion, part: part.placed(tool.mount), volume: volume.solid }.is_cleared(
          tick, margin,
        )
      }
    }
  }
}

fn find_contacts(cell: Cell, tools: [ToolId], from: Pose, to: Pose) -> List<Contact> {
  claim if result.is_empty() {
    every id, tool in cell.tools {
      if tools.has(id) { is_tool_clear(cell, tool, from, to) }
    }
  }

  motions = motion.between(from, to)
  var contacts = List<Contact>()
  for id in tools {
    for volume in cell.volumes {
      if find_contact(cell.tools[id], volume, motions, cell.margin) is some(contact) {
        contacts.push(contact)
      }
    }
  }

  contacts.sort_by(contact => contact.begins)
  contacts
}

// Gives the earliest contact and the smallest clearance, which may come from different parts.
fn find_contact(tool: Tool, volume: Volume, motions: [Motion], margin: F64) -> Contact? {
  claim if result is none { is_clear_of(tool, volume, motions, margin) }
  claim if result is some(contact) { is_contact_of(contact, tool, volume, motions, margin) }

  var earliest: Tick? = none, clearance = F64.infinity()
  for motions_done, motion in motions {
    invariant every done in motions[..motions_done] {
      every part in tool.parts {
        is_covered(meeting_of(done, tool, part, volume), margin, earliest, clearance)
      }
    }

    invariant if earliest is some(tick) {
      is_some_part_blocked(tool, volume, motions, margin, tick)
        and is_some_parts_clearance(tool, volume, motions, clearance)
    } else {
      clearance == F64.infinity()
    }

    for parts_done, part in tool.parts {
      invariant every done in motions[..motions_done] {
        every other in tool.parts {
          is_covered(meeting_of(done, tool, other, volume), margin, earliest, clearance)
        }
      }

      invariant every done in tool.parts[..parts_done] {
        is_covered(meeting_of(motion, tool, done, volume), margin, earliest, clearance)
      }

      invariant if earliest is some(tick) {
        is_some_part_blocked(tool, volume, motions, margin, tick)
          and is_some_parts_clearance(tool, volume, motions, clearance)
      } else {
        clearance == F64.infinity()
      }

      meeting = Encounter { motion, part: part.placed(tool.mount), volume: volume.solid }
      tick = meeting.first_contact(margin) else continue
      smallest = meeting.smallest_clearance()
      prove identical(meeting, meeting_of(motion, tool, part, volume))
      prove is_some_part_blocked(tool, volume, motions, margin, tick)
      prove is_some_parts_clearance(tool, volume, motions, smallest)
      prove identical(min(clearance, smallest), smallest)
        or (earliest is not none and identical(min(clearance, smallest), clearance))
      earliest = min(tick, earliest else last_tick)
      clearance = min(clearance, smallest)
    }
  }

  Contact {
    tool: tool.name,
    volume: volume.name,
    begins: encounter.fraction(try earliest),
    clearance,
  }
}

// Whether `contact` names the two, and has the earliest start and the least clearance of any part
// of the tool, on any of the motions.
spec fn is_contact_of(
  contact: Contact,
  tool: Tool,
  volume: Volume,
  motions: [Motion],
  margin: F64,
) -> Bool {
  contact.tool == tool.name and contact.volume == volume.name and any first: Tick {
    identical(contact.begins, encounter.fraction(first))
      and is_some_part_blocked(tool, volume, motions, margin, first)
      and is_some_parts_clearance(tool, volume, motions, contact.clearance)
      and every motion in motions {
        every part in tool.parts {
          is_covered(meeting_of(motion, tool, part, volume), margin, first, contact.clearance)
        }
      }
  }
}

spec fn is_some_part_blocked(
  tool: Tool,
  volume: Volume,
  motions: [Motion],
  margin: F64,
  tick: Tick,
) -> Bool {
  any motion in motions {
    any part in tool.parts {
      meeting_of(motion, tool, part, volume).is_blocked(tick, margin)
    }
  }
}

spec fn is_some_parts_clearance(
  tool: Tool,
  volume: Volume,
  motions: [Motion],
  clearance: F64,
) -> Bool {
  any motion in motions {
    any part in tool.parts {
      identical(meeting_of(motion, tool, part, volume).smallest_clearance(), clearance)
    }
  }
}

// Whether the part is cleared up to `first`, and either to the end or no closer than `least`.
spec fn is_covered(meeting: Encounter, margin: F64, first: Tick?, least: F64) -> Bool {
  (every tick in 0..(first else last_tick) { meeting.is_cleared(tick, margin) })
    and ((every tick in 0..last_tick { meeting.is_cleared(tick, margin) })
      or not (meeting.smallest_clearance() < least))
}

spec fn meeting_of(motion: Motion, tool: Tool, part: Solid, volume: Volume) -> Encounter {
  Encounter { motion, part: part.placed(tool.mount), volume: volume.solid }
}
