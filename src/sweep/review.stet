// Approves or rejects each step of a runbook.
pub module

import kinematics/motion { Motion }
import kinematics/moves { are_attached_tools }
import model/cell { Cell, Tool, ToolId, Volume }
import model/runbook { Step, is_attached }
import model/solids { Pose, Solid }
import ./encounter { Encounter, Tick, last_tick }

// A tool that comes within the margin of a volume. `begins` is a fraction of the move, and
// `clearance` is the smallest distance between the two on the whole move.
pub data Contact { tool: Text, volume: Text, begins: F64, clearance: F64 }

pub data Verdict {
  number: Text,
  tools: List<Text>,                      // those that are attached on the move
  contacts: List<Contact>,                // in the order that they begin
  mounting_contacts: List<Contact> = [],  // of the tools that the step mounts, where it mounts them
}

pub fn Verdict.is_approved(self) -> Bool { @contacts.is_empty() and @mounting_contacts.is_empty() }

pub fn check_runbook(cell: Cell, steps: [Step]) -> List<Verdict> {
  // Each step has one verdict, in order and with its own number.
  claim result.size == steps.size
  claim every index, step in steps { result[index].number == step.number }
  claim every index, verdict in result {
    if verdict.is_approved() { is_safe_step(cell, steps, index) }
  }

  // A verdict lists exactly the attached tools, and exactly the contacts that they have.
  claim every index, verdict in result { is_verdict_on(cell, steps, index, verdict) }

  // No step is rejected because of a tool that isn't there.
  claim every index, verdict in result {
    if not verdict.is_approved() { is_blocked_step(cell, steps, index) }
  }

  var verdicts = List<Verdict>()
  for index, move in moves.plan(steps) {
    invariant verdicts.size == index
    invariant every done, verdict in verdicts {
      verdict.number == steps[done].number
        and if verdict.is_approved() { is_safe_step(cell, steps, done) }
    }

    invariant every done, verdict in verdicts { is_verdict_on(cell, steps, done, verdict) }
    invariant every done, verdict in verdicts {
      if not verdict.is_approved() { is_blocked_step(cell, steps, done) }
    }

    verdict = Verdict {
      number: steps[index].number,
      tools: move.tools.map(id => cell.tools[id].name),
      contacts: find_contacts(cell, move.tools, move.from, move.to),
      mounting_contacts: find_contacts(cell, steps[index].attaches, move.to, move.to),
    }

    prove are_attached_tools(steps, index, move.tools)
    prove are_names_of(cell, move.tools, verdict.tools)
    prove is_verdict_on(cell, steps, index, verdict)
    prove if verdict.contacts.size > 0 {
      is_contact_among(cell, move.tools, move.from, move.to, verdict.contacts[0])
    }

    prove if verdict.mounting_contacts.size > 0 {
      is_contact_among(cell, steps[index].attaches, move.to, move.to, verdict.mounting_contacts[0])
    }

    prove if not verdict.is_approved() { is_blocked_step(cell, steps, index) }
    verdicts.push(verdict)
  }

  verdicts
}

// Whether each tool that's attached on the move to the step at `index` is clear of each volume, and
// so is each tool that's mounted there.
spec fn is_safe_step(cell: Cell, steps: [Step], index: Int) -> Bool {
  0 <= index < steps.size and every id, tool in cell.tools {
    (from, to) = (steps[max(index - 1, 0)].pose, steps[index].pose)
    (if is_attached(steps, index, id) { is_tool_clear(cell, tool, from, to) })
      and (if steps[index].attaches.has(id) { is_tool_clear(cell, tool, to, to) })
  }
}

spec fn is_tool_clear(cell: Cell, tool: Tool, from: Pose, to: Pose) -> Bool {
  every volume in cell.volumes {
    is_clear_of(tool, volume, motion.between(from, to), cell.margin)
  }
}

// Whether each part of the tool is cleared for every tick of each motion.
spec fn is_clear_of(tool: Tool, volume: Volume, motions: [Motion], margin: F64) -> Bool {
  every motion in motions {
    every part in tool.parts {
      every tick in 0..last_tick {
        Encounter { motion, part: part.placed(tool.mount), volume: volume.solid }.is_cleared(
          tick, margin,
        )
      }
    }
  }
}

fn find_contacts(cell: Cell, tools: [ToolId], from: Pose, to: Pose) -> List<Contact> {
  claim if result.is_empty() {
    every id, tool in cell.tools {
      if tools.has(id) { is_tool_clear(cell, tool, from, to) }
    }
  }

  claim are_contacts_of(cell, tools, from, to, result)

  motions = motion.between(from, to)
  var contacts = List<Contact>()
  spec are_distinct = cell.has_distinct_names() and tools.all_distinct(id => id)
  for tools_done, id in tools {
    invariant if are_distinct { has_distinct_pairs(contacts) }
    invariant every contact in contacts {
      any done in tools[..tools_done] {
        done < cell.tools.size and contact.tool == cell.tools[done].name
      }
    }

    invariant every contact in contacts { is_contact_among(cell, tools, from, to, contact) }
    invariant every done in tools[..tools_done] {
      every volume in cell.volumes {
        done < cell.tools.size
          and is_clear_or_listed(cell.tools[done], volume, motions, cell.margin, contacts)
      }
    }

    for volumes_done, volume in cell.volumes {
      invariant if are_distinct { has_distinct_pairs(contacts) }
      invariant every contact in contacts {
        (any done in tools[..tools_done] {
          done < cell.tools.size and contact.tool == cell.tools[done].name
        })
          or (id < cell.tools.size
            and contact.tool == cell.tools[id].name
            and any done in cell.volumes[..volumes_done] { contact.volume == done.name })
      }

      invariant every contact in contacts { is_contact_among(cell, tools, from, to, contact) }
      invariant every done in tools[..tools_done] {
        every other in cell.volumes {
          done < cell.tools.size
            and is_clear_or_listed(cell.tools[done], other, motions, cell.margin, contacts)
        }
      }

      invariant every done in cell.volumes[..volumes_done] {
        id < cell.tools.size
          and is_clear_or_listed(cell.tools[id], done, motions, cell.margin, contacts)
      }

      if find_contact(cell.tools[id], volume, motions, cell.margin) is some(contact) {
        contacts.push(contact)
      }
    }
  }

  contacts.sort_by(contact => contact.begins)
  contacts
}

// Gives the earliest contact and the smallest clearance, which may come from different parts.
fn find_contact(tool: Tool, volume: Volume, motions: [Motion], margin: F64) -> Contact? {
  claim if result is none { is_clear_of(tool, volume, motions, margin) }
  claim if result is some(contact) { is_contact_of(contact, tool, volume, motions, margin) }

  var earliest: Tick? = none, clearance = F64.infinity()
  for motions_done, motion in motions {
    invariant every done in motions[..motions_done] {
      every part in tool.parts {
        is_covered(meeting_of(done, tool, part, volume), margin, earliest, clearance)
      }
    }

    invariant if earliest is some(tick) {
      is_some_part_blocked(tool, volume, motions, margin, tick)
        and is_some_parts_clearance(tool, volume, motions, clearance)
    } else {
      clearance == F64.infinity()
    }

    for parts_done, part in tool.parts {
      invariant every done in motions[..motions_done] {
        every other in tool.parts {
          is_covered(meeting_of(done, tool, other, volume), margin, earliest, clearance)
        }
      }

      invariant every done in tool.parts[..parts_done] {
        is_covered(meeting_of(motion, tool, done, volume), margin, earliest, clearance)
      }

      invariant if earliest is some(tick) {
        is_some_part_blocked(tool, volume, motions, margin, tick)
          and is_some_parts_clearance(tool, volume, motions, clearance)
      } else {
        clearance == F64.infinity()
      }

      meeting = Encounter { motion, part: part.placed(tool.mount), volume: volume.solid }
      tick = meeting.first_contact(margin) else continue
      smallest = meeting.smallest_clearance()
      prove identical(meeting, meeting_of(motion, tool, part, volume))
      prove is_some_part_blocked(tool, volume, motions, margin, tick)
      prove is_some_parts_clearance(tool, volume, motions, smallest)
      prove identical(min(clearance, smallest), smallest)
        or (earliest is not none and identical(min(clearance, smallest), clearance))
      earliest = min(tick, earliest else last_tick)
      clearance = min(clearance, smallest)
    }
  }

  Contact {
    tool: tool.name,
    volume: volume.name,
    begins: encounter.fraction(try earliest),
    clearance,
  }
}

spec fn is_verdict_on(cell: Cell, steps: [Step], index: Int, verdict: Verdict) -> Bool {
  opaque

  if index < 0 or index >= steps.size { return false }
  (from, to) = (steps[max(index - 1, 0)].pose, steps[index].pose)
  are_contacts_of(cell, steps[index].attaches, to, to, verdict.mounting_contacts)
    and any tools: List<ToolId> {
      are_attached_tools(steps, index, tools)
        and are_names_of(cell, tools, verdict.tools)
        and are_contacts_of(cell, tools, from, to, verdict.contacts)
    }
}

spec fn are_names_of(cell: Cell, tools: [ToolId], names: [Text]) -> Bool {
  names.size == tools.size
    and every index, id in tools { id < cell.tools.size and names[index] == cell.tools[id].name }
}

// Whether something stops a tool that's attached on the move, or one that's mounted at its end.
spec fn is_blocked_step(cell: Cell, steps: [Step], index: Int) -> Bool {
  opaque

  0 <= index < steps.size and any id, tool in cell.tools {
    (from, to) = (steps[max(index - 1, 0)].pose, steps[index].pose)
    (is_attached(steps, index, id) and is_tool_blocked(cell, tool, from, to))
      or (steps[index].attaches.has(id) and is_tool_blocked(cell, tool, to, to))
  }
}

spec fn is_tool_blocked(cell: Cell, tool: Tool, from: Pose, to: Pose) -> Bool {
  any volume in cell.volumes {
    any tick: Tick {
      is_some_part_blocked(tool, volume, motion.between(from, to), cell.margin, tick)
    }
  }
}

// Whether these are all the contacts that `tools` have on the move, and no others, earliest first.
spec fn are_contacts_of(
  cell: Cell,
  tools: [ToolId],
  from: Pose,
  to: Pose,
  contacts: [Contact],
) -> Bool {
  opaque

  (every contact in contacts { is_contact_among(cell, tools, from, to, contact) })
    and (every id, tool in cell.tools {
      if tools.has(id) {
        every volume in cell.volumes {
          is_clear_or_listed(tool, volume, motion.between(from, to), cell.margin, contacts)
        }
      }
    })
    and every index in 1..contacts.size {
      not (contacts[index].begins < contacts[index - 1].begins)
    }
    and if cell.has_distinct_names() and tools.all_distinct(id => id) {
      has_distinct_pairs(contacts)
    }
}

spec fn has_distinct_pairs(contacts: [Contact]) -> Bool {
  contacts.all_distinct(contact => (contact.tool, contact.volume))
}

spec fn is_contact_among(
  cell: Cell,
  tools: [ToolId],
  from: Pose,
  to: Pose,
  contact: Contact,
) -> Bool {
  opaque

  any id, tool in cell.tools {
    tools.has(id) and any volume in cell.volumes {
      is_contact_of(contact, tool, volume, motion.between(from, to), cell.margin)
    }
  }
}

spec fn is_clear_or_listed(
  tool: Tool,
  volume: Volume,
  motions: [Motion],
  margin: F64,
  contacts: [Contact],
) -> Bool {
  is_clear_of(tool, volume, motions, margin)
    or any contact in contacts { is_contact_of(contact, tool, volume, motions, margin) }
}

// Whether `contact` names the two, and has the earliest start and the least clearance of any part
// of the tool, on any of the motions.
spec fn is_contact_of(
  contact: Contact,
  tool: Tool,
  volume: Volume,
  motions: [Motion],
  margin: F64,
) -> Bool {
  opaque

  contact.tool == tool.name and contact.volume == volume.name and any first: Tick {
    identical(contact.begins, encounter.fraction(first))
      and is_some_part_blocked(tool, volume, motions, margin, first)
      and is_some_parts_clearance(tool, volume, motions, contact.clearance)
      and every motion in motions {
        every part in tool.parts {
          is_covered(meeting_of(motion, tool, part, volume), margin, first, contact.clearance)
        }
      }
  }
}

spec fn is_some_part_blocked(
  tool: Tool,
  volume: Volume,
  motions: [Motion],
  margin: F64,
  tick: Tick,
) -> Bool {
  any motion in motions {
    any part in tool.parts {
      meeting_of(motion, tool, part, volume).is_blocked(tick, margin)
    }
  }
}

spec fn is_some_parts_clearance(
  tool: Tool,
  volume: Volume,
  motions: [Motion],
  clearance: F64,
) -> Bool {
  any motion in motions {
    any part in tool.parts {
      identical(meeting_of(motion, tool, part, volume).smallest_clearance(), clearance)
    }
  }
}

// Whether the part is cleared up to `first`, and either to the end or no closer than `least`.
spec fn is_covered(meeting: Encounter, margin: F64, first: Tick?, least: F64) -> Bool {
  (every tick in 0..(first else last_tick) { meeting.is_cleared(tick, margin) })
    and ((every tick in 0..last_tick { meeting.is_cleared(tick, margin) })
      or not (meeting.smallest_clearance() < least))
}

spec fn meeting_of(motion: Motion, tool: Tool, part: Solid, volume: Volume) -> Encounter {
  Encounter { motion, part: part.placed(tool.mount), volume: volume.solid }
}
