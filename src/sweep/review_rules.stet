// The terms that the claims in review.stet use. None of this is built into the program.
part of review

// Whether each tool that's attached on the move to the step at `index` is clear of each volume, and
// so is each tool that's mounted there.
spec fn is_safe_step(cell: Cell, steps: [Step], index: Int) -> Bool {
  0 <= index < steps.size and every id, tool in cell.tools {
    (from, to) = (steps[max(index - 1, 0)].pose, steps[index].pose)
    (if is_attached(steps, index, id) { is_tool_clear(cell, tool, from, to) })
      and (if steps[index].attaches.has(id) { is_tool_clear(cell, tool, to, to) })
  }
}

spec fn is_tool_clear(cell: Cell, tool: Tool, from: Pose, to: Pose) -> Bool {
  every volume in cell.volumes {
    is_clear_of(tool, volume, motion.between(from, to), cell.margin)
  }
}

// Whether each part of the tool is cleared for every tick of each motion.
spec fn is_clear_of(tool: Tool, volume: Volume, motions: [Motion], margin: F64) -> Bool {
  every motion in motions {
    every part in tool.parts {
      every tick in 0..last_tick {
        Encounter { motion, part: part.placed(tool.mount), volume: volume.solid }.is_cleared(
          tick, margin,
        )
      }
    }
  }
}

// Whether `verdict` names the attached tools, and has their contacts and those of the mounted ones.
spec fn is_verdict_on(cell: Cell, steps: [Step], index: Int, verdict: Verdict) -> Bool {
  opaque

  if index < 0 or index >= steps.size { return false }
  (from, to) = (steps[max(index - 1, 0)].pose, steps[index].pose)
  are_contacts_of(cell, steps[index].attaches, to, to, verdict.mounting_contacts)
    and any tools: List<ToolId> {
      are_attached_tools(steps, index, tools)
        and are_names_of(cell, tools, verdict.tools)
        and are_contacts_of(cell, tools, from, to, verdict.contacts)
    }
}

spec fn are_names_of(cell: Cell, tools: [ToolId], names: [Text]) -> Bool {
  names.size == tools.size
    and every index, id in tools { id < cell.tools.size and names[index] == cell.tools[id].name }
}

// Whether something stops a tool that's attached on the move, or one that's mounted at its end.
spec fn is_blocked_step(cell: Cell, steps: [Step], index: Int) -> Bool {
  opaque

  0 <= index < steps.size and any id, tool in cell.tools {
    (from, to) = (steps[max(index - 1, 0)].pose, steps[index].pose)
    (is_attached(steps, index, id) and is_tool_blocked(cell, tool, from, to))
      or (steps[index].attaches.has(id) and is_tool_blocked(cell, tool, to, to))
  }
}

spec fn is_tool_blocked(cell: Cell, tool: Tool, from: Pose, to: Pose) -> Bool {
  any volume in cell.volumes {
    any tick: Tick {
      is_some_part_blocked(tool, volume, motion.between(from, to), cell.margin, tick)
    }
  }
}

// Whether these are all the contacts that `tools` have on the move, and no others, earliest first.
spec fn are_contacts_of(
  cell: Cell,
  tools: [ToolId],
  from: Pose,
  to: Pose,
  contacts: [Contact],
) -> Bool {
  opaque

  (every contact in contacts { is_contact_among(cell, tools, from, to, contact) })
    and (every id, tool in cell.tools {
      if tools.has(id) {
        every volume in cell.volumes {
          is_clear_or_listed(tool, volume, motion.between(from, to), cell.margin, contacts)
        }
      }
    })
    and every index in 1..contacts.size {
      not (contacts[index].begins < contacts[index - 1].begins)
    }
    and if cell.has_distinct_names() and tools.all_distinct(id => id) {
      has_distinct_pairs(contacts)
    }
}

spec fn has_distinct_pairs(contacts: [Contact]) -> Bool {
  contacts.all_distinct(contact => (contact.tool, contact.volume))
}

spec fn is_contact_among(
  cell: Cell,
  tools: [ToolId],
  from: Pose,
  to: Pose,
  contact: Contact,
) -> Bool {
  opaque

  any id, tool in cell.tools {
    tools.has(id) and any volume in cell.volumes {
      is_contact_of(contact, tool, volume, motion.between(from, to), cell.margin)
    }
  }
}

spec fn is_clear_or_listed(
  tool: Tool,
  volume: Volume,
  motions: [Motion],
  margin: F64,
  contacts: [Contact],
) -> Bool {
  is_clear_of(tool, volume, motions, margin)
    or any contact in contacts { is_contact_of(contact, tool, volume, motions, margin) }
}

// Whether `contact` names the two, and has the earliest start and the least clearance of any part
// of the tool, on any of the motions.
spec fn is_contact_of(
  contact: Contact,
  tool: Tool,
  volume: Volume,
  motions: [Motion],
  margin: F64,
) -> Bool {
  opaque

  contact.tool == tool.name and contact.volume == volume.name and any first: Tick {
    identical(contact.begins, encounter.fraction(first))
      and is_some_part_blocked(tool, volume, motions, margin, first)
      and is_some_parts_clearance(tool, volume, motions, contact.clearance)
      and every motion in motions {
        every part in tool.parts {
          is_covered(meeting_of(motion, tool, part, volume), margin, first, contact.clearance)
        }
      }
  }
}

spec fn is_some_part_blocked(
  tool: Tool,
  volume: Volume,
  motions: [Motion],
  margin: F64,
  tick: Tick,
) -> Bool {
  any motion in motions {
    any part in tool.parts {
      meeting_of(motion, tool, part, volume).is_blocked(tick, margin)
    }
  }
}

spec fn is_some_parts_clearance(
  tool: Tool,
  volume: Volume,
  motions: [Motion],
  clearance: F64,
) -> Bool {
  any motion in motions {
    any part in tool.parts {
      identical(meeting_of(motion, tool, part, volume).smallest_clearance(), clearance)
    }
  }
}

// Whether the part is cleared up to `first`, and either to the end or no closer than `least`.
spec fn is_covered(meeting: Encounter, margin: F64, first: Tick?, least: F64) -> Bool {
  (every tick in 0..(first else last_tick) { meeting.is_cleared(tick, margin) })
    and ((every tick in 0..last_tick { meeting.is_cleared(tick, margin) })
      or not (meeting.smallest_clearance() < least))
}

spec fn meeting_of(motion: Motion, tool: Tool, part: Solid, volume: Volume) -> Encounter {
  Encounter { motion, part: part.placed(tool.mount), volume: volume.solid }
}
