// The terms that the claims in review.stet use. None of this is built into the program.
part of review

// Each way that the arm might get to the step at `index`, from where the step before left it.
spec fn paths_to(steps: [Step], index: Int) -> List<MovePath> {
  step = steps.get(index) else return []
  move_path.between(steps[max(index - 1, 0)].pose, step.pose, pivot_of(step))
}

spec fn standing_at(step: Step) -> List<MovePath> { move_path.between(step.pose, step.pose) }

// Whether each tool that's attached on the move to the step at `index` is clear of each volume, and
// so is each tool that's mounted there.
spec fn is_safe_step(cell: Cell, steps: [Step], index: Int) -> Bool {
  0 <= index < steps.size and every id, tool in cell.tools {
    (if is_attached(steps, index, id) { is_tool_clear(cell, tool, paths_to(steps, index)) })
      and (if steps[index].attaches.has(id) {
        is_tool_clear(cell, tool, standing_at(steps[index]))
      })
  }
}

spec fn is_tool_clear(cell: Cell, tool: Tool, paths: [MovePath]) -> Bool {
  every volume in cell.volumes { is_clear_of(tool, volume, paths, cell.margin) }
}

// Whether each part of the tool is cleared for every tick of each path.
spec fn is_clear_of(tool: Tool, volume: Volume, paths: [MovePath], margin: F64) -> Bool {
  every path in paths {
    every part in tool.parts {
      every tick in 0..last_tick {
        meeting_of(path, tool, part, volume).is_cleared(tick, margin)
      }
    }
  }
}

// Whether `verdict` has the step's number, names the attached tools and the one that guides, has
// their contacts and those of the mounted ones, and says whether any was checked on two paths.
spec fn is_verdict_on(cell: Cell, steps: [Step], index: Int, verdict: Verdict) -> Bool {
  opaque

  if index < 0 or index >= steps.size { return false }
  verdict.number == steps[index].number
    and are_contacts_of(
      cell,
      steps[index].attaches,
      standing_at(steps[index]),
      verdict.mounting_contacts,
    )
    and is_name_of_guide(cell, steps[index], verdict.guide)
    and any tools: List<ToolId> {
      are_attached_tools(steps, index, tools)
        and are_names_of(cell, tools, verdict.tools)
        and verdict.is_checked_both_ways == (tools.size > 0 and paths_to(steps, index).size == 2)
        and are_contacts_of(cell, tools, paths_to(steps, index), verdict.contacts)
    }
}

spec fn is_name_of_guide(cell: Cell, step: Step, name: Text?) -> Bool {
  guide = step.guide else return name is none
  guide.tool < cell.tools.size and name == cell.tools[guide.tool].name
}

spec fn are_names_of(cell: Cell, tools: [ToolId], names: [Text]) -> Bool {
  names.size == tools.size
    and every index, id in tools { id < cell.tools.size and names[index] == cell.tools[id].name }
}

// Whether something stops a tool that's attached on the move, or one that's mounted at its end.
spec fn is_blocked_step(cell: Cell, steps: [Step], index: Int) -> Bool {
  opaque

  0 <= index < steps.size and any id, tool in cell.tools {
    (is_attached(steps, index, id) and is_tool_blocked(cell, tool, paths_to(steps, index)))
      or (steps[index].attaches.has(id) and is_tool_blocked(cell, tool, standing_at(steps[index])))
  }
}

spec fn is_tool_blocked(cell: Cell, tool: Tool, paths: [MovePath]) -> Bool {
  any volume in cell.volumes {
    any tick: Tick { is_some_part_blocked(tool, volume, paths, cell.margin, tick) }
  }
}

// Whether these are all the contacts that `tools` have on the move, and no others, earliest first.
spec fn are_contacts_of(
  cell: Cell,
  tools: [ToolId],
  paths: [MovePath],
  contacts: [Contact],
) -> Bool {
  opaque

  are_unsorted_contacts_of(cell, tools, paths, contacts) and every index in 1..contacts.size {
    not (contacts[index].begins < contacts[index - 1].begins)
  }
}

// The same, but in any order.
spec fn are_unsorted_contacts_of(
  cell: Cell,
  tools: [ToolId],
  paths: [MovePath],
  contacts: [Contact],
) -> Bool {
  (every contact in contacts { is_contact_among(cell, tools, paths, contact) })
    and (every id, tool in cell.tools {
      if tools.has(id) {
        every volume in cell.volumes {
          is_clear_or_listed(tool, volume, paths, cell.margin, contacts)
        }
      }
    })
    and if cell.has_distinct_names() and tools.all_distinct(id => id) {
      has_distinct_pairs(contacts)
    }
}

spec fn has_distinct_pairs(contacts: [Contact]) -> Bool {
  contacts.all_distinct(contact => (contact.tool, contact.volume))
}

spec fn is_contact_among(cell: Cell, tools: [ToolId], paths: [MovePath], contact: Contact) -> Bool {
  opaque

  any id, tool in cell.tools {
    tools.has(id)
      and any volume in cell.volumes { is_contact_of(contact, tool, volume, paths, cell.margin) }
  }
}

spec fn is_clear_or_listed(
  tool: Tool,
  volume: Volume,
  paths: [MovePath],
  margin: F64,
  contacts: [Contact],
) -> Bool {
  is_clear_of(tool, volume, paths, margin)
    or any contact in contacts { is_contact_of(contact, tool, volume, paths, margin) }
}

// Whether `contact` names the two, and has the earliest start and the least clearance of any part
// of the tool, on any of the paths.
spec fn is_contact_of(
  contact: Contact,
  tool: Tool,
  volume: Volume,
  paths: [MovePath],
  margin: F64,
) -> Bool {
  opaque

  contact.tool == tool.name and contact.volume == volume.name and any first: Tick {
    identical(contact.begins, encounter.fraction(first))
      and is_some_part_blocked(tool, volume, paths, margin, first)
      and is_some_parts_clearance(tool, volume, paths, contact.clearance)
      and every path in paths {
        every part in tool.parts {
          is_covered(meeting_of(path, tool, part, volume), margin, first, contact.clearance)
        }
      }
  }
}

spec fn is_some_part_blocked(
  tool: Tool,
  volume: Volume,
  paths: [MovePath],
  margin: F64,
  tick: Tick,
) -> Bool {
  any path in paths {
    any part in tool.parts {
      meeting_of(path, tool, part, volume).is_blocked(tick, margin)
    }
  }
}

spec fn is_some_parts_clearance(
  tool: Tool,
  volume: Volume,
  paths: [MovePath],
  clearance: F64,
) -> Bool {
  any path in paths {
    any part in tool.parts {
      identical(meeting_of(path, tool, part, volume).smallest_clearance(), clearance)
    }
  }
}

// Whether the part is cleared up to `first`, and either to the end or no closer than `least`.
spec fn is_covered(meeting: Encounter, margin: F64, first: Tick?, least: F64) -> Bool {
  (every tick in 0..(first else last_tick) { meeting.is_cleared(tick, margin) })
    and ((every tick in 0..last_tick { meeting.is_cleared(tick, margin) })
      or not (meeting.smallest_clearance() < least))
}

spec fn meeting_of(path: MovePath, tool: Tool, part: Solid, volume: Volume) -> Encounter {
  Encounter { path, part: part.placed(tool.mount), volume: volume.solid }
}
