// The steps of the proofs in review.stet. No claim that callers rely on names any of this.
part of review

// Whether `after` is `before`, followed by all the contacts of the tool with `volumes`, and no
// others.
spec fn adds_contacts_of(
  cell: Cell,
  tool: Tool,
  volumes: [Volume],
  paths: [MovePath],
  before: [Contact],
  after: [Contact],
) -> Bool {
  if after.size < before.size { return false }
  added = after[before.size..]
  identical(after[..before.size], before)
    and (every contact in added {
      any volume in volumes { is_contact_of(contact, tool, volume, paths, cell.margin) }
    })
    and (every volume in volumes { is_clear_or_listed(tool, volume, paths, cell.margin, added) })
    and if cell.has_distinct_names() { added.all_distinct(contact => contact.volume) }
}

// Whether each part of the tool is covered on each of these paths.
spec fn are_paths_covered(
  tool: Tool,
  volume: Volume,
  paths: [MovePath],
  margin: F64,
  first: Tick?,
  least: F64,
) -> Bool {
  every path in paths {
    every part in tool.parts {
      is_covered(meeting_of(path, tool, part, volume), margin, first, least)
    }
  }
}

// Whether `first` and `least` each come from some part of the tool, unless nothing is found yet.
spec fn are_from_parts(
  tool: Tool,
  volume: Volume,
  paths: [MovePath],
  margin: F64,
  first: Tick?,
  least: F64,
) -> Bool {
  tick = first else return least == F64.infinity()
  is_some_part_blocked(tool, volume, paths, margin, tick)
    and is_some_parts_clearance(tool, volume, paths, least)
}

// This and the next give `check_runbook` its claims on safe and blocked steps, from
// `is_verdict_on`.
proof fn approved_step_is_safe(cell: Cell, steps: [Step], index: Int, verdict: Verdict) {
  about is_verdict_on(cell, steps, index, verdict)

  require is_verdict_on(cell, steps, index, verdict)

  claim if verdict.is_approved() { is_safe_step(cell, steps, index) }
}

proof fn rejected_step_is_blocked(cell: Cell, steps: [Step], index: Int, verdict: Verdict) {
  about is_verdict_on(cell, steps, index, verdict)

  require is_verdict_on(cell, steps, index, verdict)

  claim if not verdict.is_approved() { is_blocked_step(cell, steps, index) }

  // The first contact, on the move or at the mounting, names a tool that's blocked.
  if verdict.contacts.size > 0 {
    contact_blocks_its_tool(cell, paths_to(steps, index), verdict.contacts[0])
  }

  if verdict.mounting_contacts.size > 0 {
    contact_blocks_its_tool(cell, standing_at(steps[index]), verdict.mounting_contacts[0])
  }
}

proof fn contact_blocks_its_tool(cell: Cell, paths: [MovePath], contact: Contact) {
  claim every tools: List<ToolId> {
    if is_contact_among(cell, tools, paths, contact) {
      any id, tool in cell.tools { tools.has(id) and is_tool_blocked(cell, tool, paths) }
    }
  }
}
