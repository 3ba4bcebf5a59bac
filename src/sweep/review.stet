// Approves or rejects each step of a runbook.
pub module

part review_rules

import kinematics/move_path { MovePath }
import kinematics/moves { are_attached_tools }
import model/cell { Cell, Tool, ToolId, Volume }
import model/runbook { Step, is_attached, pivot_of }
import model/solids { Solid }
import ./encounter { Encounter, Tick, last_tick }

// A tool that comes within the margin of a volume. `begins` is a fraction of the move, and
// `clearance` is the smallest distance between the two on the whole move.
pub data Contact { tool: Text, volume: Text, begins: F64, clearance: F64 }

pub data Verdict {
  number: Text,
  tools: List<Text>,                      // those that are attached on the move
  guide: Text? = none,                    // the tool whose tip travels straight
  is_checked_both_ways: Bool = false,     // the move is a half turn, and carries a tool
  contacts: List<Contact>,                // in the order that they begin
  mounting_contacts: List<Contact> = [],  // of the tools that the step mounts, where it mounts them
}

pub fn Verdict.is_approved(self) -> Bool { @contacts.is_empty() and @mounting_contacts.is_empty() }

pub fn check_runbook(cell: Cell, steps: [Step]) -> List<Verdict> {
  // Each step has one verdict, in order and with its own number.
  claim result.size == steps.size
  claim every index, step in steps { result[index].number == step.number }
  claim every index, verdict in result {
    if verdict.is_approved() { is_safe_step(cell, steps, index) }
  }

  // A verdict lists exactly the attached tools, the one that guides, and the contacts that they
  // have, and says whether they were checked both ways around.
  claim every index, verdict in result { is_verdict_on(cell, steps, index, verdict) }

  // No step is rejected because of a tool that isn't there.
  claim every index, verdict in result {
    if not verdict.is_approved() { is_blocked_step(cell, steps, index) }
  }

  claim terminates

  var verdicts = List<Verdict>()
  for index, move in moves.plan(steps) {
    invariant verdicts.size == index
    invariant every done, verdict in verdicts {
      verdict.number == steps[done].number
        and if verdict.is_approved() { is_safe_step(cell, steps, done) }
    }

    invariant every done, verdict in verdicts { is_verdict_on(cell, steps, done, verdict) }
    invariant every done, verdict in verdicts {
      if not verdict.is_approved() { is_blocked_step(cell, steps, done) }
    }

    moving = move_path.between(move.from, move.to, move.pivot)
    mounting = move_path.between(move.to, move.to)
    verdict = Verdict {
      number: steps[index].number,
      tools: move.tools.map(id => cell.tools[id].name),
      guide: steps[index].guide.map(guide => cell.tools[guide.tool].name),
      is_checked_both_ways: moving.size > 1 and not move.tools.is_empty(),
      contacts: find_contacts(cell, move.tools, moving),
      mounting_contacts: find_contacts(cell, steps[index].attaches, mounting),
    }

    prove are_attached_tools(steps, index, move.tools)
    prove are_names_of(cell, move.tools, verdict.tools)
    prove is_verdict_on(cell, steps, index, verdict)
    prove if verdict.contacts.size > 0 {
      is_contact_among(cell, move.tools, moving, verdict.contacts[0])
    }

    prove if verdict.mounting_contacts.size > 0 {
      is_contact_among(cell, steps[index].attaches, mounting, verdict.mounting_contacts[0])
    }

    prove if not verdict.is_approved() { is_blocked_step(cell, steps, index) }
    verdicts.push(verdict)
  }

  verdicts
}

fn find_contacts(cell: Cell, tools: [ToolId], paths: [MovePath]) -> List<Contact> {
  claim if result.is_empty() {
    every id, tool in cell.tools {
      if tools.has(id) { is_tool_clear(cell, tool, paths) }
    }
  }

  claim are_contacts_of(cell, tools, paths, result)

  var contacts = List<Contact>()
  spec are_distinct = cell.has_distinct_names() and tools.all_distinct(id => id)
  for tools_done, id in tools {
    invariant if are_distinct { has_distinct_pairs(contacts) }
    invariant every contact in contacts {
      any done in tools[..tools_done] {
        done < cell.tools.size and contact.tool == cell.tools[done].name
      }
    }

    invariant every contact in contacts { is_contact_among(cell, tools, paths, contact) }
    invariant every done in tools[..tools_done] {
      every volume in cell.volumes {
        done < cell.tools.size
          and is_clear_or_listed(cell.tools[done], volume, paths, cell.margin, contacts)
      }
    }

    for volumes_done, volume in cell.volumes {
      invariant if are_distinct { has_distinct_pairs(contacts) }
      invariant every contact in contacts {
        (any done in tools[..tools_done] {
          done < cell.tools.size and contact.tool == cell.tools[done].name
        })
          or (id < cell.tools.size
            and contact.tool == cell.tools[id].name
            and any done in cell.volumes[..volumes_done] { contact.volume == done.name })
      }

      invariant every contact in contacts { is_contact_among(cell, tools, paths, contact) }
      invariant every done in tools[..tools_done] {
        every other in cell.volumes {
          done < cell.tools.size
            and is_clear_or_listed(cell.tools[done], other, paths, cell.margin, contacts)
        }
      }

      invariant every done in cell.volumes[..volumes_done] {
        id < cell.tools.size
          and is_clear_or_listed(cell.tools[id], done, paths, cell.margin, contacts)
      }

      if find_contact(cell.tools[id], volume, paths, cell.margin) is some(contact) {
        contacts.push(contact)
      }
    }
  }

  contacts.sort_by(contact => contact.begins)
  contacts
}

// Gives the earliest contact and the smallest clearance, which may come from different parts.
fn find_contact(tool: Tool, volume: Volume, paths: [MovePath], margin: F64) -> Contact? {
  claim if result is none { is_clear_of(tool, volume, paths, margin) }
  claim if result is some(contact) { is_contact_of(contact, tool, volume, paths, margin) }

  var earliest: Tick? = none, clearance = F64.infinity()
  for paths_done, path in paths {
    invariant every done in paths[..paths_done] {
      every part in tool.parts {
        is_covered(meeting_of(done, tool, part, volume), margin, earliest, clearance)
      }
    }

    invariant if earliest is some(tick) {
      is_some_part_blocked(tool, volume, paths, margin, tick)
        and is_some_parts_clearance(tool, volume, paths, clearance)
    } else {
      clearance == F64.infinity()
    }

    for parts_done, part in tool.parts {
      invariant every done in paths[..paths_done] {
        every other in tool.parts {
          is_covered(meeting_of(done, tool, other, volume), margin, earliest, clearance)
        }
      }

      invariant every done in tool.parts[..parts_done] {
        is_covered(meeting_of(path, tool, done, volume), margin, earliest, clearance)
      }

      invariant if earliest is some(tick) {
        is_some_part_blocked(tool, volume, paths, margin, tick)
          and is_some_parts_clearance(tool, volume, paths, clearance)
      } else {
        clearance == F64.infinity()
      }

      meeting = Encounter { path, part: part.placed(tool.mount), volume: volume.solid }
      tick = meeting.first_contact(margin) else continue
      smallest = meeting.smallest_clearance()
      prove identical(meeting, meeting_of(path, tool, part, volume))
      prove is_some_part_blocked(tool, volume, paths, margin, tick)
      prove is_some_parts_clearance(tool, volume, paths, smallest)
      prove identical(min(clearance, smallest), smallest)
        or (earliest is not none and identical(min(clearance, smallest), clearance))
      earliest = min(tick, earliest else last_tick)
      clearance = min(clearance, smallest)
    }
  }

  Contact {
    tool: tool.name,
    volume: volume.name,
    begins: encounter.fraction(try earliest),
    clearance,
  }
}
