// Approves or rejects each step of a runbook.
pub module

part review_rules, review_proofs

import kinematics/move_path { MovePath }
import kinematics/moves { Move, are_attached_tools, is_move_to }
import model/cell { Cell, Tool, ToolId, Volume }
import model/runbook { Step, is_attached, pivot_of }
import model/solids { Solid }
import ./encounter { Encounter, Tick, last_tick }

// A tool that comes within the margin of a volume. `begins` is a fraction of the move, and
// `clearance` is the smallest distance between the two on the whole move.
pub data Contact { tool: Text, volume: Text, begins: F64, clearance: F64 }

pub data Verdict {
  number: Text,
  tools: List<Text>,                      // those that are attached on the move
  guide: Text? = none,                    // the tool whose tip travels straight
  is_checked_both_ways: Bool = false,     // the move is a half turn, and carries a tool
  contacts: List<Contact>,                // in the order that they begin
  mounting_contacts: List<Contact> = [],  // of the tools that the step mounts, where it mounts them
}

pub fn Verdict.is_approved(self) -> Bool { @contacts.is_empty() and @mounting_contacts.is_empty() }

pub fn check_runbook(cell: Cell, steps: [Step]) -> List<Verdict> {
  // Each step has one verdict, in order and with its own number.
  claim result.size == steps.size
  claim every index, step in steps { result[index].number == step.number }

  // An approved step is safe.
  claim every index, verdict in result {
    if verdict.is_approved() { is_safe_step(cell, steps, index) }
  }

  // A verdict lists exactly the attached tools, the one that guides, and the contacts that they
  // have, and says whether they were checked both ways around.
  claim every index, verdict in result { is_verdict_on(cell, steps, index, verdict) }

  // No step is rejected because of a tool that isn't there.
  claim every index, verdict in result {
    if not verdict.is_approved() { is_blocked_step(cell, steps, index) }
  }

  claim terminates

  var verdicts = List<Verdict>()
  for index, move in moves.plan(steps) {
    invariant verdicts.size == index
    invariant every done, verdict in verdicts { is_verdict_on(cell, steps, done, verdict) }

    verdicts.push(check_step(cell, steps, index, move))
  }

  verdicts
}

fn check_step(cell: Cell, steps: [Step], index: Int, move: Move) -> Verdict {
  proved require is_move_to(steps, index, move)
  claim is_verdict_on(cell, steps, index, result)

  step = steps[index]
  paths = move_path.between(move.from, move.to, move.pivot)
  Verdict {
    number: step.number,
    tools: move.tools.map(id => cell.tools[id].name),
    guide: step.guide.map(guide => cell.tools[guide.tool].name),
    is_checked_both_ways: paths.size > 1 and not move.tools.is_empty(),
    contacts: find_contacts(cell, move.tools, paths),
    mounting_contacts: find_contacts(cell, step.attaches, move_path.standing_still(move.to)),
  }
}

fn find_contacts(cell: Cell, tools: [ToolId], paths: [MovePath]) -> List<Contact> {
  claim are_contacts_of(cell, tools, paths, result)

  var contacts = List<Contact>()
  for index, id in tools {
    invariant are_unsorted_contacts_of(cell, tools[..index], paths, contacts)

    add_tool_contacts(edit contacts, cell, cell.tools[id], paths)
  }

  contacts.sort_by(contact => contact.begins)
  contacts
}

fn add_tool_contacts(edit contacts: List<Contact>, cell: Cell, tool: Tool, paths: [MovePath]) {
  claim adds_contacts_of(cell, tool, cell.volumes, paths, old contacts, contacts)

  for index, volume in cell.volumes {
    invariant adds_contacts_of(cell, tool, cell.volumes[..index], paths, old contacts, contacts)

    if find_contact(tool, volume, paths, cell.margin) is some(contact) { contacts.push(contact) }
  }
}

// Gives the earliest contact and the smallest clearance, which may come from different parts.
fn find_contact(tool: Tool, volume: Volume, paths: [MovePath], margin: F64) -> Contact? {
  claim if result is none { is_clear_of(tool, volume, paths, margin) }
  claim if result is some(contact) { is_contact_of(contact, tool, volume, paths, margin) }

  var earliest: Tick? = none, clearance = F64.infinity()
  for paths_done, path in paths {
    invariant are_paths_covered(tool, volume, paths[..paths_done], margin, earliest, clearance)
    invariant are_from_parts(tool, volume, paths, margin, earliest, clearance)

    for parts_done, part in tool.parts {
      invariant are_paths_covered(tool, volume, paths[..paths_done], margin, earliest, clearance)
      invariant are_from_parts(tool, volume, paths, margin, earliest, clearance)
      invariant every done in tool.parts[..parts_done] {
        is_covered(meeting_of(path, tool, done, volume), margin, earliest, clearance)
      }

      meeting = Encounter { path, part: part.placed(tool.mount), volume: volume.solid }
      tick = meeting.first_contact(margin) else continue
      smallest = meeting.smallest_clearance()

      // Whichever of the old and new figures are kept, each is still some part's own.
      prove identical(meeting, meeting_of(path, tool, part, volume))
      prove is_some_part_blocked(tool, volume, paths, margin, tick)
      prove is_some_parts_clearance(tool, volume, paths, smallest)
      prove identical(min(clearance, smallest), smallest)
        or (earliest is not none and identical(min(clearance, smallest), clearance))

      earliest = min(tick, earliest else last_tick)
      clearance = min(clearance, smallest)
    }
  }

  Contact {
    tool: tool.name,
    volume: volume.name,
    begins: encounter.fraction(try earliest),
    clearance,
  }
}
