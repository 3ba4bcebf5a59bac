// Writes the verdicts for a person to read.
pub module

part report_rules

import printf
import sweep/review { Contact, Verdict }

// `left_out` names the volumes that weren't checked.
pub fn render(margin: F64, verdicts: [Verdict], left_out: [Text] = []) -> Text {
  // Under the heading, each volume that's left out has one line. Between those and the summary,
  // each verdict has one line and then one for each contact.
  claim is_report_on(verdicts, left_out, result.parts('\n'))

  // Whatever the names are, no other line can be taken for a step's, or for a volume's that's left
  // out.
  claim result.parts('\n').count(line => line.starts_with("Step ")) == verdicts.size
  claim result.parts('\n').count(line => line.starts_with("Left out ")) == left_out.size

  top = top_lines(margin, left_out)
  body = body_lines(verdicts)
  bottom = bottom_lines(verdicts, left_out.size)
  as_text(top + body + bottom)
}

fn top_lines(margin: F64, left_out: [Text]) -> List<Text> {
  claim is_top_for(left_out, result)
  claim is_section(result, step_count: 0, left_out_count: left_out.size)

  heading = "Tools must stay more than {margin} mm from every keep-out volume."
  notices = left_out.map(name => "Left out of this check: {printable(name)}")

  // Each notice counts as one that's left out, and none as a step.
  prove every line in notices {
    line.starts_with("Left out ") and not line.starts_with("Step ")
  }

  prove notices.count(line => line.starts_with("Left out ")) == left_out.size
  prove notices.count(line => line.starts_with("Step ")) == 0
  [heading] + notices + [""]
}

fn body_lines(verdicts: [Verdict]) -> List<Text> {
  claim are_entries_for(verdicts, result)
  claim is_section(result, step_count: verdicts.size, left_out_count: 0)

  var lines = List<Text>()
  for index, verdict in verdicts {
    invariant are_entries_for(verdicts[..index], lines)
    invariant is_section(lines, step_count: index, left_out_count: 0)

    lines += entry(verdict)
  }

  lines
}

fn bottom_lines(verdicts: [Verdict], left_out_count: Size) -> List<Text> {
  claim is_bottom_for(verdicts, result)
  claim is_section(result, step_count: 0, left_out_count: 0)

  ["", summary_line(verdicts, left_out_count)]
}

fn as_text(lines: [Text]) -> Text {
  proved require every line in lines { not line.has('\n') }
  claim result.parts('\n') == lines + [""]

  var text = ""
  for index, line in lines {
    invariant text.parts('\n') == lines[..index] + [""]
    invariant index == 0 or text.ends_with("\n")

    spec before = text
    text.add("{line}\n")
    proof parts_join(line.bytes, '\n', "")
    proof if index > 0 {
      parts_join(before.bytes[..before.size - 1], '\n', "")
      parts_join(before.bytes[..before.size - 1], '\n', line.bytes + ['\n'])
    }
  }

  text
}

fn entry(verdict: Verdict) -> List<Text> {
  claim is_entry_for(verdict, result)
  claim is_section(result, step_count: 1, left_out_count: 0)

  contacts = verdict.contacts.map(contact_line) + verdict.mounting_contacts.map(mounting_line)

  // A contact's line is indented, so it can't be taken for any other kind.
  prove every line in contacts {
    not line.starts_with("Step ") and not line.starts_with("Left out ")
  }

  prove is_section(contacts, step_count: 0, left_out_count: 0)
  [step_line(verdict)] + contacts
}

// Names come from the cell file, and mustn't be able to forge a line or redraw the terminal.
fn printable(text: Str) -> Text { printf.replace_control_chars(text) }

fn step_line(verdict: Verdict) -> Text {
  claim is_section([result], step_count: 1, left_out_count: 0)

  outcome = if verdict.is_approved() { "approved" } else { "REJECTED" }
  tools = printable(tool_list(verdict.tools))
  guide = if verdict.guide is some(name) { "; guided by the tip of {printable(name)}" } else { "" }
  turn = if verdict.is_checked_both_ways { "; a half turn, checked both ways around" } else { "" }
  "Step {printable(verdict.number)}: {outcome}, carrying {tools}{guide}{turn}"
}

fn tool_list(names: [Text]) -> Text {
  if names.is_empty() { "no tool" } else { names.join(", ") }
}

fn contact_line(contact: Contact) -> Text {
  describe(contact, "at {(contact.begins * 100.0).to_fixed(1)}% of the move")
}

fn mounting_line(contact: Contact) -> Text { describe(contact, "as the tool is mounted") }

fn describe(contact: Contact, onset: Str) -> Text {
  claim result.starts_with("  ") and not result.has('\n')

  clearance = "smallest clearance {contact.clearance.to_fixed(2)} mm"
  "  " + printable("{contact.tool} and {contact.volume}: contact begins {onset}, {clearance}")
}

fn summary_line(verdicts: [Verdict], left_out_count: Size) -> Text {
  approved = verdicts.count(verdict => verdict.is_approved())
  outcome = if approved == verdicts.size { "approved" } else { "REJECTED" }
  steps = verdicts.size.with_noun("step", "steps")
  volumes = left_out_count.with_noun("volume", "volumes")
  caveat = if left_out_count == 0 { "" } else { ", with {volumes} left out" }
  "Runbook {outcome}: {approved.with_commas()} of {steps} approved{caveat}."
}
