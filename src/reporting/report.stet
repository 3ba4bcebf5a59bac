// Writes the verdicts for a person to read.
pub module

import printf
import sweep/review { Contact, Verdict }

// `left_out` names the volumes that weren't checked.
pub fn render(margin: F64, verdicts: [Verdict], left_out: [Text] = []) -> Text {
  // Under the heading, each volume that's left out has one line. Between those and the summary,
  // each verdict has one line and then one for each contact.
  claim is_report_on(verdicts, left_out, result.parts('\n'))

  // Whatever the names are, no other line can be taken for a step's, or for a volume's that's left
  // out.
  claim result.parts('\n').count(line => line.starts_with("Step ")) == verdicts.size
  claim result.parts('\n').count(line => line.starts_with("Left out ")) == left_out.size

  var body = List<Text>()
  for index, verdict in verdicts {
    invariant are_entries_for(verdicts[..index], body)
    invariant body.count(line => line.starts_with("Step ")) == index
    invariant every line in body { not line.has('\n') and not line.starts_with("Left out ") }

    body += entry(verdict)
  }

  top = top_lines(margin, left_out)
  bottom: List<Text> = ["", summary_line(verdicts, left_out.size)]
  prove bottom.count(line => line.starts_with("Step ")) == 0
  prove bottom.count(line => line.starts_with("Left out ")) == 0
  prove body.count(line => line.starts_with("Left out ")) == 0
  lines = top + body + bottom
  prove lines.count(line => line.starts_with("Step ")) == verdicts.size
  prove lines.count(line => line.starts_with("Left out ")) == left_out.size
  prove is_top_for(left_out, (lines + [""])[..2 + left_out.size])
  prove are_entries_for(verdicts, (lines + [""])[2 + left_out.size..lines.size - 2])
  prove is_report_on(verdicts, left_out, lines + [""])
  as_text(lines)
}

fn top_lines(margin: F64, left_out: [Text]) -> List<Text> {
  claim is_top_for(left_out, result)
  claim result.count(line => line.starts_with("Left out ")) == left_out.size
  claim result.count(line => line.starts_with("Step ")) == 0
  claim every line in result { not line.has('\n') }

  heading = "Tools must stay more than {margin} mm from every keep-out volume."
  notices = left_out.map(name => "Left out of this check: {printable(name)}")
  prove every line in notices {
    line.starts_with("Left out ") and not line.starts_with("Step ")
  }

  prove notices.count(line => line.starts_with("Left out ")) == left_out.size
  prove notices.count(line => line.starts_with("Step ")) == 0
  [heading] + notices + [""]
}

fn as_text(lines: [Text]) -> Text {
  proved require every line in lines { not line.has('\n') }
  claim result.parts('\n') == lines + [""]

  var text = ""
  for index, line in lines {
    invariant text.parts('\n') == lines[..index] + [""]
    invariant index == 0 or text.ends_with("\n")

    spec before = text
    text.add("{line}\n")
    proof parts_join(line.bytes, '\n', "")
    proof if index > 0 {
      parts_join(before.bytes[..before.size - 1], '\n', "")
      parts_join(before.bytes[..before.size - 1], '\n', line.bytes + ['\n'])
    }
  }

  text
}

fn entry(verdict: Verdict) -> List<Text> {
  claim is_entry_for(verdict, result)
  claim result.count(line => line.starts_with("Step ")) == 1
  claim every line in result { not line.has('\n') and not line.starts_with("Left out ") }

  [step_line(verdict)]
    + verdict.contacts.map(contact_line)
    + verdict.mounting_contacts.map(mounting_line)
}

// Names come from the cell file, and mustn't be able to forge a line or redraw the terminal.
fn printable(text: Str) -> Text { printf.replace_control_chars(text) }

fn step_line(verdict: Verdict) -> Text {
  outcome = if verdict.is_approved() { "approved" } else { "REJECTED" }
  tools = printable(tool_list(verdict.tools))
  guide = if verdict.guide is some(name) { "; guided by the tip of {printable(name)}" } else { "" }
  turn = if verdict.is_checked_both_ways { "; a half turn, checked both ways around" } else { "" }
  "Step {printable(verdict.number)}: {outcome}, carrying {tools}{guide}{turn}"
}

fn tool_list(names: [Text]) -> Text {
  claim if not names.is_empty() { result == names.join(", ") }

  if names.is_empty() { "no tool" } else { names.join(", ") }
}

fn contact_line(contact: Contact) -> Text {
  describe(contact, "at {(contact.begins * 100.0).to_fixed(1)}% of the move")
}

fn mounting_line(contact: Contact) -> Text { describe(contact, "as the tool is mounted") }

fn describe(contact: Contact, onset: Str) -> Text {
  claim result.starts_with("  ") and not result.has('\n')

  clearance = "smallest clearance {contact.clearance.to_fixed(2)} mm"
  "  " + printable("{contact.tool} and {contact.volume}: contact begins {onset}, {clearance}")
}

fn summary_line(verdicts: [Verdict], left_out_count: Size) -> Text {
  approved = verdicts.count(verdict => verdict.is_approved())
  outcome = if approved == verdicts.size { "approved" } else { "REJECTED" }
  steps = verdicts.size.with_noun("step", "steps")
  volumes = left_out_count.with_noun("volume", "volumes")
  caveat = if left_out_count == 0 { "" } else { ", with {volumes} left out" }
  "Runbook {outcome}: {approved.with_commas()} of {steps} approved{caveat}."
}

// The rest of this file says what a report holds, for the claims on `render`.

// `lines` ends with an empty one, which is what follows the last line break.
pub spec fn is_report_on(verdicts: [Verdict], left_out: [Text], lines: [[u8]]) -> Bool {
  lines.size >= 5 + left_out.size
    and lines[lines.size - 1] == ""
    and is_top_for(left_out, lines[..2 + left_out.size])
    and are_entries_for(verdicts, lines[2 + left_out.size..lines.size - 3])
    and lines[lines.size - 2].starts_with(
      if verdicts.all(verdict => verdict.is_approved()) {
        "Runbook approved: "
      } else {
        "Runbook REJECTED: "
      }
    )
}

spec fn is_top_for(left_out: [Text], lines: [[u8]]) -> Bool {
  lines.size == 2 + left_out.size
    and lines[1 + left_out.size] == ""
    and every index, name in left_out {
      lines[1 + index] == "Left out of this check: " + printf.replace_control_chars(name).bytes
    }
}

spec fn are_entries_for(verdicts: [Verdict], lines: [[u8]]) -> Bool {
  last = verdicts.last() else return lines.size == 0
  start = lines.size - (1 + last.contacts.size + last.mounting_contacts.size)
  start >= 0
    and are_entries_for(verdicts[..verdicts.size - 1], lines[..start])
    and is_entry_for(last, lines[start..])
}

spec fn is_entry_for(verdict: Verdict, lines: [[u8]]) -> Bool {
  outcome = if verdict.is_approved() { "approved" } else { "REJECTED" }
  lines.size == 1 + verdict.contacts.size + verdict.mounting_contacts.size
    and lines[0]
      == "Step "
        + printf.replace_control_chars(verdict.number).bytes
        + ": "
        + outcome
        + ", carrying "
        + printf.replace_control_chars(tool_list(verdict.tools)).bytes
        + guide_words(verdict)
        + (if verdict.is_checked_both_ways {
          "; a half turn, checked both ways around"
        } else {
          ""
        })
    and (every index, contact in verdict.contacts { lines[1 + index] == contact_line(contact) })
    and every index, contact in verdict.mounting_contacts {
      lines[1 + verdict.contacts.size + index] == mounting_line(contact)
    }
}

spec fn guide_words(verdict: Verdict) -> List<u8> {
  name = verdict.guide else return []
  "; guided by the tip of " + printf.replace_control_chars(name).bytes
}
