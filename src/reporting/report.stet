// Writes the verdicts for a person to read.
pub module

import printf
import sweep/review { Contact, Verdict }

pub fn render(margin: F64, verdicts: [Verdict]) -> Text {
  var lines: List<Text> = ["Tools must stay more than {margin} mm from every keep-out volume.", ""]
  for verdict in verdicts {
    lines.push(step_line(verdict))
    for contact in verdict.contacts { lines.push("  {contact_line(contact)}") }
    for contact in verdict.mounting_contacts { lines.push("  {mounting_line(contact)}") }
  }

  lines += ["", summary_line(verdicts)]

  // Names come from the cell file, and mustn't be able to forge a line or redraw the terminal.
  lines.map(line => "{printf.replace_control_chars(line)}\n").join("")
}

fn step_line(verdict: Verdict) -> Text {
  outcome = if verdict.is_approved() { "approved" } else { "REJECTED" }
  tools = if verdict.tools.is_empty() { "no tool" } else { verdict.tools.join(", ") }
  "Step {verdict.number}: {outcome}, carrying {tools}"
}

fn contact_line(contact: Contact) -> Text {
  describe(contact, "at {(contact.begins * 100.0).to_fixed(1)}% of the move")
}

fn mounting_line(contact: Contact) -> Text { describe(contact, "as the tool is mounted") }

fn describe(contact: Contact, onset: Str) -> Text {
  clearance = "smallest clearance {contact.clearance.to_fixed(2)} mm"
  "{contact.tool} and {contact.volume}: contact begins {onset}, {clearance}"
}

fn summary_line(verdicts: [Verdict]) -> Text {
  approved = verdicts.count(verdict => verdict.is_approved())
  outcome = if approved == verdicts.size { "approved" } else { "REJECTED" }
  steps = verdicts.size.with_noun("step", "steps")
  "Runbook {outcome}: {approved.with_commas()} of {steps} approved."
}
