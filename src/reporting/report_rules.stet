// What a report holds, for the claims in report.stet. None of this is built into the program.
part of report

// `lines` ends with an empty one, which is what follows the last line break.
pub spec fn is_report_on(verdicts: [Verdict], left_out: [Text], lines: [[u8]]) -> Bool {
  any top: List<Text> {
    any body: List<Text> {
      any bottom: List<Text> {
        lines == top + body + bottom + [""]
          and is_top_for(left_out, top)
          and are_entries_for(verdicts, body)
          and is_bottom_for(verdicts, bottom)
      }
    }
  }
}

// Whether each of these is one line, and just so many begin as a step's does, or as a volume's
// that's left out.
spec fn is_section(lines: [[u8]], step_count: Int, left_out_count: Int) -> Bool {
  (every line in lines { not line.has('\n') })
    and lines.count(line => line.starts_with("Step ")) == step_count
    and lines.count(line => line.starts_with("Left out ")) == left_out_count
}

// A heading, a notice of each volume that's left out, and a blank line.
spec fn is_top_for(left_out: [Text], lines: [[u8]]) -> Bool {
  [_heading, .., blank] = lines else return false
  notices = lines[1..lines.size - 1]
  blank == "" and notices.size == left_out.size and every index, name in left_out {
    notices[index] == "Left out of this check: " + printf.replace_control_chars(name).bytes
  }
}

spec fn is_bottom_for(verdicts: [Verdict], lines: [[u8]]) -> Bool {
  [blank, summary] = lines else return false
  is_approved = verdicts.all(verdict => verdict.is_approved())
  blank == ""
    and summary.starts_with(if is_approved { "Runbook approved: " } else { "Runbook REJECTED: " })
}

spec fn are_entries_for(verdicts: [Verdict], lines: [[u8]]) -> Bool {
  last = verdicts.last() else return lines.size == 0
  start = lines.size - entry_size(last)
  start >= 0
    and are_entries_for(verdicts[..verdicts.size - 1], lines[..start])
    and is_entry_for(last, lines[start..])
}

// The step's own line, and one for each contact.
spec fn entry_size(verdict: Verdict) -> Int {
  1 + verdict.contacts.size + verdict.mounting_contacts.size
}

spec fn is_entry_for(verdict: Verdict, lines: [[u8]]) -> Bool {
  lines.size == entry_size(verdict)
    and lines[0]
      == step_words(verdict) + tool_words(verdict) + guide_words(verdict) + half_turn_words(verdict)
    and (every index, contact in verdict.contacts { lines[1 + index] == contact_line(contact) })
    and every index, contact in verdict.mounting_contacts {
      lines[1 + verdict.contacts.size + index] == mounting_line(contact)
    }
}

spec fn step_words(verdict: Verdict) -> List<u8> {
  outcome = if verdict.is_approved() { "approved" } else { "REJECTED" }
  "Step " + printf.replace_control_chars(verdict.number).bytes + ": " + outcome
}

spec fn tool_words(verdict: Verdict) -> List<u8> {
  if verdict.tools.is_empty() { return ", carrying no tool" }
  names = verdict.tools.join(", ")

  // In a proof, a join is any bytes of any length, while ordinary code may only be given a Str.
  if names.size > Size.max_items() { return [] }
  text = names.utf8() else return []
  ", carrying " + printf.replace_control_chars(text).bytes
}

spec fn guide_words(verdict: Verdict) -> List<u8> {
  name = verdict.guide else return []
  "; guided by the tip of " + printf.replace_control_chars(name).bytes
}

spec fn half_turn_words(verdict: Verdict) -> List<u8> {
  if verdict.is_checked_both_ways { "; a half turn, checked both ways around" } else { "" }
}
