// Reads a runbook, which has one step on each line:
//
//     NUMBER [at X Y Z rpy ROLL PITCH YAW] [attach TOOL | detach TOOL]...  # comment
//     NUMBER tip TOOL at X Y Z rpy ROLL PITCH YAW [attach TOOL | detach TOOL]...
//     NUMBER tip TOOL by X Y Z [rpy ROLL PITCH YAW] [attach TOOL | detach TOOL]...
//
// This file splits the text into lines of words, and the parts in runbook/ do the rest.
pub module

part runbook/reader, runbook/destinations, runbook/errors, runbook/rules, runbook/zero_proofs

import kinematics/tips
import model/cell { Tool, ToolId }
import model/runbook { Guide, Step, is_attached }
import model/solids { Pose }
import ./numbers { is_in_range, is_position_in_range }

pub fn parse(source: Str, tools: [Tool]) -> List<Step> fails Error {
  // Each line that has any words before its comment becomes one step, in order.
  claim if succeeds { are_steps_of(written_steps(lines_of(source)), tools, result) }
  claim if succeeds {
    not result.is_empty() and result.all_distinct(step => step.number)
  }

  claim if succeeds {
    every step in result { step.attaches.all_distinct(id => id) }
  }

  // There's no zero byte anywhere, since a crash or a bad copy may have left it in a step's place.
  claim if succeeds { not source.has(0) }

  // No step is guided by a tool that isn't there, or to a place beyond the sweep's precision.
  claim if succeeds { are_guides_usable(result) }

  // A lone CR ends a line too, or a comment could hide the step after it. `lines` drops a
  // byte-order mark as well, so a file may begin with two.
  text = source.trim_prefix("\u{feff}").replace("\r\n", "\n").replace("\r", "\n")
  lines = text.lines()
  prove lines == lines_of(source)
  var reader = Reader.new(tools)
  for index, line in lines {
    invariant identical(reader.tools, tools)
    invariant are_steps_of(written_steps(lines[..index]), tools, reader.steps)
    invariant reader.has_usable_guides()
    invariant every done in lines[..index] { not done.has(0) }

    reader.add_line(line) catch problem { fail Error.on_line(index + 1, problem) }
    prove written_steps(lines[..index + 1]) == written_steps(lines[..index]) + written_steps([line])
  }

  prove identical(written_steps(lines[..lines.size]), written_steps(lines_of(source)))
  proof lines_keep_zeros(source)
  if reader.steps.is_empty() { fail Error.no_steps }
  reader.steps
}

fn Reader.add_line(edit self, line: Str) fails Problem {
  spec written = line.bytes.cut('#').0.word_list()
  claim if succeeds and written.size == 0 { identical(self, old self) }
  claim if succeeds and written.size > 0 {
    @steps.size == (old @steps).size + 1
      and identical(@steps[..@steps.size - 1], old @steps)
      and is_step_of(written[0], written[1..], @tools, old @steps, @steps[@steps.size - 1])
  }

  claim if succeeds and (old self).has_usable_guides() { @has_usable_guides() }
  claim if succeeds { not line.has(0) }

  if line.has(0) { fail Problem.zero_byte }
  (content, comment) = line.cut('#')
  if comment is some(text) and has_line_break(text) { fail Problem.line_break_in_comment }
  if has_line_break(content.trim()) { fail Problem.line_break_in_step }
  words = content.words().list()
  if not words.is_empty() { @add_step(words[0], words[1..]) }
}

// Looks for Unicode's other line breaks. Only some editors start a new line at these, so there's no
// telling whether the writer meant what follows as a new step or as more of the same line.
fn has_line_break(text: Str) -> Bool {
  ["\u{b}", "\u{c}", "\u{85}", "\u{2028}", "\u{2029}"].any(mark => text.contains(mark))
}
