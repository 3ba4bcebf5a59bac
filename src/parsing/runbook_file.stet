// Reads a runbook, which has one step on each line:
//
//     NUMBER [at X Y Z rpy ROLL PITCH YAW] [attach TOOL | detach TOOL]...  # comment
pub module

import model/cell { Tool, ToolId }
import model/runbook { Step }
import model/solids { Pose }
import ./numbers { is_in_range }

pub type Error = no_steps | on_line(line_number: Int, problem: Problem)

pub type Problem =
  | bad_step_number(Text)
  | repeated_step_number(Text)
  | empty_step
  | no_first_pose
  | bad_pose
  | bad_number(Text)
  | unexpected_word(Text)
  | no_tool_name
  | unknown_tool(Text)
  | already_attached(Text)
  | not_attached(Text)
  | changed_twice(Text)
  | line_break_in_comment

pub fn Error.message(self) -> Text {
  match self {
    :no_steps => "there are no steps"
    :on_line(line_number, problem) => "line {line_number}: {problem.message()}"
  }
}

fn Problem.message(self) -> Text {
  match self {
    :bad_step_number(word) => "expected a step number, but found '{word}'"
    :repeated_step_number(number) => "there's already a step {number}"
    :empty_step => "a step needs a pose or a tool change"
    :no_first_pose => "the first step needs a pose"
    :bad_pose => "a pose is written as 'at X Y Z rpy ROLL PITCH YAW'"
    :bad_number(word) => "expected a number from -1000000 to 1000000, but found '{word}'"
    :unexpected_word(word) => "unexpected '{word}': a step has a pose, then 'attach' or 'detach'"
    :no_tool_name => "'attach' and 'detach' need a tool's name"
    :unknown_tool(name) => "the cell has no tool named '{name}'"
    :already_attached(name) => "'{name}' is already attached"
    :not_attached(name) => "'{name}' isn't attached"
    :changed_twice(name) => "'{name}' is changed twice in one step"
    :line_break_in_comment => "a comment has an unusual line break, which could hide a step"
  }
}

pub fn parse(source: Str, tools: [Tool]) -> List<Step> fails Error {
  // A lone CR ends a line too, or a comment could hide the step after it.
  text = source.trim_prefix("\u{feff}").replace("\r\n", "\n").replace("\r", "\n")
  var reader = Reader {}
  for id, tool in tools { reader.tool_ids[tool.name] = id }
  for index, line in text.lines() {
    reader.add_line(line) catch problem { fail Error.on_line(index + 1, problem) }
  }

  if reader.steps.is_empty() { fail Error.no_steps }
  reader.steps
}

type Reader {
  tool_ids: Map<Text, ToolId> = Map(),
  steps: List<Step> = [],
  step_numbers: Set<Text> = Set(),
  attached: Set<ToolId> = Set(),
}

fn Reader.add_line(edit self, line: Str) fails Problem {
  (content, comment) = line.cut('#')
  if comment is some(text) and has_line_break(text) { fail Problem.line_break_in_comment }
  words = content.words().list()
  if not words.is_empty() { @add_step(words[0], words[1..]) }
}

// Looks for Unicode's other line breaks. Only some editors start a new line at these, so there's no
// telling whether the writer meant what follows as a step or as more of the comment.
fn has_line_break(text: Str) -> Bool {
  ["\u{b}", "\u{c}", "\u{85}", "\u{2028}", "\u{2029}"].any(mark => text.contains(mark))
}

const words_in_pose = 8

fn Reader.add_step(edit self, number: Str, words: [Str]) fails Problem {
  if not is_step_number(number) { fail Problem.bad_step_number(number) }
  if @step_numbers.has(number) { fail Problem.repeated_step_number(number) }
  if words.is_empty() { fail Problem.empty_step }

  (pose, changes) = if words[0] == "at" {
    (parse_pose(words), words[words_in_pose..])
  } else {
    (@steps.last()?.pose else fail Problem.no_first_pose, words)
  }

  var step = Step { number, pose }
  for change in changes.chunks(2) { @change_tool(edit step, change) }
  @step_numbers.add(number)
  @steps.push(step)
}

// Step numbers are labels such as 7, 010, 4.2 or 12a.
fn is_step_number(word: Str) -> Bool {
  word.get(0) is some('0'..='9')
    and word.bytes.all(byte => byte.is_digit() or byte.is_letter() or byte == '.')
}

fn parse_pose(words: [Str]) -> Pose fails Problem {
  ["at", x, y, z, "rpy", roll, pitch, yaw, ..] = words else fail Problem.bad_pose
  solids.pose(
    [parse_number(x), parse_number(y), parse_number(z)],
    [parse_number(roll), parse_number(pitch), parse_number(yaw)],
  )
}

fn parse_number(word: Str) -> F64 fails Problem {
  if word.to_float() is some(number) and is_in_range(number) { return number }
  fail Problem.bad_number(word)
}

fn Reader.change_tool(edit self, edit step: Step, change: [Str]) fails Problem {
  verb = change[0]
  if verb is not "attach" | "detach" { fail Problem.unexpected_word(verb) }
  name = change.get(1) else fail Problem.no_tool_name
  id = @tool_ids.get(name) else fail Problem.unknown_tool(name)
  if step.attaches.has(id) or step.detaches.has(id) { fail Problem.changed_twice(name) }

  if verb == "attach" {
    if @attached.has(id) { fail Problem.already_attached(name) }
    @attached.add(id)
    step.attaches.push(id)
  } else {
    if not @attached.has(id) { fail Problem.not_attached(name) }
    @attached.swap_remove(id)
    step.detaches.push(id)
  }
}
