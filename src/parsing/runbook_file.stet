// Reads a runbook, which has one step on each line:
//
//     NUMBER [at X Y Z rpy ROLL PITCH YAW] [attach TOOL | detach TOOL]...  # comment
//     NUMBER tip TOOL at X Y Z rpy ROLL PITCH YAW [attach TOOL | detach TOOL]...
//     NUMBER tip TOOL by X Y Z [rpy ROLL PITCH YAW] [attach TOOL | detach TOOL]...
pub module

import kinematics/tips
import model/cell { Tool, ToolId }
import model/runbook { Guide, Step, is_attached }
import model/solids { Pose }
import ./numbers { is_in_range, is_position_in_range }

pub type Error = no_steps | on_line(line_number: Int, problem: Problem)

pub type Problem =
  | bad_step_number(Text)
  | repeated_step_number(Text)
  | empty_step
  | no_first_pose
  | bad_pose
  | bad_number(Text)
  | unexpected_word(Text)
  | no_tool_name
  | unknown_tool(Text)
  | already_attached(Text)
  | not_attached(Text)
  | changed_twice(Text)
  | no_tip(Text)
  | bad_tip_move
  | flange_out_of_range
  | line_break_in_step
  | line_break_in_comment
  | zero_byte

pub fn Error.message(self) -> Text {
  match self {
    :no_steps => "there are no steps"
    :on_line(line_number, problem) => "line {line_number}: {problem.message()}"
  }
}

fn Problem.message(self) -> Text {
  match self {
    :bad_step_number(word) => "expected a step number, but found '{word}'"
    :repeated_step_number(number) => "there's already a step {number}"
    :empty_step => "a step needs a pose or a tool change"
    :no_first_pose => "the first step needs a pose"
    :bad_pose => "a pose is written as 'at X Y Z rpy ROLL PITCH YAW'"
    :bad_number(word) => "expected a number from -1000000 to 1000000, but found '{word}'"
    :unexpected_word(word) => "unexpected '{word}': a step has a pose, then 'attach' or 'detach'"
    :no_tool_name => "'attach' and 'detach' need a tool's name"
    :unknown_tool(name) => "the cell has no tool named '{name}'"
    :already_attached(name) => "'{name}' is already attached"
    :not_attached(name) => "'{name}' isn't attached"
    :changed_twice(name) => "'{name}' is changed twice in one step"
    :no_tip(name) => "'{name}' has no tip"
    :bad_tip_move =>
      "'tip TOOL' needs 'at X Y Z rpy ROLL PITCH YAW' or 'by X Y Z [rpy ROLL PITCH YAW]'"
    :flange_out_of_range => "the flange would end out of range"
    :line_break_in_step => "a step has an unusual line break, which could hide another step"
    :line_break_in_comment => "a comment has an unusual line break, which could hide a step"
    :zero_byte => "there is a zero byte, so the file may be damaged"
  }
}

pub fn parse(source: Str, tools: [Tool]) -> List<Step> fails Error {
  // Each line that has any words before its comment becomes one step, in order.
  claim if succeeds { are_steps_of(written_steps(lines_of(source)), tools, result) }
  claim if succeeds {
    not result.is_empty() and result.all_distinct(step => step.number)
  }

  claim if succeeds {
    every step in result { step.attaches.all_distinct(id => id) }
  }

  // There's no zero byte anywhere, since a crash or a bad copy may have left it in a step's place.
  claim if succeeds { not source.has(0) }

  // No step is guided by a tool that isn't there, or to a place beyond the sweep's precision.
  claim if succeeds { are_guides_usable(result) }

  // A lone CR ends a line too, or a comment could hide the step after it.
  text = source.trim_prefix("\u{feff}").replace("\r\n", "\n").replace("\r", "\n")
  lines = text.lines()
  prove lines == lines_of(source)
  var reader = Reader.new(tools)
  for index, line in lines {
    invariant identical(reader.tools, tools)
    invariant are_steps_of(written_steps(lines[..index]), tools, reader.steps)
    invariant reader.has_usable_guides()
    invariant every done in lines[..index] { not done.has(0) }

    reader.add_line(line) catch problem { fail Error.on_line(index + 1, problem) }
    prove written_steps(lines[..index + 1]) == written_steps(lines[..index]) + written_steps([line])
  }

  prove identical(written_steps(lines[..lines.size]), written_steps(lines_of(source)))
  proof lines_keep_zeros(source)
  if reader.steps.is_empty() { fail Error.no_steps }
  reader.steps
}

type Reader {
  tools: [Tool],
  tool_ids: Map<Text, ToolId>,
  steps: List<Step> = [],
  step_numbers: Set<Text> = Set(),
  attached: Set<ToolId> = Set(),
}
  claim every name, id in @tool_ids { id < @tools.size and @tools[id].name == name }
  claim every step in @steps { @step_numbers.has(step.number) }
  claim @steps.all_distinct(step => step.number)
  claim every step in @steps { step.attaches.all_distinct(id => id) }

fn Reader.new(tools: [Tool]) -> Reader {
  claim identical(result.tools, tools) and result.steps.is_empty() and result.attached.is_empty()

  var tool_ids = Map<Text, ToolId>()
  for id, tool in tools { tool_ids[tool.name] = id }
  Reader { tools, tool_ids }
}

fn Reader.add_line(edit self, line: Str) fails Problem {
  spec written = line.bytes.cut('#').0.word_list()
  claim if succeeds and written.size == 0 { identical(self, old self) }
  claim if succeeds and written.size > 0 {
    @steps.size == (old @steps).size + 1
      and identical(@steps[..@steps.size - 1], old @steps)
      and is_step_of(written[0], written[1..], @tools, old @steps, @steps[@steps.size - 1])
  }

  claim if succeeds and (old self).has_usable_guides() { @has_usable_guides() }
  claim if succeeds { not line.has(0) }

  if line.has(0) { fail Problem.zero_byte }
  (content, comment) = line.cut('#')
  if comment is some(text) and has_line_break(text) { fail Problem.line_break_in_comment }
  if has_line_break(content.trim()) { fail Problem.line_break_in_step }
  words = content.words().list()
  if not words.is_empty() { @add_step(words[0], words[1..]) }
}

// Looks for Unicode's other line breaks. Only some editors start a new line at these, so there's no
// telling whether the writer meant what follows as a new step or as more of the same line.
fn has_line_break(text: Str) -> Bool {
  ["\u{b}", "\u{c}", "\u{85}", "\u{2028}", "\u{2029}"].any(mark => text.contains(mark))
}

const words_in_position = 4
const words_in_pose = 8

// What a step says before its tool changes, and how many words that takes.
type Destination { pose: Pose, guide: Guide? = none, word_count: Size }

fn Reader.add_step(edit self, number: Str, words: [Str]) fails Problem {
  claim if succeeds {
    @steps.size == (old @steps).size + 1
      and identical(@steps[..@steps.size - 1], old @steps)
      and is_step_of(number, words, @tools, old @steps, @steps[@steps.size - 1])
  }

  claim if succeeds and (old self).has_usable_guides() { @has_usable_guides() }

  if not is_step_number(number) { fail Problem.bad_step_number(number) }
  if @step_numbers.has(number) { fail Problem.repeated_step_number(number) }
  if words.is_empty() { fail Problem.empty_step }

  Destination { pose, guide, word_count } = match words[0] {
    "at" => Destination { pose: parse_pose(words), word_count: words_in_pose }
    "tip" => @parse_tip_move(words)
    else => Destination { pose: @flange(), word_count: 0 }
  }

  changes = words[word_count..]
  var step = Step { number, pose, guide }
  var at = 0
  while at < changes.size {
    invariant at <= changes.size and are_changes_of(changes[..at], @tools, step)
    invariant step.number == number and identical((step.pose, step.guide), (pose, guide))
    invariant step.attaches.all_distinct(id => id)
    invariant every id: ToolId {
      if @attached.has(id) {
        step.attaches.has(id) or ((old @attached).has(id) and not step.detaches.has(id))
      }
    }

    @change_tool(edit step, changes[at], changes.get(at + 1))
    at += 2
  }

  prove if (old self).has_usable_guides() { is_guide_usable(@steps, step) }
  @step_numbers.add(number)
  @steps.push(step)
}

// Where the last step left the flange.
fn Reader.flange(self) -> Pose fails Problem { @steps.last()?.pose else fail Problem.no_first_pose }

// Step numbers are labels such as 7, 010, 4.2 or 12a.
fn is_step_number(word: Str) -> Bool {
  word.get(0) is some('0'..='9')
    and word.bytes.all(byte => byte.is_digit() or byte.is_letter() or byte == '.')
}

fn parse_pose(words: [Str]) -> Pose fails Problem {
  claim if succeeds { is_pose_of(words, result) }

  ["at", x, y, z, "rpy", roll, pitch, yaw, ..] = words else fail Problem.bad_pose
  solids.pose(parse_triple(x, y, z), parse_triple(roll, pitch, yaw))
}

fn Reader.parse_tip_move(self, words: [Str]) -> Destination fails Problem {
  claim if succeeds {
    is_tip_move_of(words, @tools, @steps, result.pose, result.guide)
      and result.word_count == tip_move_size(words)
  }

  name = words.get(1) else fail Problem.bad_tip_move
  id = @tool_ids.get(name) else fail Problem.unknown_tool(name)
  if not @attached.has(id) { fail Problem.not_attached(name) }
  tip_from_flange = @tools[id].mount.times(@tools[id].tip else fail Problem.no_tip(name))

  (target, word_count) = match words[2..] {
    ["at", _, _, _, "rpy", _, _, _, ..] => (parse_pose(words[2..]), words_in_pose)
    ["by", x, y, z, "rpy", roll, pitch, yaw, ..] => {
      shift = solids.pose(parse_triple(x, y, z), parse_triple(roll, pitch, yaw))
      (tips.shifted(@flange(), tip_from_flange, shift), words_in_pose)
    }
    ["by", x, y, z, ..] if words.get(6) != "rpy" => (
      tips.shifted(@flange(), tip_from_flange, solids.pose(parse_triple(x, y, z))),
      words_in_position,
    )
    else => fail Problem.bad_tip_move
  }

  pose = tips.flange_for(tip_from_flange, target)
  if not is_position_in_range(pose.at) { fail Problem.flange_out_of_range }
  Destination {
    pose,
    guide: Guide { tool: id, pivot: tip_from_flange.at },
    word_count: 2 + word_count,
  }
}

fn parse_triple(a: Str, b: Str, c: Str) -> [F64; 3] fails Problem {
  [parse_number(a), parse_number(b), parse_number(c)]
}

fn parse_number(word: Str) -> F64 fails Problem {
  if word.to_float() is some(number) and is_in_range(number) { return number }
  fail Problem.bad_number(word)
}

fn Reader.change_tool(edit self, edit step: Step, verb: Str, operand: Str?) fails Problem {
  if verb is not "attach" | "detach" { fail Problem.unexpected_word(verb) }
  name = operand else fail Problem.no_tool_name
  id = @tool_ids.get(name) else fail Problem.unknown_tool(name)
  if step.attaches.has(id) or step.detaches.has(id) { fail Problem.changed_twice(name) }

  if verb == "attach" {
    if @attached.has(id) { fail Problem.already_attached(name) }
    @attached.add(id)
    step.attaches.push(id)
  } else {
    if not @attached.has(id) { fail Problem.not_attached(name) }
    @attached.swap_remove(id)
    step.detaches.push(id)
  }
}

// The rest of this file says what a runbook means, for the claims on `parse`.

spec fn lines_of(source: [u8]) -> List<List<u8>> {
  lines = unmarked(source).replace("\r\n", "\n").replace("\r", "\n")
  unmarked(lines).line_list()
}

spec fn unmarked(text: [u8]) -> [u8] {
  if text.starts_with("\u{feff}") { text[3..] } else { text }
}

// A zero byte can't be lost between the lines, or with the byte-order mark.
proof fn lines_keep_zeros(source: [u8]) {
  claim if source.has(0) {
    any line in lines_of(source) { line.has(0) }
  }

  replace_keeps_zeros(unmarked(source), "\r\n")
  replace_keeps_zeros(unmarked(source).replace("\r\n", "\n"), "\r")
  line_list_keeps_zeros(unmarked(unmarked(source).replace("\r\n", "\n").replace("\r", "\n")))
}

proof fn replace_keeps_zeros(text: [u8], ending: [u8]) {
  require not ending.has(0)
  claim if text.has(0) { text.replace(ending, "\n").has(0) }
}

proof fn line_list_keeps_zeros(text: [u8]) {
  claim if text.has(0) {
    any line in text.line_list() { line.has(0) }
  }
}

// The words of each line that has any before its comment.
spec fn written_steps(lines: [[u8]]) -> List<List<List<u8>>> {
  lines.map(line => line.cut('#').0.word_list()).filter(words => words.size > 0)
}

spec fn are_steps_of(written: [[[u8]]], tools: [Tool], steps: [Step]) -> Bool {
  steps.size == written.size and every index, words in written {
    words.size > 0 and is_step_of(words[0], words[1..], tools, steps[..index], steps[index])
  }
}

spec fn is_step_of(
  number: [u8],
  words: [[u8]],
  tools: [Tool],
  earlier: [Step],
  step: Step,
) -> Bool {
  opaque

  step.number == number
    and if words.size > 0 and words[0] == "at" {
      step.guide is none
        and is_pose_of(words, step.pose)
        and are_changes_of(words[8..], tools, step)
    } else if words.size > 0 and words[0] == "tip" {
      words.size >= tip_move_size(words)
        and is_tip_move_of(words, tools, earlier, step.pose, step.guide)
        and are_changes_of(words[tip_move_size(words)..], tools, step)
    } else {
      earlier.last() is some(previous)
        and step.guide is none
        and identical(step.pose, previous.pose)
        and are_changes_of(words, tools, step)
    }
}

spec fn is_pose_of(words: [[u8]], pose: Pose) -> Bool {
  words.size >= 8
    and words[4] == "rpy"
    and triple_of(words[1], words[2], words[3]) is some(position)
    and triple_of(words[5], words[6], words[7]) is some(angles)
    and identical(pose, solids.pose(position, angles))
}

// Whether `guide` has the named tool's tip, and `pose` is the flange's for the tip's target.
spec fn is_tip_move_of(
  words: [[u8]],
  tools: [Tool],
  earlier: [Step],
  pose: Pose,
  guide: Guide?,
) -> Bool {
  opaque

  words.size >= tip_move_size(words)
    and guide is some(given)
    and given.tool < tools.size
    and tools[given.tool].name == words[1]
    and tools[given.tool].tip is some(from_mount)
    and identical(given.pivot, tools[given.tool].mount.times(from_mount).at)
    and target_of(words[2..], earlier, tools[given.tool].mount.times(from_mount)) is some(target)
    and identical(pose, tips.flange_for(tools[given.tool].mount.times(from_mount), target))
}

spec fn tip_move_size(words: [[u8]]) -> Int {
  if words.size > 6 and words[6] == "rpy" { 10 } else { 6 }
}

// Where the words after `tip TOOL` ask for the tip to end, in the cell.
spec fn target_of(words: [[u8]], earlier: [Step], tip_from_flange: Pose) -> Pose? {
  if words.size < 4 { return none }
  position = try triple_of(words[1], words[2], words[3])
  has_angles = words.size >= 8 and words[4] == "rpy"
  angles = if has_angles { try triple_of(words[5], words[6], words[7]) } else { [0.0; 3] }
  written = solids.pose(position, angles)
  if words[0] == "at" and has_angles { return written }
  if words[0] != "by" { return none }
  (try earlier.last()).pose.times(tip_from_flange).times(written)
}

spec fn triple_of(a: [u8], b: [u8], c: [u8]) -> [F64; 3]? {
  [try number_of(a), try number_of(b), try number_of(c)]
}

spec fn number_of(word: [u8]) -> F64? {
  if word.size <= Size.max_items() { word.to_float() } else { none }
}

// The step changes just the tools that are named, and no word is left over.
spec fn are_changes_of(words: [[u8]], tools: [Tool], step: Step) -> Bool {
  words.size == 2 * (step.attaches.size + step.detaches.size)
    and are_named(names_after("attach", words), tools, step.attaches)
    and are_named(names_after("detach", words), tools, step.detaches)
}

// Reads the words in pairs, and gives the second of each pair that begins with `verb`.
spec fn names_after(verb: [u8], words: [[u8]]) -> List<List<u8>> {
  if words.size < 2 { return [] }
  earlier = names_after(verb, words[..words.size - 2])
  if words[words.size - 2] == verb { earlier + [words[words.size - 1]] } else { earlier }
}

spec fn are_named(names: [[u8]], tools: [Tool], ids: [ToolId]) -> Bool {
  ids.size == names.size
    and every index, id in ids { id < tools.size and tools[id].name == names[index] }
}

// Whether each guiding tool is attached during its move, and leaves the flange in range.
spec fn are_guides_usable(steps: [Step]) -> Bool {
  opaque

  last = steps.last() else return true
  are_guides_usable(steps[..steps.size - 1]) and is_guide_usable(steps[..steps.size - 1], last)
}

spec fn is_guide_usable(earlier: [Step], step: Step) -> Bool {
  if step.guide is some(guide) {
    is_attached(earlier, earlier.size, guide.tool)
      and step.pose.at.x.abs() <= 1_000_000.000001
      and step.pose.at.y.abs() <= 1_000_000.000001
      and step.pose.at.z.abs() <= 1_000_000.000001
  }
}

// The same of the steps so far, and each tool that the next step may name is attached.
spec fn Reader.has_usable_guides(self) -> Bool {
  opaque

  are_guides_usable(@steps) and every id: ToolId {
    if @attached.has(id) { is_attached(@steps, @steps.size, id) }
  }
}
