// What a runbook means, for the claims on `parse`. None of this is built into the program.
part of runbook_file

// A byte-order mark comes off twice because it does in `parse`: once by name, and once more inside
// `Str.lines`. So a file that begins with two is accepted.
spec fn lines_of(source: [u8]) -> List<List<u8>> {
  lines = unmarked(source).replace("\r\n", "\n").replace("\r", "\n")
  unmarked(lines).line_list()
}

spec fn unmarked(text: [u8]) -> [u8] {
  if text.starts_with("\u{feff}") { text[3..] } else { text }
}

// The words of each line that has any before its comment.
spec fn written_steps(lines: [[u8]]) -> List<List<List<u8>>> {
  lines.map(line => line.cut('#').0.word_list()).filter(words => words.size > 0)
}

spec fn are_steps_of(written: [[[u8]]], tools: [Tool], steps: [Step]) -> Bool {
  steps.size == written.size and every index, words in written {
    words.size > 0 and is_step_of(words[0], words[1..], tools, steps[..index], steps[index])
  }
}

spec fn is_step_of(
  number: [u8],
  words: [[u8]],
  tools: [Tool],
  earlier: [Step],
  step: Step,
) -> Bool {
  opaque

  step.number == number
    and if words.size > 0 and words[0] == "at" {
      step.guide is none
        and is_pose_of(words, step.pose)
        and are_changes_of(words[8..], tools, step)
    } else if words.size > 0 and words[0] == "tip" {
      words.size >= tip_move_size(words)
        and is_tip_move_of(words, tools, earlier, step.pose, step.guide)
        and are_changes_of(words[tip_move_size(words)..], tools, step)
    } else {
      earlier.last() is some(previous)
        and step.guide is none
        and identical(step.pose, previous.pose)
        and are_changes_of(words, tools, step)
    }
}

spec fn is_pose_of(words: [[u8]], pose: Pose) -> Bool {
  words.size >= 8
    and words[4] == "rpy"
    and triple_of(words[1], words[2], words[3]) is some(position)
    and triple_of(words[5], words[6], words[7]) is some(angles)
    and identical(pose, solids.pose(position, angles))
}

// Whether `guide` has the named tool's tip, and `pose` is the flange's for the tip's target.
spec fn is_tip_move_of(
  words: [[u8]],
  tools: [Tool],
  earlier: [Step],
  pose: Pose,
  guide: Guide?,
) -> Bool {
  opaque

  words.size >= tip_move_size(words)
    and guide is some(given)
    and given.tool < tools.size
    and tools[given.tool].name == words[1]
    and tools[given.tool].tip is some(from_mount)
    and identical(given.pivot, tools[given.tool].mount.times(from_mount).at)
    and target_of(words[2..], earlier, tools[given.tool].mount.times(from_mount)) is some(target)
    and identical(pose, tips.flange_for(tools[given.tool].mount.times(from_mount), target))
}

spec fn tip_move_size(words: [[u8]]) -> Int {
  if words.size > 6 and words[6] == "rpy" { 10 } else { 6 }
}

// Where the words after `tip TOOL` ask for the tip to end, in the cell.
spec fn target_of(words: [[u8]], earlier: [Step], tip_from_flange: Pose) -> Pose? {
  if words.size < 4 { return none }
  position = try triple_of(words[1], words[2], words[3])
  has_angles = words.size >= 8 and words[4] == "rpy"
  angles = if has_angles { try triple_of(words[5], words[6], words[7]) } else { [0.0; 3] }
  written = solids.pose(position, angles)
  if words[0] == "at" and has_angles { return written }
  if words[0] != "by" { return none }
  (try earlier.last()).pose.times(tip_from_flange).times(written)
}

spec fn triple_of(a: [u8], b: [u8], c: [u8]) -> [F64; 3]? {
  [try number_of(a), try number_of(b), try number_of(c)]
}

// A proof's lists have no size limit, but `to_float` is ordinary code, and may only be given one
// that a program could hold. No real word is too long.
spec fn number_of(word: [u8]) -> F64? {
  if word.size <= Size.max_items() { word.to_float() } else { none }
}

// The step changes just the tools that are named, and no word is left over.
spec fn are_changes_of(words: [[u8]], tools: [Tool], step: Step) -> Bool {
  words.size == 2 * (step.attaches.size + step.detaches.size)
    and are_named(names_after("attach", words), tools, step.attaches)
    and are_named(names_after("detach", words), tools, step.detaches)
}

// Reads the words in pairs, and gives the second of each pair that begins with `verb`.
spec fn names_after(verb: [u8], words: [[u8]]) -> List<List<u8>> {
  if words.size < 2 { return [] }
  earlier = names_after(verb, words[..words.size - 2])
  if words[words.size - 2] == verb { earlier + [words[words.size - 1]] } else { earlier }
}

spec fn are_named(names: [[u8]], tools: [Tool], ids: [ToolId]) -> Bool {
  ids.size == names.size
    and every index, id in ids { id < tools.size and tools[id].name == names[index] }
}

// Whether each guiding tool is attached during its move, and leaves the flange in range.
spec fn are_guides_usable(steps: [Step]) -> Bool {
  opaque

  last = steps.last() else return true
  are_guides_usable(steps[..steps.size - 1]) and is_guide_usable(steps[..steps.size - 1], last)
}

spec fn is_guide_usable(earlier: [Step], step: Step) -> Bool {
  if step.guide is some(guide) {
    is_attached(earlier, earlier.size, guide.tool)
      and step.pose.at.x.abs() <= 1_000_000.000001
      and step.pose.at.y.abs() <= 1_000_000.000001
      and step.pose.at.z.abs() <= 1_000_000.000001
  }
}

// Whether each tool in `after` is one that the step attaches, or was in `before` and isn't
// detached.
spec fn follows_changes(before: Set<ToolId>, step: Step, after: Set<ToolId>) -> Bool {
  every id: ToolId {
    if after.has(id) {
      step.attaches.has(id) or (before.has(id) and not step.detaches.has(id))
    }
  }
}

// The same of the steps so far, and each tool that the next step may name is attached.
spec fn Reader.has_usable_guides(self) -> Bool {
  opaque

  are_guides_usable(@steps) and every id: ToolId {
    if @attached.has(id) { is_attached(@steps, @steps.size, id) }
  }
}
