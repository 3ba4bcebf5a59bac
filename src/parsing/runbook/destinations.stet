// Reads where a step sends the flange: to a pose, to wherever a tip's move puts it, or nowhere.
part of runbook_file

const words_in_position = 4
const words_in_pose = 8

// What a step says before its tool changes, and how many words that takes.
type Destination { pose: Pose, guide: Guide? = none, word_count: Size }

// Where the last step left the flange.
fn Reader.flange(self) -> Pose fails Problem { @steps.last()?.pose else fail Problem.no_first_pose }

fn parse_pose(words: [Str]) -> Pose fails Problem {
  claim if succeeds { is_pose_of(words, result) }

  ["at", x, y, z, "rpy", roll, pitch, yaw, ..] = words else fail Problem.bad_pose
  solids.pose(parse_triple(x, y, z), parse_triple(roll, pitch, yaw))
}

fn Reader.parse_tip_move(self, words: [Str]) -> Destination fails Problem {
  claim if succeeds {
    is_tip_move_of(words, @tools, @steps, result.pose, result.guide)
      and result.word_count == tip_move_size(words)
  }

  name = words.get(1) else fail Problem.bad_tip_move
  id = @tool_ids.get(name) else fail Problem.unknown_tool(name)
  if not @attached.has(id) { fail Problem.not_attached(name) }
  tip_from_flange = @tools[id].mount.times(@tools[id].tip else fail Problem.no_tip(name))

  (target, word_count) = match words[2..] {
    ["at", _, _, _, "rpy", _, _, _, ..] => (parse_pose(words[2..]), words_in_pose)
    ["by", x, y, z, "rpy", roll, pitch, yaw, ..] => {
      shift = solids.pose(parse_triple(x, y, z), parse_triple(roll, pitch, yaw))
      (tips.shifted(@flange(), tip_from_flange, shift), words_in_pose)
    }
    ["by", x, y, z, ..] if words.get(6) != "rpy" => (
      tips.shifted(@flange(), tip_from_flange, solids.pose(parse_triple(x, y, z))),
      words_in_position,
    )
    else => fail Problem.bad_tip_move
  }

  pose = tips.flange_for(tip_from_flange, target)
  if not is_position_in_range(pose.at) { fail Problem.flange_out_of_range }
  Destination {
    pose,
    guide: Guide { tool: id, pivot: tip_from_flange.at },
    word_count: 2 + word_count,
  }
}

fn parse_triple(a: Str, b: Str, c: Str) -> [F64; 3] fails Problem {
  [parse_number(a), parse_number(b), parse_number(c)]
}

fn parse_number(word: Str) -> F64 fails Problem {
  if word.to_float() is some(number) and is_in_range(number) { return number }
  fail Problem.bad_number(word)
}
