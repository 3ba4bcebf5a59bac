// Reads where a step sends the flange: to a pose, to wherever a tip's move puts it, or nowhere.
part of runbook_file

// What a step says before its tool changes. `rest` has the words that follow.
type Destination { pose: Pose, guide: Guide? = none, rest: [Str] }

// `words` are those after the step's number.
fn Reader.parse_destination(self, words: [Str]) -> Destination fails Problem {
  from words

  match words {
    ["at", ..] => {
      (pose, rest) = parse_pose(words) else fail Problem.bad_pose
      Destination { pose, rest }
    }
    ["tip", ..] => @parse_tip_move(words)
    else => Destination { pose: @flange(), rest: words }
  }
}

fn Reader.parse_tip_move(self, words: [Str]) -> Destination fails Problem {
  from words
  claim if succeeds {
    is_tip_move_of(words, @tools, @steps, result.pose, result.guide)
      and result.rest == words[tip_move_size(words)..]
  }

  name = words.get(1) else fail Problem.bad_tip_move
  id = @tool_ids.get(name) else fail Problem.unknown_tool(name)
  if not @attached.has(id) { fail Problem.not_attached(name) }
  tip_from_flange = @tools[id].mount.times(@tools[id].tip else fail Problem.no_tip(name))

  (written, rest) = parse_pose(words[2..]) else fail Problem.bad_tip_move
  target = if words[2] == "by" {
    tips.shifted(@flange(), tip_from_flange, written)
  } else {
    written
  }

  pose = tips.flange_for(tip_from_flange, target)
  if not is_position_in_range(pose.at) { fail Problem.flange_out_of_range }
  Destination { pose, guide: Guide { tool: id, pivot: tip_from_flange.at }, rest }
}

// Where the last step left the flange.
fn Reader.flange(self) -> Pose fails Problem { @steps.last()?.pose else fail Problem.no_first_pose }

// Returns the pose that `words` begin with, and the words after it. Only `by` may leave out its
// angles. A pose that isn't whole gives none, even if it has a bad number too.
fn parse_pose(words: [Str]) -> (Pose, [Str])? fails Problem {
  claim if succeeds and result is some((pose, _)) and words[0] == "at" { is_pose_of(words, pose) }

  match words {
    ["at" | "by", x, y, z, "rpy", roll, pitch, yaw, ..] =>
      (solids.pose(parse_triple(x, y, z), parse_triple(roll, pitch, yaw)), words[8..])
    [_, _, _, _, "rpy", ..] => none
    ["by", x, y, z, ..] => (solids.pose(parse_triple(x, y, z)), words[4..])
    else => none
  }
}

fn parse_triple(a: Str, b: Str, c: Str) -> [F64; 3] fails Problem {
  [parse_number(a), parse_number(b), parse_number(c)]
}

fn parse_number(word: Str) -> F64 fails Problem {
  if word.to_float() is some(number) and is_in_range(number) { return number }
  fail Problem.bad_number(word)
}
