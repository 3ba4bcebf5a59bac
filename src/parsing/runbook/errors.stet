// The mistakes that a runbook can have, and the message for each.
part of runbook_file

pub type Error = no_steps | on_line(line_number: Int, problem: Problem)

pub type Problem =
  | bad_step_number(Text)
  | repeated_step_number(Text)
  | empty_step
  | no_first_pose
  | bad_pose
  | bad_number(Text)
  | unexpected_word(Text)
  | no_tool_name
  | unknown_tool(Text)
  | already_attached(Text)
  | not_attached(Text)
  | changed_twice(Text)
  | no_tip(Text)
  | bad_tip_move
  | flange_out_of_range
  | line_break_in_step
  | line_break_in_comment
  | zero_byte

pub fn Error.message(self) -> Text {
  match self {
    :no_steps => "there are no steps"
    :on_line(line_number, problem) => "line {line_number}: {problem.message()}"
  }
}

fn Problem.message(self) -> Text {
  match self {
    :bad_step_number(word) => "expected a step number, but found '{word}'"
    :repeated_step_number(number) => "there's already a step {number}"
    :empty_step => "a step needs a pose or a tool change"
    :no_first_pose => "the first step needs a pose"
    :bad_pose => "a pose is written as 'at X Y Z rpy ROLL PITCH YAW'"
    :bad_number(word) => "expected a number from -1000000 to 1000000, but found '{word}'"
    :unexpected_word(word) => "unexpected '{word}': a step has a pose, then 'attach' or 'detach'"
    :no_tool_name => "'attach' and 'detach' need a tool's name"
    :unknown_tool(name) => "the cell has no tool named '{name}'"
    :already_attached(name) => "'{name}' is already attached"
    :not_attached(name) => "'{name}' isn't attached"
    :changed_twice(name) => "'{name}' is changed twice in one step"
    :no_tip(name) => "'{name}' has no tip"
    :bad_tip_move =>
      "'tip TOOL' needs 'at X Y Z rpy ROLL PITCH YAW' or 'by X Y Z [rpy ROLL PITCH YAW]'"
    :flange_out_of_range => "the flange would end out of range"
    :line_break_in_step => "a step has an unusual line break, which could hide another step"
    :line_break_in_comment => "a comment has an unusual line break, which could hide a step"
    :zero_byte => "there is a zero byte, so the file may be damaged"
  }
}
