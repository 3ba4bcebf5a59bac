// Turns each line's words into a step, and keeps track of which tools are attached.
part of runbook_file

type Reader {
  tools: [Tool],
  tool_ids: Map<Text, ToolId>,
  steps: List<Step> = [],
  step_numbers: Set<Text> = Set(),
  attached: Set<ToolId> = Set(),
}
  claim every name, id in @tool_ids { id < @tools.size and @tools[id].name == name }
  claim every step in @steps { @step_numbers.has(step.number) }
  claim @steps.all_distinct(step => step.number)
  claim every step in @steps { step.attaches.all_distinct(id => id) }

fn Reader.new(tools: [Tool]) -> Reader {
  claim identical(result.tools, tools) and result.steps.is_empty() and result.attached.is_empty()

  var tool_ids = Map<Text, ToolId>()
  for id, tool in tools { tool_ids[tool.name] = id }
  Reader { tools, tool_ids }
}

fn Reader.add_step(edit self, number: Str, words: [Str]) fails Problem {
  claim if succeeds {
    @steps.size == (old @steps).size + 1
      and identical(@steps[..@steps.size - 1], old @steps)
      and is_step_of(number, words, @tools, old @steps, @steps[@steps.size - 1])
  }

  claim if succeeds and (old self).has_usable_guides() { @has_usable_guides() }

  @check_number(number)
  if words.is_empty() { fail Problem.empty_step }
  Destination { pose, guide, rest } = @parse_destination(words)
  var step = Step { number, pose, guide }
  @change_tools(edit step, rest)

  prove if (old self).has_usable_guides() { is_guide_usable(@steps, step) }
  @step_numbers.add(number)
  @steps.push(step)
}

fn Reader.check_number(self, number: Str) fails Problem {
  if not is_step_number(number) { fail Problem.bad_step_number(number) }
  if @step_numbers.has(number) { fail Problem.repeated_step_number(number) }
}

// Step numbers are labels such as 7, 010, 4.2 or 12a.
fn is_step_number(word: Str) -> Bool {
  word.get(0) is some('0'..='9')
    and word.bytes.all(byte => byte.is_digit() or byte.is_letter() or byte == '.')
}

// `words` come in pairs, such as `attach probe`.
fn Reader.change_tools(edit self, edit step: Step, words: [Str]) fails Problem {
  proved require step.attaches.is_empty() and step.detaches.is_empty()
  claim if succeeds {
    are_changes_of(words, @tools, step) and step.attaches.all_distinct(id => id)
  }

  claim if succeeds { follows_changes(old @attached, step, @attached) }

  var at = 0
  while at < words.size {
    invariant at <= words.size and are_changes_of(words[..at], @tools, step)
    invariant step.attaches.all_distinct(id => id)
    invariant follows_changes(old @attached, step, @attached)

    @change_tool(edit step, words[at], words.get(at + 1))
    at += 2
  }
}

fn Reader.change_tool(edit self, edit step: Step, verb: Str, operand: Str?) fails Problem {
  if verb is not "attach" | "detach" { fail Problem.unexpected_word(verb) }
  name = operand else fail Problem.no_tool_name
  id = @tool_ids.get(name) else fail Problem.unknown_tool(name)
  if step.attaches.has(id) or step.detaches.has(id) { fail Problem.changed_twice(name) }

  if verb == "attach" {
    if @attached.has(id) { fail Problem.already_attached(name) }
    @attached.add(id)
    step.attaches.push(id)
  } else {
    if not @attached.has(id) { fail Problem.not_attached(name) }
    @attached.swap_remove(id)
    step.detaches.push(id)
  }
}
