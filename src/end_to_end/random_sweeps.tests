// Compares the verdicts on random files with the plain model. These tests call the parsers and the
// check in place of main, since the report rounds its figures.
import random { Rng }
import sweep/review
import ./file_text { cell_json, pose_words }
import ./plain_sweep { Place }
import ./random_models { random_cell, random_place }
import ./fixtures { says_half_turn, verdicts_on }

const samples = 200

// Checks `contacts` against the clearance of each of `tools` at evenly spaced poses of the move.
fn expect_contacts(
  cell: plain_sweep.Cell,
  tools: [Text],
  move: plain_sweep.Move,
  contacts: [review.Contact],
) {
  expect contacts.all(contact => tools.has(contact.tool))
  for tool_name in tools {
    tool = cell.tools[tool_name]
    for volume_name, volume in cell.volumes {
      found =
        contacts.first_where(contact => contact.tool == tool_name and contact.volume == volume_name)
      var least = F64.infinity()
      for sample in 0..=samples {
        fraction = F64(sample) / F64(samples)
        clearance = move.clearance_at(fraction, tool, volume)
        if fraction < (found?.begins else 2.0) { expect clearance > cell.margin }
        least = min(least, clearance)
      }

      contact = found else continue
      between_samples = move.max_travel(tool) / F64(2 * samples)
      expect move.clearance_at(contact.begins, tool, volume) <= cell.margin + 0.00002
      expect least - between_samples - 0.002 <= contact.clearance <= least + 0.002
    }
  }
}

// The tools that a step's move carries, the changes at its end, and the tools that those mount.
data Tooling { carried: List<Text>, changes: Text = "", mounted: List<Text> = [] }

const toolings: List<Tooling> = [
  Tooling { carried: [], changes: "attach camera", mounted: ["camera"] },
  Tooling { carried: ["camera"], changes: "attach probe", mounted: ["probe"] },
  Tooling { carried: ["camera", "probe"] },
  Tooling { carried: ["camera", "probe"], changes: "detach camera" },
  Tooling { carried: ["probe"], changes: "detach probe attach camera", mounted: ["camera"] },
  Tooling { carried: ["camera"], changes: "attach probe detach camera", mounted: ["probe"] },
  Tooling { carried: ["probe"] },
]

// How a step's move is written, and what the model makes of it. `end` is the flange's place.
data ModelStep { words: Text, guide: Text? = none, move: plain_sweep.Move, end: Place }

fn flange_step(start: Place, end: Place) -> ModelStep {
  ModelStep { words: pose_words(end), move: plain_sweep.Move(start, end), end }
}

fn random_tip_step(edit rng: Rng, start: Place, name: Str, tool: plain_sweep.Tool) -> ModelStep {
  tip = tool.mount.placing(tool.tip)
  from = start.placing(tip)
  written = random_place(edit rng, 400)
  (words, to) = match rng.below(3) {
    0 => (pose_words(written), written)
    1 => (pose_words(written, "by"), from.placing(written))
    else => (pose_words(written, "by").cut_text(" rpy").0, from.placing(written.without_turn()))
  }

  ModelStep {
    words: "tip {name} {words}",
    guide: name,
    move: plain_sweep.Move.guided(from, to, tip),
    end: to.placing(tip.reversed()),
  }
}

// Returns a step for each of the toolings. A tip guides each later one by `tip_chance`.
fn random_steps(edit rng: Rng, model: plain_sweep.Cell, tip_chance: F64) -> List<ModelStep> {
  var flange = random_place(edit rng, 400)
  var steps: List<ModelStep> = [flange_step(flange, flange)]
  for tooling in toolings[1..] {
    step = if rng.chance(tip_chance) {
      name = tooling.carried[rng.below(tooling.carried.size)]
      random_tip_step(edit rng, flange, name, model.tools[name])
    } else {
      flange_step(flange, random_place(edit rng, 400))
    }

    flange = step.end
    steps.push(step)
  }

  steps
}

fn expect_verdicts_to_match_model(seed: u32, tip_chance: F64) {
  var rng = random.new(seed)
  model = random_cell(edit rng)
  steps = random_steps(edit rng, model, tip_chance)
  var runbook = ""
  for index, step in steps {
    runbook.add("{index} {step.words} {toolings[index].changes}\n")
  }

  verdicts = verdicts_on(runbook, cell_json(model))
  expect verdicts.map(verdict => verdict.tools) == toolings.map(tooling => tooling.carried)
  for index, step in steps {
    (verdict, tooling) = (verdicts[index], toolings[index])
    standing = plain_sweep.Move(step.end, step.end)
    expect verdict.guide == step.guide
    expect says_half_turn(verdict) == (step.move.is_half_turn() and not tooling.carried.is_empty())
    expect_contacts(model, tooling.carried, step.move, verdict.contacts)
    expect_contacts(model, tooling.mounted, standing, verdict.mounting_contacts)
  }
}

test "the verdicts on random files match a plain model of the sweep" (seed: u32) {
  expect_verdicts_to_match_model(seed, tip_chance: 0.0)
}

test "the verdicts on random runbooks with tips match the plain model too" (seed: u32) {
  expect_verdicts_to_match_model(seed, tip_chance: 0.8)
}
