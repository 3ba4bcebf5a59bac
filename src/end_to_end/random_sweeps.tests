// Compares the verdicts on random files with the plain model. These tests call the parsers and the
// check in place of main, since the report rounds its figures.
import random
import parsing/cell_file
import parsing/runbook_file
import sweep/review
import ./plain_sweep
import ./fixtures { says_half_turn }

const samples = 200

// Checks `contacts` against the clearance of each of `tools` at evenly spaced poses of the move.
fn expect_contacts(
  cell: plain_sweep.Cell,
  tools: [Text],
  move: plain_sweep.Move,
  contacts: [review.Contact],
) {
  expect contacts.all(contact => tools.has(contact.tool))
  for tool_name in tools {
    tool = cell.tools[tool_name]
    for volume_name, volume in cell.volumes {
      found =
        contacts.first_where(contact => contact.tool == tool_name and contact.volume == volume_name)
      var least = F64.infinity()
      for sample in 0..=samples {
        fraction = F64(sample) / F64(samples)
        clearance = move.clearance_at(fraction, tool, volume)
        if fraction < (found?.begins else 2.0) { expect clearance > cell.margin }
        least = min(least, clearance)
      }

      contact = found else continue
      between_samples = move.max_travel(tool) / F64(2 * samples)
      expect move.clearance_at(contact.begins, tool, volume) <= cell.margin + 0.00002
      expect least - between_samples - 0.002 <= contact.clearance <= least + 0.002
    }
  }
}

test "the verdicts on random files match a plain model of the sweep" (seed: u32) {
  var rng = random.new(seed)
  model = plain_sweep.random_cell(edit rng)
  places = List.filled_by(5, _ => plain_sweep.random_place(edit rng, 400))
  changes = ["attach camera", "attach probe", "detach camera", "detach probe attach camera", ""]
  carried: List<List<Text>> = [[], ["camera"], ["camera", "probe"], ["probe"], ["camera"]]
  mounted: List<List<Text>> = [["camera"], ["probe"], [], ["camera"], []]
  var runbook = ""
  for index, place in places {
    runbook.add("{index} {place.in_runbook()} {changes[index]}\n")
  }

  cell = cell_file.parse(model.json())
  verdicts = review.check_runbook(cell, runbook_file.parse(runbook, cell.tools))
  expect verdicts.map(verdict => verdict.tools) == carried
  for index, verdict in verdicts {
    (from, to) = (places[max(index - 1, 0)], places[index])
    move = plain_sweep.Move(from, to)
    expect says_half_turn(verdict) == (move.is_half_turn() and not carried[index].is_empty())
    expect_contacts(model, carried[index], move, verdict.contacts)
    expect_contacts(model, mounted[index], plain_sweep.Move(to, to), verdict.mounting_contacts)
  }
}

test "the verdicts on random runbooks with tips match the plain model too" (seed: u32) {
  var rng = random.new(seed)
  model = plain_sweep.random_cell(edit rng)
  changes = ["attach probe", "detach camera", "attach camera detach probe", "attach probe", ""]
  carried: List<List<Text>> = [
    ["camera"],
    ["camera", "probe"],
    ["probe"],
    ["camera"],
    ["camera", "probe"],
  ]
  mounted: List<List<Text>> = [["probe"], [], ["camera"], ["probe"], []]
  var flange = plain_sweep.random_place(edit rng, 400)
  var runbook = "9 {flange.in_runbook()} attach camera\n"
  var expected = List<(Text?, plain_sweep.Move, plain_sweep.Move)>()
  for index, tools in carried {
    start = flange
    written = plain_sweep.random_place(edit rng, 400)
    guide: Text? = if rng.chance(0.8) { tools[rng.below(tools.size)] } else { none }
    move = if guide is some(name) {
      tip = model.tools[name].mount.placing(model.tools[name].tip)
      from = start.placing(tip)
      (words, to) = match rng.below(3) {
        0 => (written.in_runbook(), written)
        1 => (written.in_runbook("by"), from.placing(written))
        else => (written.in_runbook("by").cut_text(" rpy").0, from.placing(written.without_turn()))
      }

      runbook.add("{index} tip {name} {words} {changes[index]}\n")
      flange = to.placing(tip.reversed())
      plain_sweep.Move.guided(from, to, tip)
    } else {
      runbook.add("{index} {written.in_runbook()} {changes[index]}\n")
      flange = written
      plain_sweep.Move(start, flange)
    }

    expected.push((guide, move, plain_sweep.Move(flange, flange)))
  }

  cell = cell_file.parse(model.json())
  verdicts = review.check_runbook(cell, runbook_file.parse(runbook, cell.tools))
  expect verdicts[1..].map(verdict => verdict.tools) == carried
  for index, (guide, move, standing) in expected {
    verdict = verdicts[index + 1]
    expect verdict.guide == guide
    expect says_half_turn(verdict) == move.is_half_turn()
    expect_contacts(model, carried[index], move, verdict.contacts)
    expect_contacts(model, mounted[index], standing, verdict.mounting_contacts)
  }
}
