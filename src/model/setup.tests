import ./cell { Volume }
import ./solids { Solid }

fn cell_of(names: [Text]) -> Cell {
  solid = Solid { shape: :sphere(10.0), pose: solids.pose([0.0; 3]) }
  Cell { margin: 25.0, volumes: names.map(name => Volume { name, solid }), tools: [] }
}

const guarded = cell_of(["side guard", "side", "guard", "crane"])

test "with no names, the cell stays as it is" {
  expect leave_out(guarded, []) == Setup { cell: guarded, left_out: [] }
}

test "volumes are left out once each, in the cell's order" {
  expect leave_out(guarded, ["crane", "side guard", "crane"])
    == Setup { cell: cell_of(["side", "guard"]), left_out: ["side guard", "crane"] }
}

test "a name has to be whole, and spelled as in the cell" {
  name = each("Crane", "cran", "crane ", "side,guard", "*", "")
  expect leave_out(guarded, ["side", name, "lamb"]) fails :unknown_volume(unknown)
    and unknown == name
}

test "one volume has to stay" {
  expect leave_out(guarded, ["side", "guard", "crane", "side"]).cell == cell_of(["side guard"])
  expect leave_out(guarded, ["side", "guard", "crane", "side guard"]) fails :no_volume_stays
  expect leave_out(cell_of(["lamp"]), ["lamp"]) fails :no_volume_stays
}

test "an unknown name is reported even if no volume would stay" {
  expect leave_out(cell_of(["lamp"]), ["lamp", "lamb"]) fails :unknown_volume("lamb")
}
