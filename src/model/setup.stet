// The cell as it stands for one run, once the crew has taken some of its volumes out.
pub module

import ./cell { Cell }

// `cell` has only the volumes that stay, and `left_out` names the others, in the cell file's order.
pub data Setup { cell: Cell, left_out: List<Text> }

pub type Error = unknown_volume(Text) | no_volume_stays

pub fn Error.message(self) -> Text {
  match self {
    :unknown_volume(name) => "the cell has no volume named '{name}'"
    :no_volume_stays =>
      "every volume is left out, but the cell must have at least one keep-out volume"
  }
}

pub fn leave_out(take whole: Cell, names: [Text]) -> Setup fails Error {
  // Just the named volumes go, and they're listed in the cell's order. All else stays as it was.
  claim if succeeds {
    identical(result.cell.volumes, (old whole).volumes.filter(volume => not names.has(volume.name)))
      and identical(result.cell.margin, (old whole).margin)
      and identical(result.cell.tools, (old whole).tools)
      and result.left_out
        == (old whole).volumes.filter(volume => names.has(volume.name)).map(volume => volume.name)
  }

  // No volume goes unchecked without being listed, and none is listed but still checked.
  claim if succeeds {
    every volume in (old whole).volumes {
      result.left_out.has(volume.name) != result.cell.volumes.any(kept => identical(kept, volume))
    }
  }

  claim if succeeds { result.cell.volumes.size >= 1 }

  // It's refused just when a name is unknown, or no volume would stay.
  claim succeeds
    == (names.all(name => has_volume(old whole, name))
      and (old whole).volumes.any(volume => not names.has(volume.name)))

  named = Set.of(names)
  left_out = whole.volumes.filter(volume => named.has(volume.name)).map(volume => volume.name)
  found = Set.of(left_out)
  if names.first_where(name => not found.has(name)) is some(unknown) {
    fail Error.unknown_volume(unknown)
  }

  whole.volumes.retain(volume => not named.has(volume.name))

  // With nothing to keep out of, any runbook would be approved.
  if whole.volumes.is_empty() { fail Error.no_volume_stays }
  Setup { cell: whole, left_out }
}

spec fn has_volume(whole: Cell, name: Str) -> Bool {
  any volume in whole.volumes { volume.name == name }
}
