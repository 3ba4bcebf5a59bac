// The cell as it stands for one run, once the crew has taken some of its volumes out.
pub module

import ./cell { Cell }

// `cell` has only the volumes that stay, and `left_out` names the others, in the cell file's order.
pub data Setup { cell: Cell, left_out: List<Text> }

pub type Error = unknown_volume(Text) | no_volume_stays

pub fn Error.message(self) -> Text {
  match self {
    :unknown_volume(name) => "the cell has no volume named '{name}'"
    :no_volume_stays =>
      "every volume is left out, but the cell must have at least one keep-out volume"
  }
}

pub fn leave_out(take whole: Cell, names: [Text]) -> Setup fails Error {
  known = Set.of(whole.volumes.map(volume => volume.name))
  if names.first_where(name => not known.has(name)) is some(unknown) {
    fail Error.unknown_volume(unknown)
  }

  named = Set.of(names)
  staying = whole.volumes.filter(volume => not named.has(volume.name))

  // With nothing to keep out of, any runbook would be approved.
  if staying.is_empty() { fail Error.no_volume_stays }

  left_out = whole.volumes.map(volume => volume.name).filter(name => named.has(name))
  Setup { cell: Cell { ..whole, volumes: staying }, left_out }
}
