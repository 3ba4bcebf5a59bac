# Notes

## Open questions about the spec
Each has the answer that the program gives today.

- **Which point travels in a straight line?** The flange, which is where tools are mounted. A
  controller that moves a tool's tip in a line, or that blends joint angles, takes another path.
- **Which way does a half turn go?** A move turns the shorter way around. Within 0.01° of a half
  turn the controller could go either way, so both ways have to be clear.
- **Does "contact" mean touching the volume, or entering its margin?** Entering its margin, since
  that's what rejects a move.
- **Is a tool exactly at the margin clear?** No. Rounding can't tell that from a tool just inside
  it, so the program takes the safe side. A tool within 0.00002 mm of the margin may count as at
  it. That grows to about 0.001 mm with shapes that are 50 m long, and 0.01 mm at a kilometer.
- **Can mounting a tool get a step rejected?** Yes. The tool isn't checked on the move to that step,
  but it is checked where it's mounted. Otherwise a runbook could end with a tool inside a volume,
  and be approved.
- **Should `--help` exit with 0 when files are named too?** It does, as is usual, and checks nothing.
  So a script that only reads the exit code would take `armcheck RUNBOOK CELL -h` for an approval.
  The alternative is to exit with 2 there.
- **May a cell have no keep-out volumes?** Yes, and every step is then approved. The alternative is
  to refuse such a file, as one that was probably left unfinished.

## Rules that must always hold
1. A move is approved only if every attached tool stays clear of every volume by the margin, along
   the whole sweep and not just at its ends.
2. A tool counts as attached on every move after the step that mounts it, up to and including the
   move to the step that removes it, and on no other.
3. Every step is in the report exactly once, in runbook order, with its original number.
4. A rejection names the tool and the volume, and tells truly where the contact begins and what the
   smallest clearance is. A move that's plainly safe isn't rejected.
5. A runbook is never passed by mistake: not if a step was rejected, and not if a part of either
   file wasn't understood.

## Other rules
- A step number begins with a digit, and may have letters and dots, as in 010, 4.2 or 12a. Numbers
  needn't rise, but no two may be written the same.
- Several tools may be attached at once. They aren't checked against each other.
- A runbook is refused, with no report, if it has no steps, names a tool that the cell lacks,
  attaches one that's attached, detaches one that isn't, or changes one twice in a step.
- A line ends with LF, CR LF or CR. A runbook is refused if a step or a comment has any other line
  break (a vertical tab, a form feed, U+0085, U+2028 or U+2029), since what follows may look like a
  step. A form feed may come before or after a step.
- A cell file is refused if it has an unknown or repeated name, a negative margin, a size that isn't
  above 0, a tool with no parts, or a tool's name with a space or a # in it.
- Only the first mistake in the files is reported.
- Only the orientation counts, and not how it's written: yaw 0 to 350 turns back by 10°, and 0 to 360
  doesn't turn.
- A rejection lists each pair of a tool and a volume once, earliest contact first.
- A tool that's mounted inside the margin also rejects the move away, at 0%.
- Figures in the report are rounded to the nearest, so a rejected clearance can read as the margin.
