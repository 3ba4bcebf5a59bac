# Notes

## Rules that must always hold
1. A move is approved only if every attached tool stays clear of every keep-out volume by the
   margin, along its whole path and not just at its ends. On that path, the tip that the step names,
   or else the flange, travels straight to the pose asked for. A turn of 179.99° or more has such a
   path each way around, whatever pose it starts from, and both have to be clear.
2. The arm never jumps: each move begins where the one before ended, whichever tips guide them and
   whichever tools are changed.
3. A tool counts as attached on every move after the step that mounts it, up to and including the
   move to the step that removes it, and on no other.
4. Every step is in the report exactly once, in runbook order, with its original number. Its line
   says "a half turn" just when its move carried a tool and was checked both ways around.
5. A rejection names the tool and the volume, and tells truly where the contact begins and what the
   smallest clearance is. A move that's plainly safe isn't rejected.
6. A runbook is never passed by mistake: not if a step was rejected, and not if a part of either
   file wasn't understood. One that has a zero byte never gets a report.
7. No report is ever printed for a cell that has no keep-out volume, whatever the runbook holds. A
   file with none, and no other mistake, is refused with
   `FILE: volumes: must have at least one keep-out volume`. If every name after `--without` is a
   volume's and none would stay, even in a cell of just one, the run is refused with
   `every volume is left out, but the cell must have at least one keep-out volume`.
8. A volume that `--without` leaves out never rejects a step, and every other volume has exactly the
   contacts that it has without the option. The report names every volume that was left out, and no
   other.
9. A well-formed tip has no effect on the report or the exit code unless a step names it.

## Other rules
**The check**
- A tool exactly at the margin is rejected, since rounding can't tell it from one just inside. A
  tool within 0.00002 mm of the margin may count as at it. That grows to about 0.001 mm with shapes
  that are 50 m long, and 0.01 mm at a kilometer.
- A tool that's mounted inside the margin rejects the move away too, at 0%.
- A turn between 179.9899° and 179.99° may or may not count as a half turn.
- Only the orientation counts, and not how it's written: yaw 0 to 350 turns back by 10°, and 0 to 360
  doesn't turn.
- Each `by` builds on the step before, so rounding adds up over a run of them, until the next `at`.
  In a cell a few meters across, it's under 0.0000001 mm after 36,000 of them.

**The report**
- A step's tools are listed in the order that they were attached. Contacts that begin together are
  in that order too, and then in the cell file's. Those of a mounting come after those of the move.
- Figures are rounded to the nearest, so a rejected clearance can read as the margin.

**The runbook**
- A step number begins with a digit, and may have letters and dots, as in 010, 4.2 or 12a. Numbers
  needn't rise, but no two may be written the same.
- A runbook is refused if it has no steps, names a tool that the cell lacks, attaches one that's
  attached, detaches one that isn't, or changes one twice in a step. It needn't attach any.
- A line ends with LF, CR LF or CR. A runbook is refused if a step or a comment has any other line
  break (a vertical tab, a form feed, U+0085, U+2028 or U+2029), since what follows may look like a
  step. A form feed may come before or after a step, and up to two byte-order marks may begin the
  file.
- After a tip's move, the flange may end up to 0.000001 mm out of range, for rounding. The tip may
  end out of range, and the flange may pass out of it on the way.

**The cell file**
- A cell file is refused if it has an unknown or repeated name, a negative margin, a size that isn't
  above 0, a tool with no parts, or a tool's name with a space or a # in it. It may have no tools,
  and its volumes may be any distance from the arm.
- A tip has no size, and needn't lie on a part. Mistakes in it are refused like those in a mount, and
  so is `"tip": null`.

**The command line**
- Whatever comes straight after `--without` is a volume's name, even `-north` or `--help`.
  `--without=lamp` works too. A name with a NUL can't be given, and one with a private-use character
  from U+10FE80 up may be refused as unknown, since those stand for bytes that aren't UTF-8.

**Which mistake is reported**
- Only the first is reported. The cell file comes first, then the names after `--without` in their
  order (`the cell has no volume named 'lamb'`), and then the runbook.
- A runbook that isn't UTF-8 is refused for that. Otherwise the earliest line's mistake comes first,
  and on a line, a zero byte comes before any other
  (`line N: there is a zero byte, so the file may be damaged`).
- A step that names a tip is refused for the first of these: the tool is unknown, it isn't attached
  during the move (`'probe' isn't attached`), it has no tip (`'camera' has no tip`), no whole `at` or
  `by` follows, a number is bad, or `the flange would end out of range`. Its tool changes come next.
