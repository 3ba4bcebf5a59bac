# Notes

## Rules that must always hold
1. A move is approved only if every attached tool stays clear of every keep-out volume by the
   margin, along the whole sweep and not just at its ends.
2. A tool counts as attached on every move after the step that mounts it, up to and including the
   move to the step that removes it, and on no other.
3. Every step is in the report exactly once, in runbook order, with its original number.
4. A rejection names the tool and the volume, and tells truly where the contact begins and what the
   smallest clearance is. A move that's plainly safe isn't rejected.
5. A runbook is never passed by mistake: not if a step was rejected, and not if a part of either
   file wasn't understood.
6. No report is ever printed for a cell that has no keep-out volume, whether its file has none or
   `--without` leaves none.
7. A step that names a tip is approved only if every attached tool is clear along the whole path on
   which that tip travels straight to the pose asked for.
8. The arm never jumps: each move begins where the one before ended, whichever tips guide them and
   whichever tools are changed.
9. A well-formed tip has no effect on the report or the exit code unless a step names it.
10. A volume that `--without` leaves out is no keep-out volume for that run, and never rejects a
    step. Every other volume has exactly the contacts that it has without the option.
11. A report names every volume that was left out, and no other.
12. No report is ever printed for a runbook that has a zero byte.
13. A turn of 179.99° or more is approved only if both ways around are clear, whatever pose it
    starts from.
14. A step's line says "a half turn" just when its move carried a tool and was checked both ways
    around.

## Other rules
- In a step that names a tip, that tip travels in a straight line. In any other, the flange does,
  which is where tools are mounted. A controller that blends joint angles takes another path.
- A move whose shorter way is 179.99° or more is a half turn, and one of 179.9899° or less isn't. In
  between, it may be either. Each way around is checked with the tip or the flange on its line.
- A tip has no size, needn't lie on a part, and isn't itself checked. Mistakes in it are refused like
  those in a mount, and so is `"tip": null`.
- A step that names a tip is refused for the first of these: the tool is unknown, it isn't attached
  during the move (`'probe' isn't attached`), it has no tip (`'camera' has no tip`), no whole `at` or
  `by` follows, a number is bad, or `the flange would end out of range`. Its tool changes come next.
- The flange is out of range if it ends beyond ±1,000,000 on any axis, by more than 0.000001 mm for
  rounding. The tip may end beyond that, and the flange may pass beyond it on the way.
- Each `by` builds on the step before, so rounding adds up over a run of them, until the next `at`.
  In a cell a few meters across, it's under 0.0000001 mm after 36,000 of them.
- Contact begins where a tool enters the margin, since that's what rejects a move.
- A tool exactly at the margin is rejected, since rounding can't tell it from one just inside. A
  tool within 0.00002 mm of the margin may count as at it. That grows to about 0.001 mm with shapes
  that are 50 m long, and 0.01 mm at a kilometer.
- A tool is checked where it's mounted, though not on the move to that step, and that can reject the
  step. Otherwise a runbook could end with a tool inside a volume, and be approved.
- `-h` and `--help` print the usage, check nothing and exit with 0, even when files are named.
- Whatever comes straight after `--without` is a volume's name, even `-north` or `--help`.
  `--without=lamp` works too. A name with a NUL can't be given, and one with a private-use character
  from U+10FE80 up may be refused as unknown, since those stand for bytes that aren't UTF-8.
- A name that isn't one of the cell's volumes is refused with `the cell has no volume named 'lamb'`.
- A run that leaves out every volume is refused, even if the cell has just one, with
  `every volume is left out, but the cell must have at least one keep-out volume`.
- A step number begins with a digit, and may have letters and dots, as in 010, 4.2 or 12a. Numbers
  needn't rise, but no two may be written the same.
- Several tools may be attached at once. They aren't checked against each other.
- A runbook is refused, with no report, if it has no steps, names a tool that the cell lacks,
  attaches one that's attached, detaches one that isn't, or changes one twice in a step.
- A line ends with LF, CR LF or CR. A runbook is refused if a step or a comment has any other line
  break (a vertical tab, a form feed, U+0085, U+2028 or U+2029), since what follows may look like a
  step. A form feed may come before or after a step.
- A zero byte in a runbook, even in a comment, is refused with
  `line N: there is a zero byte, so the file may be damaged`. That comes after a mistake on an earlier
  line, and before any other on its own. A file that isn't UTF-8 is refused for that instead.
- A cell file is refused if it has an unknown or repeated name, a negative margin, a size that isn't
  above 0, a tool with no parts, or a tool's name with a space or a # in it.
- A cell file is refused if it has no keep-out volume, whatever the runbook holds, with
  `armcheck: FILE: volumes: must have at least one keep-out volume`. One volume is enough, however
  far it is from the arm. A cell with no tools is accepted, and so is a runbook that attaches none.
- Only the first mistake is reported, in this order: one in the cell file, even in a volume that's
  left out; a cell file with no volumes; the first name after a `--without` that isn't a volume's;
  every volume being left out; and one in the runbook.
- Only the orientation counts, and not how it's written: yaw 0 to 350 turns back by 10°, and 0 to 360
  doesn't turn. The same goes for `by`, so a yaw of 270 there turns back by 90°.
- A rejection lists each pair of a tool and a volume once, earliest contact first.
- A tool that's mounted inside the margin also rejects the move away, at 0%.
- Figures in the report are rounded to the nearest, so a rejected clearance can read as the margin.
