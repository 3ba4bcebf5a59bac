# Reviews

## 2027-01-07, at 1673f7d
One small bug, at the very edge of the half-turn rule.

### Bug: a turn of exactly 179.99° is sometimes checked only one way around
With examples/cell.json:

    1 at 600 0 1150 rpy 0 90 50 attach probe
    2 at 600 0 1150 rpy 0 90 229.99

- **The right answer:** step 2 is rejected, with exit code 1. The turn is 0.01° from a half turn, and
  NOTES.md says that within 0.01° both ways around have to be clear. The other way takes the probe
  through the column.
- **What the program did:** "Runbook approved: 2 of 2 steps approved.", with exit code 0.
- The same turn from yaw 51 to 230.99 is rejected, so one of the two is wrong even if "within" leaves
  out the edge. Of the whole starting yaws from 20 to 159, without the lamp and the press, 7 were
  approved and 133 rejected. Turns of 179.989° and 179.991° were right from all 140. It was also seen
  with `tip TOOL by … rpy 0 0 179.99`. It's minor, since the shorter way is clear, but 179.99 is what
  a crew might write to pick a direction.

### For the owner to decide
These aren't bugs, but each could hurt a user. All were run with examples/cell.json.

1. **A turn of more than 180° after `by` is approved without a warning, though the turn as written
   would collide.** After `1 at 1500 -650 1150 rpy 0 90 90 attach probe`, the step
   `2 tip probe by 0 0 0 rpy 90 0 0` is rejected for hitting the column. With 270 or 360 in place of
   90 it's approved, since it's checked as -90 or as no turn. That's the rule in NOTES.md, and it's
   safe if the controller does the same. Should such a step be refused, or marked in the report?
2. **A runbook that's cut short can be approved.** The first two lines of
   examples/inspection.runbook get "1 of 1 step approved" and exit code 0. Only the count shows it.
   Should a runbook have to mark its end?
3. **The arm itself isn't checked, and the report doesn't say so outright.** With no tool, a move from
   `600 0 1150` to `1800 0 1150` takes the flange through the column, and is approved.
4. **A run that leaves out every volume is refused,** though the ticket doesn't list that refusal.
   It's the open question in NOTES.md.

### What was tried
- **The geometry, which isn't proved,** against a separate model in extended precision. 16,000 random
  pairs of files, many with aligned or nearly aligned shapes, tips and half turns, agreed on every
  verdict, start of contact and clearance. So did 87,000 narrow gaps beside shapes of 0.1 mm to 1 km.
  Of 205,000 runs with the margin at or within 1 mm of the true clearance, three differed: the bug.
- **Input:** about 100 odd command lines, cells and runbooks, with repeated, missing and misspelled
  fields, odd numbers, line endings and encodings, a file twice over, and names that look like report
  lines or options. Each was read rightly or refused. A full or closed output gives exit code 3.
- **`--without`** on 400 random files, against the full report: the contacts, the lines under the
  heading, the counts and the exit code all agreed.
- **Time:** a million steps took 4 s, 360,000 `by` steps 1.4 s, and 20,000 attached tools 0.1 s. No
  steady slide or twist, just inside or outside the margin, took over a second.
