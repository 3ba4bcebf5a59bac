# Reviews

## 2027-01-07, at 1673f7d
One small bug, at the very edge of the half-turn rule.

### Bug: a turn of exactly 179.99° is sometimes checked only one way around
With examples/cell.json:

    1 at 600 0 1150 rpy 0 90 50 attach probe
    2 at 600 0 1150 rpy 0 90 229.99

- **The right answer:** step 2 is rejected, with exit code 1. The turn is 0.01° from a half turn, and
  NOTES.md says that within 0.01° both ways around have to be clear. The other way takes the probe
  through the column.
- **What the program did:** "Runbook approved: 2 of 2 steps approved.", with exit code 0.
- The same turn from yaw 51 to 230.99 is rejected, so one of the two is wrong even if "within" leaves
  out the edge. Of the whole starting yaws from 20 to 159, without the lamp and the press, 7 were
  approved and 133 rejected. Turns of 179.989° and 179.991° were right from all 140. It was also seen
  with `tip TOOL by … rpy 0 0 179.99`. It's minor, since the shorter way is clear, but 179.99 is what
  a crew might write to pick a direction.

### For the owner to decide
These aren't bugs, but each could hurt a user. All were run with examples/cell.json.

1. **A turn of more than 180° after `by` is approved without a warning, though the turn as written
   would collide.** After `1 at 1500 -650 1150 rpy 0 90 90 attach probe`, the step
   `2 tip probe by 0 0 0 rpy 90 0 0` is rejected for hitting the column. With 270 or 360 in place of
   90 it's approved, since it's checked as -90 or as no turn. That's the rule in NOTES.md, and it's
   safe if the controller does the same. Should such a step be refused, or marked in the report?
2. **A runbook that's cut short can be approved.** The first two lines of
   examples/inspection.runbook get "1 of 1 step approved" and exit code 0. Only the count shows it.
   Should a runbook have to mark its end?
3. **The arm itself isn't checked, and the report doesn't say so outright.** With no tool, a move from
   `600 0 1150` to `1800 0 1150` takes the flange through the column, and is approved.
4. **A run that leaves out every volume is refused,** though the ticket doesn't list that refusal.
   It's the open question in NOTES.md.

### What was tried
- **The geometry, which isn't proved,** against a separate model in extended precision. 16,000 random
  pairs of files, many with aligned or nearly aligned shapes, tips and half turns, agreed on every
  verdict, start of contact and clearance. So did 87,000 narrow gaps beside shapes of 0.1 mm to 1 km.
  Of 205,000 runs with the margin at or within 1 mm of the true clearance, three differed: the bug.
- **Input:** about 100 odd command lines, cells and runbooks, with repeated, missing and misspelled
  fields, odd numbers, line endings and encodings, a file twice over, and names that look like report
  lines or options. Each was read rightly or refused. A full or closed output gives exit code 3.
- **`--without`** on 400 random files, against the full report: the contacts, the lines under the
  heading, the counts and the exit code all agreed.
- **Time:** a million steps took 4 s, 360,000 `by` steps 1.4 s, and 20,000 attached tools 0.1 s. No
  steady slide or twist, just inside or outside the margin, took over a second.

## 2027-01-07, a second look, at b1007ef
No new bug. The one above, at 179.99°, is still there. This review looked where the first didn't.

### For the owner to decide
These add to the four above, worst first. They aren't bugs, but each could hurt a user. All were run
with examples/cell.json, changed only as they say.

5. **A damaged runbook can lose steps and be approved.** This one is rejected at step 2:

       1 at 600 0 1150 rpy 0 90 -60 attach probe # ready
       2 at 600 0 1150 rpy 0 90 60 # swing
       3 detach probe

   Overwrite it with zero bytes from `ready` up to `swing`, as a crash or a bad copy might, and it
   gets "2 of 2 steps approved" and exit code 0, since the zeros count as part of the comment. Marking
   the runbook's end, as in 2, wouldn't catch this. The same zeros in place of line 2 are refused.
   Should they be refused in a comment too?
6. **A file in the wrong units is approved without a warning.** Steps 1 and 2 above are approved if
   their angles are in radians (`rpy 0 1.571 -1.047`, then `rpy 0 1.571 1.047`). With the volumes and
   the margin in meters, examples/inspection.runbook goes from 4 of 6 to 6 of 6, and only the
   heading's "0.025 mm" shows it. Should the files have to name their units?
7. **A runbook that never attaches a tool is approved, though nothing was checked.** Steps 1 and 2
   above, without `attach probe`, get exit code 0. Each line says "carrying no tool", but the last
   line doesn't. It would happen if the probe were still on from the job before. NOTES.md allows it.
   Should the last line say so?
8. **A tip can be sent into a volume and be approved, if the tool's parts stop short of it.** Move the
   probe's tip from 600 to 700, as if it had been lengthened and its parts forgotten. Then
   examples/probing.runbook's first step, followed by `20 tip probe at 1300 -700 850 rpy 0 180 0`,
   puts the tip 50 mm inside the press, with exit code 0. NOTES.md says that a tip isn't checked,
   which suits a camera's focus. Should the report mention a tip that ends inside a volume?
9. **A half turn's rejection doesn't say that it's for the other way around.** With the probe level
   at `600 0 1150`, yaw 90 to 269.995 gets "contact begins at 43.0% of the move" for the column, though
   the shorter way points away from it throughout. That's the rule, but it can look like a false alarm.
10. **Two tools can be attached in the same space.** With the camera's mount at `[0, 0, 100]`, around
    the probe, attaching both is approved. So a forgotten `detach` isn't noticed. NOTES.md allows it.

### What was tried
- **The same move, written three ways:** forward, backward, and with the whole cell turned and
  shifted by up to 900 m on each axis. In 1,519 random pairs of files, on a grid or a hair off it,
  with 3.9 million contacts, the clearances agreed, and so did the starts of contact in the shifted
  cell. So did the verdicts, leaving aside clearances that read as the margin in files off the grid.
- **Rounding:** after 36,000 `by` steps, a tip at the margin was rejected, and one 0.001 mm outside it
  was approved.
- **A search for slow moves,** over 240,000 runs with shapes up to 3 m long. The slowest took 0.4 s.
  By hand, a 3 m edge that rocks 0.01 mm from another took 2 s. The time grows with steps × parts ×
  volumes: 500 × 20 × 100 took 0.4 s, and 2,000 × 50 × 1,000 took 33 s.
- **Files and pipes:** links, a folder, standard input, a writer or a reader that stalls for 40 s, a
  non-blocking pipe, a limit on the report's size, the report as a runbook or written over one, a
  runbook replaced during 2,000 runs, and signals. Each gave a whole report or a clear failure.
- **Text:** tools named `at`, `by`, `tip`, `rpy`, `attach` and `detach`, JSON names repeated through
  escapes, tiny sizes, odd margins, names with direction marks or line separators, and near misses of
  `--without` and `-h`. Each was read rightly or refused. The 22 given cases pass.

## What became of both reviews
The bug at 179.99° and items 5 and 9 are fixed. The owner settled that the other items keep their
answers: 4 is a rule in NOTES.md, and the rest are under "Limits" in README.md.
