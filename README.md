# armcheck

Checks a maintenance runbook for a robot arm. It follows each move from one pose to the next, and
approves a step only if every attached tool stays clear of every keep-out volume by the margin, all
along the way. Only tools are checked, and not the arm's own links.

    stet build -o tmp/armcheck
    tmp/armcheck examples/inspection.runbook examples/cell.json

```text
Tools must stay more than 25 mm from every keep-out volume.

Step 10: approved, carrying no tool
Step 20: REJECTED, carrying probe
  probe and column: contact begins at 39.6% of the move, smallest clearance 0.00 mm
Step 30: approved, carrying probe
Step 40: approved, carrying probe, camera
Step 50: REJECTED, carrying probe, camera
  camera and lamp: contact begins at 28.0% of the move, smallest clearance 10.00 mm
Step 60: approved, carrying camera

Runbook REJECTED: 4 of 6 steps approved.
```

Contact begins where the tool enters the margin. A clearance of 0 means that it touches or enters
the volume itself. The exit code is 0 if every step is approved, 1 if any is rejected, 2 if the
command line or a file can't be used, and 3 if the report couldn't be written. `-h` and `--help`
print the usage, check nothing and exit with 0, even when files are named.

Checking a move usually takes milliseconds. It's slowest where two long shapes twist past each other
at a nearly steady distance inside the margin: about a second for rods a meter long, and 20 seconds
or more at a kilometer.

## Leaving a volume out
If the crew takes something out of the cell for a job, name it with `--without VOLUME`. It's then no
keep-out volume for that run, so it has no contacts and rejects no step.

    tmp/armcheck examples/inspection.runbook examples/cell.json --without lamp --without column

The report lists those volumes in the cell file's order, and counts them:

```text
Tools must stay more than 25 mm from every keep-out volume.
Left out of this check: column
Left out of this check: lamp

Step 10: approved, carrying no tool
...
Step 60: approved, carrying camera

Runbook approved: 6 of 6 steps approved, with 2 volumes left out.
```

The option may come before or after the files, as often as needed. Each gives one whole name,
exactly as the cell spells it, as in `--without "side guard"`, and a repeat changes nothing. The run
is refused, with exit code 2, if a name is missing or isn't a volume's, or if no volume would stay.
A volume that's left out still has to be well formed.

## The two files
Lengths are in millimeters and angles in degrees, and no number may be beyond ±1,000,000. `at` is a
position. `rpy` is roll, pitch and yaw, about the fixed x, y and z axes in that order.

**The runbook** has one step on each line, and `#` starts a comment:

    NUMBER [at X Y Z rpy ROLL PITCH YAW] [attach TOOL | detach TOOL]...
    NUMBER tip TOOL at X Y Z rpy ROLL PITCH YAW [attach TOOL | detach TOOL]...
    NUMBER tip TOOL by X Y Z [rpy ROLL PITCH YAW] [attach TOOL | detach TOOL]...

The arm moves, and then changes tools. In the first form, the pose is the flange's, which travels in
a straight line while it turns at an even rate, the shorter way around. The arm starts at the first
step's pose with no tools, and a later step without a pose stays where the flange is.

With `tip TOOL`, it's that tool's tip that travels and turns like that, for this step alone, and the
flange follows. `at` gives the tip's end pose in the cell. `by` places it from the tip as it stands
when the move begins, just as a part is placed from a mount, and doesn't turn without `rpy`. These
are from [examples/probing.runbook](examples/probing.runbook):

    20 tip probe at 1300 -700 940 rpy 0 180 0  # The tip stops 40 mm above the press.
    30 tip probe by 0 0 0 rpy 0 40 0           # The probe tilts about its still tip.
    40 tip probe by 0 0 -100  detach probe     # It backs out along its own axis.

The tool has to have a tip and be attached during the move, so the step that attaches it can't use
it. The flange has to end within ±1,000,000 on each axis. The step's line names the tool:

    Step 30: approved, carrying probe; guided by the tip of probe

**The cell file** is JSON, like [examples/cell.json](examples/cell.json). It has the `margin`, and
the `volumes` and `tools` by name. A volume is one shape, placed in the cell, and there has to be at
least one. A tool has a `mount`, with its `at` and `rpy` from the flange, and `parts`, which are
shapes placed from the mount. It may have a `tip`, which is placed from the mount too, as in
`"tip": {"at": [0, 0, 600], "rpy": [0, 0, 0]}`. A shape's `at` is its center, and `rpy` can always
be left out.

| `shape` | Its other fields |
|-|-|
| `box` | `size` as `[x, y, z]`, `at`, `rpy` |
| `cylinder` | `radius`, `length` along its own z axis, `at`, `rpy` |
| `sphere` | `radius`, `at` |

## What's proved, and what's only tested
The proofs follow a run from its two files and its options to its report and exit code, but take the geometry as
given. They cover every run that finishes.

| Part | What's proved | Where the proof stops |
|-|-|-|
| The cell file | The cell has the file's margin, and each of its volumes, tools, parts and tips, with their own sizes and places. A cell with no volume is refused, and nothing else that decodes is. | It begins once the JSON is decoded. |
| The runbook | Each line with any words before its comment becomes one step, in order, with the number, pose, tip and tool changes that it gives. No word is left over, and no two steps share a number. A tool whose tip is named is attached during that move, and the flange's computed position at its end is in range, to within 0.000001 mm. | It's about the runbooks that are accepted. It doesn't say that the flange's computed pose puts the tip where it's asked to be. |
| Leaving out | Just the volumes that are named go, and they're listed in the cell's order. The other volumes, the margin and the tools stay as they were. It's refused just when a name isn't a volume's, or no volume would stay. The rows below are about the volumes that stay. | It begins once the command line is parsed. It doesn't say which name a refusal gives, or compare a run with one that leaves nothing out. |
| Verdicts | Every step gets exactly one, in order and with its own number. It lists exactly the tools that an earlier step mounted and no step between removed, and names the tool whose tip guides it, if any. Its move is computed from the flange's pose at the step before, with its own tip on the line, or else the flange. The searches behind it always end. | It doesn't say how soon they end, or that the computed path really joins the two poses. |
| Approvals | No stretch of an approved move is skipped. For every part of every attached tool and every volume, the whole move is covered by spans whose computed clearance is above the margin. So is the place where a tool is mounted. | It doesn't say that the computed path or clearance is the true one. |
| Rejections | Only a tool that's attached, or that the step mounts, can reject it. There's a pose where its computed clearance is at most the margin plus 0.00002 mm, or from which even the shortest span can't be shown to be clear. Each pair of a tool and a volume that isn't clear is listed once, earliest first. | The same. |
| A contact's figures | It begins at such a pose, and every part is clear before that, on each way around. Its clearance is the least that's found for any part that isn't clear, on each way around, and is the computed clearance at some pose of the move. | It doesn't say that the search finds a part's closest pose. |
| The report | Each verdict has one line, in order, with its number, its outcome, its tools and any tool that guides it. Each of its contacts, on the move and at mounting, has a line below it. Each volume that's left out has a line under the heading, in order. No other line begins with "Step " or "Left out ", whatever the names are. The last line says "approved" just when every step is. | Control characters in a name are replaced. It doesn't cover the words and figures in a contact's line, the heading, or the last line's counts. |
| The command | The files named on the command line are the ones checked, less the volumes that it leaves out, and their report is all that's printed on standard output. The exit code is 0 just when the report is written and every step is approved, and 1 just when it's written and one is rejected. A file that's refused gets no report, and neither does a cell with no keep-out volume, or a run that leaves them all out. | `--help` checks nothing, and exits with 0. |

**The geometry is only tested:** where the flange ends after a tip's move, the path, when a turn
counts as a half turn, where the shapes are, that a span's computed clearance is never above the
true one, and how close the figures are to the true ones. So it's the tests that show that an
approved move is really clear, and that a safe move is approved. They use cases worked out by hand,
volumes that are put in a tool's way, and random files against a plain model that shares no geometry
with the program (src/plain_sweep.tests).

**These are only tested too:** that well-formed files are accepted, that the other mistakes listed
in NOTES.md and a missing field are refused, that a tip which no step names has no effect, that the
volumes which stay have the same contacts as without `--without`, which mistake is reported first,
the wording of the report and of errors, and that a run finishes in good time. The ranges of numbers
are checked at run time, as the files are read.
