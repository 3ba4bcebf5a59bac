# armcheck

Checks a maintenance runbook for a robot arm. It follows each move from one pose to the next, and
approves a step only if every attached tool stays clear of every keep-out volume by the margin, all
along the way. Only tools are checked, and not the arm's own links.

    stet build -o tmp/armcheck
    tmp/armcheck examples/inspection.runbook examples/cell.json

```text
Tools must stay more than 25 mm from every keep-out volume.

Step 10: approved, carrying no tool
Step 20: REJECTED, carrying probe
  probe and column: contact begins at 39.6% of the move, smallest clearance 0.00 mm
Step 30: approved, carrying probe
Step 40: approved, carrying probe, camera
Step 50: REJECTED, carrying probe, camera
  camera and lamp: contact begins at 28.0% of the move, smallest clearance 10.00 mm
Step 60: approved, carrying camera

Runbook REJECTED: 4 of 6 steps approved.
```

Contact begins where the tool enters the margin. A clearance of 0 means that it touches or enters
the volume itself. The exit code is 0 if every step is approved, 1 if any is rejected, 2 if the
command line or a file can't be used, and 3 if the report couldn't be written.

## The two files
Lengths are in millimeters and angles in degrees, and no number may be beyond ±1,000,000. `at` is a
position. `rpy` is roll, pitch and yaw, about the fixed x, y and z axes in that order.

**The runbook** has one step on each line, and `#` starts a comment:

    NUMBER [at X Y Z rpy ROLL PITCH YAW] [attach TOOL | detach TOOL]...

The arm moves its flange to the pose, and then changes tools. The flange travels in a straight line
while it turns at an even rate, the shorter way around. The arm starts at the first step's pose with
no tools, and a later step without a pose stays where it is.

**The cell file** is JSON, like [examples/cell.json](examples/cell.json). It has the `margin`, and
the `volumes` and `tools` by name. A volume is one shape, placed in the cell. A tool has a `mount`,
with its `at` and `rpy` from the flange, and `parts`, which are shapes placed from the mount. A
shape's `at` is its center, and `rpy` can always be left out.

| `shape` | Its other fields |
|-|-|
| `box` | `size` as `[x, y, z]`, `at`, `rpy` |
| `cylinder` | `radius`, `length` along its own z axis, `at`, `rpy` |
| `sphere` | `radius`, `at` |

## What's proved, and what's only tested
These are proved, for any cell and steps once they've been read:
- Every step gets exactly one verdict, in runbook order and with its own number.
- A tool is carried on exactly the moves after the step that mounts it, up to the step that removes
  it.
- No stretch of an approved move is skipped. For every part of every attached tool and every volume,
  the whole move is covered by spans whose computed clearance is above the margin.

The geometry is only tested: the path, where the shapes are, and that a span's computed clearance is
never above the true one. So is the rest: that safe moves are approved, the figures in a rejection,
reading the files, the report's text and the exit code. The tests use cases worked out by hand, and
random shapes and moves against a plain way of measuring. The ranges of numbers are checked at run
time, as the files are read.
