# armcheck

armcheck tells an engineer, before a shift, whether a robot arm can follow a maintenance runbook
without bringing a tool too close to anything. It reads two files:

- The **runbook** lists numbered steps. Each one moves the arm, attaches or detaches tools, or both.
- The **cell file** describes the workplace: the keep-out volumes, the shapes of the tools, and the
  margin that a tool has to keep from each volume.

It follows each move from one pose to the next, and approves a step only if every attached tool stays
clear all along the way. **The geometry behind that answer is tested, but not proved.** See
[Limits](#limits) and [What's proved](#whats-proved-and-whats-only-tested) before you rely on it.

## Checking a runbook
The cell in [examples/cell.json](examples/cell.json) has a press, a column and a lamp to keep out of,
and two tools, a probe and a camera. In [examples/inspection.runbook](examples/inspection.runbook),
`at` and `rpy` give the position and orientation of the flange, which is the end of the arm, where
tools are mounted:

```text
# Weekly inspection. With a pitch of 90, the probe lies level and points along the yaw.
10 at 600 0 1150 rpy 0 90 -60  attach probe
20 at 600 0 1150 rpy 0 90 60   # Both ends are clear, but the probe swings through the column.
30 attach camera
40 at 300 900 1150 rpy 0 90 90
50 at -400 900 1150 rpy 0 90 90  detach probe  # The camera passes just under the lamp.
60 at -400 0 1000 rpy 0 90 90  detach camera
```

Build the program from the project's top folder, and give it the runbook and then the cell file:

    stet build -o tmp/armcheck
    tmp/armcheck examples/inspection.runbook examples/cell.json

```text
Tools must stay more than 25 mm from every keep-out volume.

Step 10: approved, carrying no tool
Step 20: REJECTED, carrying probe
  probe and column: contact begins at 39.6% of the move, smallest clearance 0.00 mm
Step 30: approved, carrying probe
Step 40: approved, carrying probe, camera
Step 50: REJECTED, carrying probe, camera
  camera and lamp: contact begins at 28.0% of the move, smallest clearance 10.00 mm
Step 60: approved, carrying camera

Runbook REJECTED: 4 of 6 steps approved.
```

Under a rejected step, there's one line for each tool and volume that come too close, earliest first.
Contact begins where the tool enters the margin. A clearance of 0 means that it touches or enters
the volume itself.

The exit code is 0 if every step is approved, 1 if any is rejected, 2 if the command line or a file
can't be used, and 3 if the report couldn't be written. `-h` and `--help` print the usage, check
nothing and exit with 0, even when files are named.

## Writing the two files
Lengths are in millimeters and angles in degrees, and no number may be beyond ±1,000,000. `at` is a
position. `rpy` is roll, pitch and yaw, about the fixed x, y and z axes in that order.

### The cell file
The cell file is JSON. This is the one that all the examples use:

```json
{
  "margin": 25,
  "volumes": {
    "press": {"shape": "box", "size": [600, 400, 900], "at": [1300, -700, 450]},
    "column": {"shape": "cylinder", "radius": 100, "length": 3000, "at": [1200, 0, 1500]},
    "lamp": {"shape": "sphere", "radius": 120, "at": [0, 900, 1400]}
  },
  "tools": {
    "probe": {
      "mount": {"at": [0, 0, 50]},
      "tip": {"at": [0, 0, 600]},
      "parts": [
        {"shape": "cylinder", "radius": 30, "length": 100, "at": [0, 0, 50]},
        {"shape": "cylinder", "radius": 5, "length": 500, "at": [0, 0, 350]}
      ]
    },
    "camera": {
      "mount": {"at": [-90, 0, 0], "rpy": [0, 0, 90]},
      "parts": [{"shape": "box", "size": [80, 60, 120], "at": [0, 0, 60]}]
    }
  }
}
```

A volume is one shape, placed in the cell, and there has to be at least one. A tool has a `mount`,
which is placed from the flange, and `parts`, which are shapes placed from the mount. It may have a
`tip`, which is placed from the mount too, by `at` and `rpy`. A shape's `at` is its center, and `rpy`
can always be left out.

| `shape` | Its other fields |
|-|-|
| `box` | `size` as `[x, y, z]`, `at`, `rpy` |
| `cylinder` | `radius`, `length` along its own z axis, `at`, `rpy` |
| `sphere` | `radius`, `at` |

### The runbook
A runbook has one step on each line, and `#` starts a comment. A step has one of three forms:

    NUMBER [at X Y Z rpy ROLL PITCH YAW] [attach TOOL | detach TOOL]...
    NUMBER tip TOOL at X Y Z rpy ROLL PITCH YAW [attach TOOL | detach TOOL]...
    NUMBER tip TOOL by X Y Z [rpy ROLL PITCH YAW] [attach TOOL | detach TOOL]...

In the first form, the pose is the flange's, which travels in a straight line while it turns at an
even rate, the shorter way around. The arm starts at the first step's pose with no tools, and a later
step without a pose stays where the flange is.

The arm moves first, and then changes tools. So a tool isn't checked on the move to the step that
attaches it, but it is checked where it's mounted, and that can reject the step. Several tools may be
attached at once.

A runbook with a zero byte anywhere, even in a comment, is refused, since it may be damaged.

### Moving a tool's tip
With `tip TOOL`, it's that tool's tip that travels straight and turns evenly, for this step alone,
and the flange follows. `at` gives the tip's end pose in the cell. `by` places it from the tip as it
stands when the move begins, just as a part is placed from a mount, and doesn't turn without `rpy`.
This is [examples/probing.runbook](examples/probing.runbook), and its report:

```text
# Probing the top of the press. With a pitch of 180, the probe points down.
10 at 1300 -700 1800 rpy 0 180 0  attach probe
20 tip probe at 1300 -700 940 rpy 0 180 0  # The tip stops 40 mm above the press.
30 tip probe by 0 0 0 rpy 0 40 0           # The probe tilts about its still tip.
40 tip probe by 0 0 -100  detach probe     # It backs out along its own axis.
```

    tmp/armcheck examples/probing.runbook examples/cell.json

```text
Tools must stay more than 25 mm from every keep-out volume.

Step 10: approved, carrying no tool
Step 20: approved, carrying probe; guided by the tip of probe
Step 30: approved, carrying probe; guided by the tip of probe
Step 40: approved, carrying probe; guided by the tip of probe

Runbook approved: 4 of 4 steps approved.
```

The tool has to have a tip and be attached during the move, so the step that attaches it can't use
it. The flange has to end within ±1,000,000 on each axis.

## Half turns
A move whose shorter way around is 179.99° or more is a half turn. The controller could go either
way, so both have to be clear. If the move carries a tool, its line ends by saying so, whether it's
approved or rejected. Step 2 of [examples/half_turn.runbook](examples/half_turn.runbook) is one:

```text
1 at 600 0 1150 rpy 0 90 90 attach probe
2 at 600 0 1150 rpy 0 90 269.995
3 at 600 0 1150 rpy 0 90 180  # A pose on the way picks the direction.
4 at 600 0 1150 rpy 0 90 90
```

    tmp/armcheck examples/half_turn.runbook examples/cell.json

```text
Tools must stay more than 25 mm from every keep-out volume.

Step 1: approved, carrying no tool
Step 2: REJECTED, carrying probe; a half turn, checked both ways around
  probe and column: contact begins at 43.0% of the move, smallest clearance 0.00 mm
Step 3: approved, carrying probe
Step 4: approved, carrying probe

Runbook REJECTED: 3 of 4 steps approved.
```

The contact may be on either way around, even the one that you didn't mean. To pick the direction,
write a pose on the way. Steps 3 and 4 turn back through yaw 180 like that, and are approved.

## Leaving a volume out
If the crew takes something out of the cell for a job, name it with `--without VOLUME`. It's then no
keep-out volume for that run, so it has no contacts and rejects no step. The report lists those
volumes in the cell file's order, and counts them:

    tmp/armcheck examples/inspection.runbook examples/cell.json --without lamp --without column

```text
Tools must stay more than 25 mm from every keep-out volume.
Left out of this check: column
Left out of this check: lamp

Step 10: approved, carrying no tool
Step 20: approved, carrying probe
Step 30: approved, carrying probe
Step 40: approved, carrying probe, camera
Step 50: approved, carrying probe, camera
Step 60: approved, carrying camera

Runbook approved: 6 of 6 steps approved, with 2 volumes left out.
```

The option may come before or after the files, as often as needed. Each gives one whole name,
exactly as the cell spells it, as in `--without "side guard"`, and a repeat changes nothing. The run
is refused, with exit code 2, if a name is missing or isn't a volume's, or if no volume would stay.
A volume that's left out still has to be well formed.

## Limits
- A runbook that's cut short, or a file in the wrong units, isn't noticed.
- A controller that blends joint angles takes another path than the one that's checked.
- A turn after `by` goes the shorter way too, so 270° is checked as 90° back, and 360° as no turn.
- Only the parts of tools that the runbook attaches are checked, and only against volumes: not the
  arm, a tip, or one tool against another.
- Checking a move usually takes milliseconds. It's slowest where two long shapes twist past each
  other at a nearly steady distance inside the margin. That takes about a second for rods a meter
  long, and 20 seconds or more at a kilometer.

## What's proved, and what's only tested
**That an approved move is really clear is tested, not proved.** So is that a safe move is approved.
The proofs show that no step, tool or volume is lost between the files and the report, but they take
the geometry on trust. So below, "clear" means more than the margin away, as the program works it out.

### Proved
These hold for every run that finishes, once the command line and the cell's JSON have been parsed.

**The files**
- The cell has the margin and every volume, tool, part and tip that its file gives, with their own
  sizes and places. A cell with no volume is refused.
- In a runbook that's accepted, each line that isn't blank or a comment becomes one step, in order,
  with the number, pose, tip and tool changes that it gives. No word is ignored, and no two steps
  share a number.
- A runbook that has a zero byte anywhere gets no report.
- A step can use a tool's tip only if that tool is attached during the move, and the flange's
  position at the end, as the program works it out, is in range.
- `--without` leaves out just the volumes that it names, and changes nothing else in the cell. It's
  refused just when a name isn't a volume's, or no volume would stay. The rules below are about the
  volumes that stay.

**The check**
- Every step gets one verdict, in order and with its own number.
- A tool is carried on every move after the step that attaches it, up to and including the move to
  the step that detaches it, and on no other.
- Each move is worked out from the pose of the step before, the step's own pose and any tip that it
  names. That the flange or the tip then travels straight between the two is only tested.
- A step is approved only if every part of every carried tool is clear of every volume, with no
  stretch of the move skipped. A tool that the step attaches has to be clear where it's mounted.
- Only a tool that's carried or being attached can reject a step. It has to come within 0.00002 mm
  of the margin or closer, or reach a point past which the program can't show that it's clear.
- A rejection lists each tool and volume that aren't clear of each other, once for each pair and
  earliest first. The tool is clear of that volume up to where the contact is said to begin.
- A contact's clearance is one that a part of the tool has somewhere on the move, and the least that
  was found for the parts that aren't clear. That it's the smallest on the move is only tested.
- The check always ends. How soon is only tested.

**The report and the exit code**
- The report is about the two files that were named, and it's all that a check prints on standard
  output. If a file or a `--without` is refused, there's no report.
- Each step has one line, in order, with its number, its verdict, its tools and any tool whose tip
  guides it. Each of its contacts has a line below that. What a contact's line says is only tested.
- A step's line gets the words "a half turn, checked both ways around" just when its move carried a
  tool and was checked along two paths. Which moves those are, and that the paths are the two ways
  around, is only tested.
- Each volume that's left out has one line under the heading, in the cell's order.
- No name can forge a line that begins with "Step " or "Left out ". Control characters in names are
  replaced.
- The last line says "Runbook approved" just when every step is approved. Its counts are only tested.
- Apart from `-h` and `--help`, the exit code is 0 just when the report is written and every step is
  approved. It's 1 just when the report is written and a step is rejected.

### Only tested
- **The geometry** is only tested. That covers where the shapes are, where the flange ends after a
  tip's move, and the path of a move. It also covers that a turn of 179.99° or more is checked both
  ways around and one of 179.9899° or less isn't, that a clearance is never overstated, and how close
  the report's figures are to the true ones. The tests use cases worked out by hand, volumes that are
  put in a tool's way, and random files against a plain model that shares no geometry with the
  program.
- **Parsing the command line and the JSON** is only tested. So is that well-formed files are accepted,
  that a missing field and the other mistakes in NOTES.md are refused, and which mistake is reported
  first. The ranges of numbers are checked on every run, as the files are read.
- Only tests show that **a tip that no step names** changes nothing, and that `--without` doesn't
  change the contacts of the volumes that stay.
- **The wording** of errors and of the rest of the report is only tested, and so is the margin in its
  heading.

## Working on it
src/main.stet passes the files through four layers in src/: parsing/, kinematics/, sweep/ and
reporting/. They share the types in model/. A module's own tests are beside it, and src/end_to_end/
tests the whole program, with a file for each subject and the plain model in plain_sweep.tests.
[NOTES.md](NOTES.md) has the rules that must always hold. These two commands check everything:

    stet prove --thorough
    stet test --thorough --scripts
