#!/bin/sh
# Tests the output and exit codes of the built program, $PROGRAM. It runs in an empty folder.
set -eu
. "$(dirname "$0")/helpers.sh"

cat > cell.json <<'END'
{
  "margin": 25,
  "volumes": {"wall": {"shape": "box", "size": [10, 500, 500], "at": [500, 0, 0]}},
  "tools": {
    "ball": {"mount": {"at": [0, 0, 0]}, "parts": [{"shape": "sphere", "radius": 20, "at": [0, 0, 0]}]}
  }
}
END

begin_case 'a move that stops short'
printf '1 at 0 0 0 rpy 0 0 0 attach ball\n2 at 400 0 0 rpy 0 0 90\n' > short
expect_exit 0 short cell.json
expect_text out 'Runbook approved: 2 of 2 steps approved.'

begin_case 'a move through the wall'
printf '1 at 0 0 0 rpy 0 0 0 attach ball\n2 at 1000 0 0 rpy 0 0 90\n' > through
expect_exit 1 through cell.json
expect_text out 'ball and wall: contact begins at 45.0% of the move, smallest clearance 0.00 mm'

begin_case 'a missing runbook'
expect_exit 2 missing cell.json
expect_text err 'no such file or folder'

begin_case 'help'
expect_exit 0 --help
expect_text out usage
