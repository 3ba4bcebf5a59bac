#!/bin/sh
# Tests the output and exit codes of the built program, $PROGRAM. It runs in an empty folder.
set -eu

# Runs a command, saves what it prints in the files out and err, and checks its exit code.
expect_exit() {
  expected_code=$1
  shift
  code=0
  "$@" > out 2> err || code=$?
  if [ "$code" != "$expected_code" ]; then
    echo "$*: expected exit code $expected_code, but got $code: $(cat err)"
    exit 1
  fi
}

expect_text() {
  grep -qF -- "$2" "$1" || { echo "expected '$2' in $1, but got: $(cat "$1")"; exit 1; }
}

cat > cell.json <<'END'
{
  "margin": 25,
  "volumes": {"wall": {"shape": "box", "size": [10, 500, 500], "at": [500, 0, 0]}},
  "tools": {
    "ball": {"mount": {"at": [0, 0, 0]}, "parts": [{"shape": "sphere", "radius": 20, "at": [0, 0, 0]}]}
  }
}
END

printf '1 at 0 0 0 rpy 0 0 0 attach ball\n2 at 400 0 0 rpy 0 0 90\n' > short
expect_exit 0 "$PROGRAM" short cell.json
expect_text out 'Runbook approved: 2 of 2 steps approved.'

printf '1 at 0 0 0 rpy 0 0 0 attach ball\n2 at 1000 0 0 rpy 0 0 90\n' > through
expect_exit 1 "$PROGRAM" through cell.json
expect_text out 'ball and wall: contact begins at 45.0% of the move, smallest clearance 0.00 mm'

expect_exit 2 "$PROGRAM" missing cell.json
expect_text err 'no such file or folder'

expect_exit 0 "$PROGRAM" --help
expect_text out usage
