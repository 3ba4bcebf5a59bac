#!/bin/sh
# Runs long runbooks in a crowded cell through the built program, $PROGRAM, and then leaves
# thousands of volumes out of a huge one.
set -eu
. "$(dirname "$0")/helpers.sh"

expect_line_count() { expect_equal "$(grep -c -- "$1" out)" "$2"; }
expect_summary() { expect_equal "$(tail -n 1 out)" "$1"; }

# Checks that the sed script in $1 picks the numbers from 1 to $2 out of the report, in order.
expect_numbers() {
  seq "$2" > expected
  sed -n "$1" out | diff expected - || fail "expected the numbers from 1 to $2, in order"
}

step_number='s/^Step \([0-9]*\):.*/\1/p'

# 200 posts stand in a row at y = 2000, and the probe reaches 1000 from the flange.
awk 'BEGIN {
  print "{\"margin\": 25, \"volumes\": {"
  for (i = 0; i < 200; i++) {
    printf "%s\"post %d\": {\"shape\": \"cylinder\", \"radius\": 50, \"length\": 3000, \"at\": [%d, 2000, 0]}\n",
      (i ? "," : ""), i, i * 5000
  }
  print "}, \"tools\": {\"probe\": {\"mount\": {\"at\": [0, 0, 0], \"rpy\": [0, 90, 0]},"
  print "\"tip\": {\"at\": [0, 0, 990]}, \"parts\": ["
  print "{\"shape\": \"cylinder\", \"radius\": 5, \"length\": 990, \"at\": [0, 0, 495]},"
  print "{\"shape\": \"sphere\", \"radius\": 10, \"at\": [0, 0, 990]}]}}}"
}' > cell.json

# The probe swings once in front of each post, 10 mm short of it, and then 48 times farther back.
begin_case 'swings'
awk 'BEGIN {
  for (i = 0; i < 10000; i++) {
    printf "%d at %d %d 0 rpy 0 0 %d%s\n", i + 1, int(i / 50) * 5000, (i % 50 < 2 ? 940 : -500),
      (i % 2 ? 170 : 10), (i ? "" : " attach probe")
  }
}' > runbook

expect_exit 1 runbook cell.json
expect_numbers "$step_number" 10000
expect_line_count '^  probe and post .* smallest clearance 10.00 mm$' 200
expect_summary 'Runbook REJECTED: 9,800 of 10,000 steps approved.'

# The tip goes up to each post, tilts in place with its ball 10 mm short of it, and backs away. Then
# it tilts to and fro 46 times.
begin_case 'moves at a tip'
awk 'BEGIN {
  print "1 at 0 440 0 rpy 0 0 90 attach probe"
  for (i = 1; i < 10000; i++) {
    if (i % 50 == 0 || i % 50 == 3) move = sprintf("at %d 1430 0 rpy 0 90 90", int(i / 50) * 5000)
    else if (i % 50 == 1) move = "by 0 0 500"
    else move = sprintf("by 0 0 0 rpy %d 0 0", (i % 2 ? -60 : 60))
    print i + 1, "tip probe", move
  }
}' > runbook

expect_exit 1 runbook cell.json
expect_numbers "$step_number" 10000
expect_line_count '; guided by the tip of probe$' 9999
expect_line_count '^  probe and post .* smallest clearance 10.00 mm$' 600
expect_summary 'Runbook REJECTED: 9,400 of 10,000 steps approved.'

# The probe turns by 179.99 degrees in front of each post, 10 mm short of it on the longer way
# around, and then 48 times farther back. Every move is a half turn.
begin_case 'half turns'
awk 'BEGIN {
  for (i = 0; i < 10000; i++) {
    printf "%d at %d %d 0 rpy 0 0 %s%s\n", i + 1, int(i / 50) * 5000, (i % 50 < 2 ? 940 : -500),
      (i % 2 ? "180.01" : "0"), (i ? "" : " attach probe")
  }
}' > runbook

expect_exit 1 runbook cell.json
expect_line_count '; a half turn, checked both ways around$' 9999
expect_line_count '^  probe and post .* smallest clearance 10.00 mm$' 200
expect_summary 'Runbook REJECTED: 9,800 of 10,000 steps approved.'

# The same runbook gets no report once it ends in a megabyte of zeros.
begin_case 'a damaged runbook'
{ printf '# '; head -c 1000000 /dev/zero; } >> runbook

expect_exit 2 runbook cell.json
[ ! -s out ] || fail 'expected no report'
expect_equal "$(cat err)" 'armcheck: runbook: line 10001: there is a zero byte, so the file may be damaged'

# 20,000 pins stand along the x axis, and the ball runs through them all. Only pin 0 stays.
begin_case 'volumes left out'
awk 'BEGIN {
  print "{\"margin\": 25, \"volumes\": {"
  for (i = 0; i < 20000; i++) {
    printf "%s\"pin%d\": {\"shape\": \"sphere\", \"radius\": 1, \"at\": [%d, 0, 0]}\n", (i ? "," : ""), i, i * 10
  }
  print "}, \"tools\": {\"ball\": {\"mount\": {\"at\": [0, 0, 0]},"
  print "\"parts\": [{\"shape\": \"sphere\", \"radius\": 10, \"at\": [0, 0, 0]}]}}}"
}' > cell.json
printf '1 at 200000 0 0 rpy 0 0 0 attach ball\n2 at 0 0 0 rpy 0 0 0\n' > runbook

expect_exit 1 runbook cell.json $(seq -f '--without pin%g' 19999 -1 1)
expect_numbers 's/^Left out of this check: pin//p' 19999
expect_equal "$(sed -n 's/^  ball and \(.*\): .*/\1/p' out)" pin0
expect_summary 'Runbook REJECTED: 1 of 2 steps approved, with 19,999 volumes left out.'
