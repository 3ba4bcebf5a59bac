# Checks that the scripts here share. A check that fails ends the script, and names the case.

begin_case() { case_name=$1; }

fail() {
  echo "$case_name: $1"
  exit 1
}

# Runs $PROGRAM with the arguments after the first, saves what it prints in the files out and err,
# and checks its exit code.
expect_exit() {
  expected_code=$1
  shift
  code=0
  "$PROGRAM" "$@" > out 2> err || code=$?
  [ "$code" = "$expected_code" ] || fail "expected exit code $expected_code, but got $code: $(cat err)"
}

expect_text() {
  grep -qF -- "$2" "$1" || fail "expected '$2' in $1, but got: $(cat "$1")"
}

expect_equal() {
  [ "$1" = "$2" ] || fail "expected '$2', but got '$1'"
}
