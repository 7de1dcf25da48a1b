# What the scripts here share. Each starts in an empty folder, with the built program in $PROGRAM.
set -eu
. "$(dirname "$0")/tex.sh"

fail() { echo "$*"; cat "$TOP/out" 2> /dev/null; exit 1; }
lines() { printf '%s\n' "$@"; }
is_gone() { ! grep -qs '^State:[[:space:]]*[^Z[:space:]]' "/proc/$1/status"; }
pdf_is() { [ -f thesis.pdf ] && [ "$(paste -sd ' ' thesis.pdf)" = "$1" ]; }

# Checks which tools have run since the last check.
expect_ran() {
  ran=$(paste -sd ' ' "$TOP/ran")
  [ "$ran" = "$1" ] || fail "expected to run '$1', but ran '$ran'"
  : > "$TOP/ran"
}

# Waits up to a minute for a command to succeed.
wait_for() {
  for _ in $(seq 1200); do
    if "$@"; then return; fi
    sleep 0.05
  done
  fail "still not true: $*"
}

# Builds once with the options after the first argument, which is the exit code to expect. What it
# prints goes to $TOP/out.
expect_exit() {
  expected=$1 status=0
  shift
  "$PROGRAM" thesis.tex --once "$@" > "$TOP/out" 2>&1 || status=$?
  [ "$status" = "$expected" ] || fail "expected exit code $expected, but got $status from: --once $*"
}

# Checks that the program printed just these lines.
expect_printed() { lines "$@" | cmp -s - "$TOP/out" || fail "expected it to print: $*"; }

# Starts a watcher with these options. What it prints goes to $TOP/out. Under nohup it would
# inherit an ignored SIGHUP, so that's put back.
start_watcher() {
  : > "$TOP/out"
  env --default-signal=HUP "$PROGRAM" thesis.tex "$@" > "$TOP/out" 2>&1 &
  watcher=$!
}

# Waits for the watcher to end, and checks its exit code.
expect_watcher_exit() {
  status=0
  wait "$watcher" || status=$?
  watcher=
  [ "$status" = "$1" ] || fail "expected the watcher to exit with $1, but got $status"
}

stop_watcher() { kill -TERM "$watcher"; expect_watcher_exit 143; }

watcher=
trap '[ -z "$watcher" ] || { kill "$watcher" 2> /dev/null || true; wait; }' EXIT
