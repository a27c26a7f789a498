#!/bin/sh
# Tests the output and exit codes of the built program, $PROGRAM. It runs in an empty folder.
set -eu

# Runs a command, saves what it prints in the files out and err, and checks its exit code.
expect_exit() {
  expected_code=$1
  shift
  code=0
  "$@" > out 2> err || code=$?
  if [ "$code" != "$expected_code" ]; then
    echo "$*: expected exit code $expected_code, but got $code: $(cat err)"
    exit 1
  fi
}

expect_text() {
  grep -qF -- "$2" "$1" || { echo "expected '$2' in $1, but got: $(cat "$1")"; exit 1; }
}

# This shell is waiting for the tool, which is running.
expect_exit 0 "$PROGRAM" --interval 10ms $$
expect_text out "($$) is waiting for"

expect_exit 2 "$PROGRAM" 99999999
expect_text err "there's no process 99999999"

# A container has none in sight.
if grep -qs '^2 (kthreadd)' /proc/2/stat; then
  expect_exit 2 "$PROGRAM" 2
  expect_text err "is a kernel thread"
  [ ! -s out ]
fi

expect_exit 0 "$PROGRAM" --help
expect_text out usage
