#!/bin/sh
# Tests the output and exit codes of the built program, $PROGRAM. It runs in an empty folder.
set -eu

# Runs a command, saves what it prints in the files out and err, and checks its exit code.
expect_exit() {
  expected_code=$1
  shift
  code=0
  "$@" > out 2> err || code=$?
  if [ "$code" != "$expected_code" ]; then
    echo "$*: expected exit code $expected_code, but got $code: $(cat err)"
    exit 1
  fi
}

expect_text() {
  grep -qF -- "$2" "$1" || { echo "expected '$2' in $1, but got: $(cat "$1")"; exit 1; }
}

expect_exit 1 "$PROGRAM" analyze missing results
expect_text err 'no such file or folder'

expect_exit 0 "$PROGRAM" --help
expect_text out usage

expect_exit 0 "$PROGRAM" sample fish
expect_exit 0 "$PROGRAM" analyze fish results
expect_text out '100 frames, 7 regions, 8 rises'

expect_exit 3 "$PROGRAM" analyze fish results
expect_text err 'it already exists'

# The results don't depend on how the frames were shared among the cores.
expect_exit 0 env STET_CORES=1 "$PROGRAM" analyze fish one-core
diff -r results one-core
