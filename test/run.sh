#!/bin/sh
# Tests the output and exit codes of the built program, $PROGRAM. It runs in an empty folder.
set -eu

# Runs the program, saves what it prints in the files out and err, and checks its exit code.
expect_exit() {
  expected_code=$1
  shift
  code=0
  "$PROGRAM" "$@" > out 2> err || code=$?
  if [ "$code" != "$expected_code" ]; then
    echo "$*: expected exit code $expected_code, but got $code: $(cat err)"
    exit 1
  fi
}

expect_text() {
  grep -qF -- "$2" "$1" || { echo "expected '$2' in $1, but got: $(cat "$1")"; exit 1; }
}

# Core 3, with 8-bit stamps at 1 Hz, has marks at stamps 255 and 1.
printf 'MCT1\003\010\001\0\0\0\0\0\0\0\001\377\007\001\001\010\005\002' > by-hand
expect_exit 0 dump by-hand
expect_text out 257000000000

# A trace is read several times, so it can't be a pipe.
mkfifo pipe
expect_exit 2 dump pipe

expect_exit 0 --help
expect_text out usage
