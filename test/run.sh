#!/bin/sh
# Tests the output and exit codes of the built program, $PROGRAM. It runs in an empty folder.
set -eu

# Runs the program, saves what it prints in the files out and err, and checks its exit code.
expect_exit() {
  expected_code=$1
  shift
  code=0
  "$PROGRAM" "$@" > out 2> err || code=$?
  if [ "$code" != "$expected_code" ]; then
    echo "$*: expected exit code $expected_code, but got $code: $(cat err)"
    exit 1
  fi
}

expect_text() {
  grep -qF -- "$2" "$1" || { echo "expected '$2' in $1, but got: $(cat "$1")"; exit 1; }
}

# Core 3, with 8-bit stamps at 1 Hz, has marks at stamps 255 and 1.
printf 'MCT1\003\010\001\0\0\0\0\0\0\0\001\377\007\001\001\010\005\002' > by-hand
expect_exit 0 dump by-hand
expect_text out 257000000000

expect_exit 0 simulate -o board --cores 5 --silent 1 --events 200000 --wander 2000 --loss 1
expect_exit 0 mend board/*.trace -o timeline
expect_text err unaligned

# The spec's rules, checked on the text itself.
awk '
  /^#/ { next }
  count++ && $1 < now { print "time runs backward: " $0; exit 1 }
  $3 != events[$2]++ { print "out of order: " $0; exit 1 }
  $4 == "send" { sent[$2, $5, $6] = $1 }
  $4 == "receive" && !(($5, $2, $6) in sent && sent[$5, $2, $6] < $1) { print "too soon: " $0; exit 1 }
  { now = $1 }
  END { if (count != 200000) { print count " events"; exit 1 } }
' timeline
for core in 0 1 2 3 4; do
  expect_exit 0 dump "board/core$core.trace"
  grep -v '^#' out | cut -f 2-5 > recorded
  awk -v core=$core '!/^#/ && $2 == core' timeline | cut -f 3-6 | cmp - recorded
done

head -c 1000 board/core0.trace > short
expect_exit 1 mend short board/core1.trace
expect_text err 'cut short'

# A link to a file that doesn't exist yet still names that file.
ln -s unborn link
expect_exit 2 mend board/*.trace -o unborn --clocks link
expect_exit 2 mend board/*.trace -o link --clocks board/../unborn
expect_text err 'the same file'
test ! -e unborn

# A trace is read several times, so it can't be a pipe.
mkfifo pipe
expect_exit 2 dump pipe

expect_exit 0 --help
expect_text out usage
