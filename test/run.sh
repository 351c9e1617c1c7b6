#!/bin/sh
# Tests the output and exit codes of the built program, $PROGRAM. It runs in an empty folder.
set -eu
. "$(dirname "$0")/helpers.sh"

expect_text() {
  grep -qF -- "$2" "$1" || { echo "expected '$2' in $1, but got: $(cat "$1")"; exit 1; }
}

# Core 3, with 8-bit stamps at 1 Hz, has marks at stamps 255 and 1.
printf 'MCT1\003\010\001\0\0\0\0\0\0\0\001\377\007\001\001\010\005\002' > by-hand
expect_exit 0 "$PROGRAM" dump by-hand > out
expect_text out 257000000000

expect_exit 0 "$PROGRAM" simulate -o board --cores 5 --silent 1 --events 200000 --wander 2000 --loss 1 > out
expect_exit 0 "$PROGRAM" mend board/*.trace -o timeline > out
expect_text err unaligned

expect_order timeline 200000
for core in 0 1 2 3 4; do
  expect_exit 0 "$PROGRAM" dump "board/core$core.trace" > out
  grep -v '^#' out | cut -f 2-5 > recorded
  awk -v core=$core '!/^#/ && $2 == core' timeline | cut -f 3-6 | cmp - recorded
done

head -c 1000 board/core0.trace > short
expect_exit 1 "$PROGRAM" mend short board/core1.trace > out
expect_text err 'cut short'

# A link to a file that doesn't exist yet still names that file.
ln -s unborn link
expect_exit 2 "$PROGRAM" mend board/*.trace -o unborn --clocks link > out
expect_exit 2 "$PROGRAM" mend board/*.trace -o link --clocks board/../unborn > out
expect_text err 'the same file'
test ! -e unborn

# A trace is read several times, so it can't be a pipe.
mkfifo pipe
expect_exit 2 "$PROGRAM" dump pipe > out

expect_exit 0 "$PROGRAM" --help > out
expect_text out usage
