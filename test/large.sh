#!/bin/sh
# Mends long traces, and the largest board, with the built program.
set -eu

mend_board() {
  events=$1
  shift
  rm -rf board
  "$PROGRAM" simulate -o board --events "$events" "$@" > /dev/null
  "$PROGRAM" mend board/*.trace -o /dev/null 2> summary
  grep -q "^# events: $events," summary || { echo "$*: $(tail -n 1 summary)"; exit 1; }
}

mend_board 10000000 --cores 8 --bits 8
test "$(grep -c ' aligned' summary)" = 7

mend_board 1000000 --cores 256 --wander 500 --silent 2 --loss 5
test "$(grep -c unaligned summary)" = 2

mend_board 1000000 --cores 256 --shape ring --bits 32
test "$(grep -c ' aligned' summary)" = 255
