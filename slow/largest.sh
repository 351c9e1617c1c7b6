#!/bin/sh
# Follows the largest board, in the most pieces, within 1 GB. It takes about a minute, and needs GNU
# time. Run it in an empty folder, with the built program as $PROGRAM.
set -eu

"$PROGRAM" simulate -o board --cores 256 --events 20000000 > /dev/null
least=$("$PROGRAM" mend board/*.trace --steady-for 1000000 2>&1 | sed -n 's/.*at least //p')
env time -f %M -o peak "$PROGRAM" mend board/*.trace --steady-for "$least" --wander 100 \
  -o /dev/null --clocks clocks 2> summary
echo "the peak was $(cat peak) KB, for $(wc -l < clocks) lines of pieces"
test "$(grep -c ' aligned' summary)" = 255
test "$(cat peak)" -lt 976000
