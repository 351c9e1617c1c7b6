#!/bin/sh
# Follows changing clocks with the built program, and checks its table and its memory.
set -eu
. "$(dirname "$0")/helpers.sh"

# These clocks turn around every 4 to 20 ms, and their rates then change by up to 1000 ppm.
"$PROGRAM" simulate -o board --cores 5 --silent 1 --events 200000 --wander 1000 > /dev/null
"$PROGRAM" mend board/*.trace --steady-for 1000000 --wander 100 --max-drift 2000 \
  -o timeline --clocks clocks 2> summary
test "$(grep -c ' aligned' summary)" = 3

# The table alone turns each time that `dump` shows into the timeline's, less its shift.
for core in 0 1 2 3 4; do
  "$PROGRAM" dump "board/core$core.trace" | grep -v '^#' | cut -f 1 > own
  awk -v core=$core '!/^#/ && $2 == core { print $1 - $7 }' OFMT=%.0f timeline | paste own - > pairs
  awk -v core=$core '
    function fail(why) { print "core " core ": " why ": " $0; failed = 1; exit 1 }
    BEGIN { count = 0; i = 0 }
    NR == FNR {
      if (/^#/ || $1 != core) next
      if (count && ($2 != to[count - 1] || $4 != end[count - 1])) fail("a jump")
      from[count] = $2; to[count] = $3; start[count] = $4; end[count++] = $5
      next
    }
    FNR == 1 && $1 != from[0] { fail("not the first time") }
    {
      while (i < count - 1 && $1 > to[i]) i++
      miss = $1 + start[i] + (end[i] - start[i]) * ($1 - from[i]) / (to[i] - from[i]) - $2
      if (miss < -2 || miss > 2) fail("off by " miss)
      last = $1
    }
    END { if (!failed && last != to[count - 1]) fail("not the last time") }
  ' clocks pairs
done

skip_without_gnu_time

# The least --steady-for that's allowed makes the most pieces, and keeps the most messages.
"$PROGRAM" simulate -o long --cores 8 --events 20000000 > /dev/null
least=$("$PROGRAM" mend long/*.trace --steady-for 1000000 2>&1 | sed -n 's/.*at least //p')
env time -f %M -o peak "$PROGRAM" mend long/*.trace --steady-for "$least" --wander 100 \
  -o /dev/null 2> summary
test "$(grep -c ' aligned' summary)" = 7
test "$(cat peak)" -lt 97000 || { echo "the peak was $(cat peak) KB"; exit 1; }
