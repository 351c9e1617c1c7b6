#!/bin/sh
# Puts a long timeline on steps with the built program, and checks the rules on its text.
set -eu
. "$(dirname "$0")/helpers.sh"

"$PROGRAM" simulate -o board --cores 5 --silent 1 --events 300000 --wander 1000 --loss 1 > /dev/null

# Lists the events by core and index, each with its time less its shift.
unshifted() {
  awk '!/^#/ { printf "%s %s %s %s %s %.0f\n", $2, $3, $4, $5, $6, $1 - $7 }' "$1" | LC_ALL=C sort
}

check_step() {
  step=$1
  shift
  "$PROGRAM" mend board/*.trace "$@" --clocks plain-clocks > plain
  "$PROGRAM" mend board/*.trace "$@" --clocks clocks --step "$step" > timeline
  cmp plain-clocks clocks
  unshifted plain > expected
  unshifted timeline | cmp - expected

  expect_order timeline 300000
  awk -v step="$step" '
    function fail(why) { print "--step " step ": " why ": " $0; exit 1 }
    /^# +[0-9]/ && ($12 != moved[$2] || $13 != largest[$2]) { fail("a wrong summary") }
    /^#/ { next }
    $1 % step { fail("not on a step") }
    $7 > largest[$2] { largest[$2] = $7 }
    { moved[$2] += $7 > 0 }
  ' timeline
}

check_step 10
check_step 1000 --steady-for 1000000 --wander 100 --max-drift 2000
check_step 1000000000 --window 300000

# Too many of this board's events are put off for the default window to hold.
"$PROGRAM" simulate -o busy --cores 5 --silent 1 --events 300000 > /dev/null

check_stops() {
  expect_exit 2 "$PROGRAM" mend busy/*.trace --step 1000000 "$@" > printed
  grep -e --step err | grep -q -e --window
  if grep status printed err; then exit 1; fi
}

echo earlier | tee timeline clocks > expected
check_stops -o timeline --clocks clocks
check_stops --clocks clocks
cmp timeline expected
cmp clocks expected

"$PROGRAM" mend busy/*.trace --step 1000000 --window 300000 -o timeline 2> err
grep -q '^# *4  unaligned .* 999983$' err
test "$(tail -n 1 err)" = \
  "clockmend: warning: --step put off events by up to 16980000000 ns; try a smaller step"
