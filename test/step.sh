#!/bin/sh
# Puts a long timeline on steps with the built program, and checks the rules on its text.
set -eu

"$PROGRAM" simulate -o board --cores 5 --silent 1 --events 300000 --wander 1000 --loss 1 > /dev/null

# Lists the events by core and index, each with its time less its shift.
unshifted() {
  awk '!/^#/ { printf "%s %s %s %s %s %.0f\n", $2, $3, $4, $5, $6, $1 - $7 }' "$1" | LC_ALL=C sort
}

check_step() {
  step=$1
  shift
  "$PROGRAM" mend board/*.trace "$@" --clocks plain-clocks > plain
  "$PROGRAM" mend board/*.trace "$@" --clocks clocks --step "$step" > timeline
  cmp plain-clocks clocks
  unshifted plain > expected
  unshifted timeline | cmp - expected

  awk -v step="$step" '
    function fail(why) { print "--step " step ": " why ": " $0; exit 1 }
    /^# +[0-9]/ && ($12 != moved[$2] || $13 != largest[$2]) { fail("a wrong summary") }
    /^#/ { next }
    $1 % step { fail("not on a step") }
    count++ && $1 < now { fail("time runs backward") }
    $3 != events[$2]++ { fail("out of order") }
    $4 == "send" { sent[$2, $5, $6] = $1 }
    $4 == "receive" && !(($5, $2, $6) in sent && sent[$5, $2, $6] < $1) { fail("too soon") }
    $7 > largest[$2] { largest[$2] = $7 }
    { now = $1; moved[$2] += $7 > 0 }
  ' timeline
}

check_step 10
check_step 1000 --steady-for 1000000 --wander 100 --max-drift 2000
check_step 1000000000 --window 300000

# Too many of this board's events are put off for the default window to hold.
"$PROGRAM" simulate -o busy --cores 5 --silent 1 --events 300000 > /dev/null

check_stops() {
  status=0
  "$PROGRAM" mend busy/*.trace --step 1000000 "$@" > printed 2> errors || status=$?
  test $status = 2 || { echo "it exited with $status, and should have stopped"; exit 1; }
  grep -e --step errors | grep -q -e --window
  if grep status printed errors; then exit 1; fi
}

echo earlier | tee timeline clocks > expected
check_stops -o timeline --clocks clocks
check_stops --clocks clocks
cmp timeline expected
cmp clocks expected

"$PROGRAM" mend busy/*.trace --step 1000000 --window 300000 -o timeline 2> errors
grep -q '^# *4  unaligned .* 999983$' errors
test "$(tail -n 1 errors)" = \
  "clockmend: warning: --step put off events by up to 16980000000 ns; try a smaller step"
