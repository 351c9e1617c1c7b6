#!/bin/sh
# A longer trace doesn't need more memory. Each command's peak is compared with its own on a shorter
# run, so no size here depends on the machine.
set -eu
. "$(dirname "$0")/helpers.sh"

skip_without_gnu_time

# The long runs have 4 million events more, so keeping one byte for each would be twice this.
allowed_growth_kb=2048
short=600000
long=4600000

# Runs the program, which has to exit with $1, and adds its peak to the file named by $length.
measure_exit() {
  exit_code=$1
  shift
  expect_exit "$exit_code" env time -q -f "%M $*" -a -o "$length" "$PROGRAM" "$@" > /dev/null
}

measure() { measure_exit 0 "$@"; }

measure_board() {
  rm -rf board
  measure simulate -o board --events "$length" "$@"
  measure mend board/*.trace
}

# Writes a core's trace for a run in which core 1 takes none of core 0's messages until all have
# been sent, and core 2's take ever longer, so that every one of them is a corner of their hull.
backed_up_trace() {
  printf "MCT1\\00$1\\040\\0\\312\\232\\073\\0\\0\\0\\0"
  LC_ALL=C awk -v core="$1" -v messages=$((length / 4)) '
    function varint(n) {
      for (; n >= 128; n = int(n / 128)) printf "%c", 128 + n % 128
      printf "%c", n
    }
    function event(tag, gap, peer, number) {
      now += gap
      printf "%c%c%c", tag, now % 256, int(now / 2^8) % 256
      printf "%c%c%c", int(now / 2^16) % 256, int(now / 2^24) % 256, peer
      varint(number)
      count++
    }
    BEGIN {
      if (core == 2) event(3, 0, 0, 0)
      for (i = 0; i < messages; i++) core == 1 ? event(3, i, 2, i) : event(2, 100, 1, i)
      if (core == 1) for (i = 0; i < messages; i++) event(3, 1, 0, i)
      if (core == 0) event(2, 1, 2, 0)
      printf "%c", 5
      varint(count)
    }'
}

for length in $short $long; do
  measure_board --cores 8 --wander 2000 --loss 5
  measure mend board/*.trace --step 10
  measure mend board/*.trace --step 1000000000
  measure_board --cores 5 --shape pipeline --silent 1 --bits 4
  measure_exit 2 mend board/*.trace --step 1000000000
  measure_board --cores 1
  measure dump board/core0.trace

  for core in 0 1 2; do backed_up_trace $core > "backed-up$core"; done
  measure mend backed-up0 backed-up1 backed-up2 -o /dev/null
  grep -q "matched messages: $((length / 2 + 1))," err
  measure mend backed-up0 backed-up1 backed-up2 --step 10
done

awk -v allowed=$allowed_growth_kb '
  NR == FNR { short[FNR] = $1; next }
  $1 > short[FNR] + allowed { print "the peak grew from " short[FNR] " KB to " $0; failed = 1 }
  END { exit failed }
' $short $long
