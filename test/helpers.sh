# Checks that the scripts share.

# Runs the command after $1, which has to exit with $1. Saves its standard error in the file err.
expect_exit() {
  expected_code=$1 code=0
  shift
  "$@" 2> err || code=$?
  if [ "$code" != "$expected_code" ]; then
    echo "$*: expected exit code $expected_code, but got $code: $(cat err)" >&2
    exit 1
  fi
}

# Checks the spec's rules on the text of the timeline in $1, which has to have $2 events.
expect_order() {
  awk -v expected="$2" '
    function fail(why) { print FILENAME ": " why ": " $0; exit 1 }
    /^#/ { next }
    count++ && $1 < now { fail("time runs backward") }
    $3 != events[$2]++ { fail("out of order") }
    $4 == "send" { sent[$2, $5, $6] = $1 }
    $4 == "receive" && !(($5, $2, $6) in sent && sent[$5, $2, $6] < $1) { fail("too soon") }
    { now = $1 }
    END { if (count != expected) { print FILENAME ": " count " events were read"; exit 1 } }
  ' "$1"
}

skip_without_gnu_time() {
  if ! env time -f %M -o peak true 2> /dev/null; then
    echo "it needs GNU time, to measure memory" > "$SKIP_FILE"
    exit 0
  fi
}
