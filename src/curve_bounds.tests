import system { FakeDisk }
import ./samples { Row, receive, send }
import ./stages { surveyed, tolerance_of }
import ./trace_file { TraceFile }
import ./true_runs { open_run, random_run, sway }

with Fs, Disk, FileInfo, FileControl = FakeDisk.new()

const millisecond = 1_000_000

fn bounds_of(take traces: List<TraceFile>, wander: Int, steady_for: SteadyFor) -> CurveBounds {
  (links, tallies) = surveyed(traces, stretch: steady_for / 4)
  find(links, tallies, links.cluster(0), tolerance_of(1000, wander), steady_for)
}

// There's an instant round trip every millisecond, and core 1's clock gains for 20 and then loses.
fn turning_clock() -> List<TraceFile> {
  var rows = List.filled(2, List<Row>())
  for i in 0..=40 {
    (time, gain) = (i * millisecond, 100 * (20 - (i - 20).abs()))
    rows[0].extend([send(time, 1, i), receive(time, 1, i)])
    rows[1].extend([receive(time + gain, 0, i), send(time + gain, 0, i)])
  }

  samples.open_rows(rows)
}

// In 8 ms around the turn, the offset is 200 from a line. Each of the two clocks can take half.
test "more wander is allowed only if the messages need it" {
  expect bounds_of(turning_clock(), 100, 8 * millisecond).wander == 100
  expect 50 < bounds_of(turning_clock(), 0, 8 * millisecond).wander <= 300
}

test "a piece's error is its distance from the truth, and what the clocks may stray" {
  bounds = bounds_of(turning_clock(), 100, 8 * millisecond)
  (from, to) = (Point { x: 5_000_500, y: -500 }, Point { x: 7_000_700, y: -700 })
  expect 400 <= bounds.worst_error(1, from, to, 2) <= 420
  expect 1400 <= bounds.worst_error(1, from, Point { ..to, y: each(300, -1700) }, 2) <= 1420
}

type FewCores = Int where 2 <= it <= 8

test "clocks that keep the promise are within their bounds" (cores: FewCores, seed: u64) {
  (run, steady_for, wander) = sway(random_run(cores, 100 * cores, 100, seed), seed)
  bounds = bounds_of(open_run(run), wander, steady_for)
  expect bounds.wander == wander
  for core, trace in run {
    for true_time in trace.true_times {
      own = Int(trace.clock.reading(true_time) / 1_000_000_000)
      offset = Int(run[0].clock.reading(true_time) / 1_000_000_000) - own
      for side in Side.all {
        if bounds.bound_at(core, side, own) is some(bound) { expect side.sign * offset <= bound }
      }
    }
  }
}
