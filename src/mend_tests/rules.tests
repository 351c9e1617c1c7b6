// The spec's rules hold on any traces, however wrong their clocks are.
import system { FakeDisk }
import ../events { LocalTime }
import ../fit
import ../samples {
  Action, Row, Who, act_out, busy_actions, open_rows, receive, rows_by_core, send,
}
import ../stages { mended }
import ../survey
import ./boards { CoreCount, ShortBacklog, arbitrary_rows }
import ./checks { can_be_ordered, check_rules, recorded_in }

with Fs, Disk, FileInfo, FileControl = FakeDisk.new()

test "the rules hold however wrong the clocks are" (
  actions: List<Action>,
  seed: u64,
  late: Who,
  early: Who,
  spare: u8,
  max_drift: fit.Ppm,
) {
  rows = rows_by_core(act_out(busy_actions(actions, seed), late, early))
  (timeline, summary) = mended(open_rows(rows), 2 + spare, max_drift)
  check_rules(recorded_in(rows), timeline, summary)
}

// At the slowest of these rates, a run takes days.
type Rate = Int where 32 <= it <= 100_000_000_000

test "the rules hold when the clocks' rates are wildly apart" (
  seed: u64,
  rates: [Rate; 3],
  max_drift: fit.Ppm,
  wander: LocalTime,
) {
  rows = rows_by_core(act_out(busy_actions([], seed)))
  files = List.filled_by(3, core => samples.trace_of(u8(core), rows[core], rates[core]))
  (timeline, summary) = mended(samples.open_files(files), 16, max_drift, wander)
  check_rules(recorded_in(rows), timeline, summary)
}

test "any traces are mended if they can be put in order, and refused if not" (
  cores: CoreCount,
  max_drift: fit.Ppm,
  wander: LocalTime,
  backlog_limit: ShortBacklog,
  seed: u64,
) {
  rows = arbitrary_rows(cores, seed)
  if can_be_ordered(rows) {
    (timeline, summary) = mended(open_rows(rows), 4, max_drift, wander, backlog_limit)
    check_rules(recorded_in(rows), timeline, summary)
  } else {
    expect mended(open_rows(rows), 4, max_drift, wander, backlog_limit) fails survey.Deadlock { .. }
  }
}

test "a chain of all 256 cores, each as late as it can be, doesn't overflow" {
  late = (1 << 50) - 1
  rows = List.filled_by(256, core => {
    var own = List<Row>()
    if core > 0 { own.push(receive(0, u8(core - 1), 0)) }
    if core < 255 {
      own.extend([send(late, u8(core + 1), 0), receive(late, u8(core + 1), 0)])
    }

    if core > 0 { own.push(send(late + 1, u8(core - 1), 0)) }
    own
  })

  (timeline, summary) = mended(open_rows(rows), 16, 100_000, steady_for: each(none, some(1 << 46)))
  check_rules(recorded_in(rows), timeline, summary)
}

// Each core but the first holds the message for 13 days, and the first sees it back at once.
test "a ring of all 256 cores, as wrong as it can be, doesn't overflow" {
  (late, wander) = (1 << 50, each(0, 1 << 50))
  rows = List.filled_by(256, core => {
    (previous, next) = (u8((core + 255) % 256), u8((core + 1) % 256))
    var own: List<Row> = [receive(0, previous, 0), send(late, next, 0)]
    if core == 0 { own = [send(0, next, 0), receive(0, previous, 0)] }
    own
  })

  (timeline, summary) =
    mended(open_rows(rows), 16, each(0, 100_000), wander, steady_for: each(none, some(1 << 46)))
  check_rules(recorded_in(rows), timeline, summary)
}
