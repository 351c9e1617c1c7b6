import system { FakeDisk }
import ./counter
import ./events { Core, Kind, LocalTime }
import ./machine { Design, Shape }
import ./samples { Step, Who, act_out, busy_steps, open_rows, rows_by_core, run_board }

with Fs, Disk, FileInfo, FileControl = FakeDisk.new()

fn mended(
  take traces: List<TraceFile>,
  capacity: Capacity,
  max_drift: fit.Ppm,
  wander: Int = 0,
) -> (List<Entry>, Summary) {
  plan = make_plan(edit traces, Tolerance { max_slope: fit.slope_for_drift(max_drift), wander })
  var timeline = List<Entry>()
  summary = plan.write_timeline(edit traces, capacity, entry => timeline.push(entry))
  (timeline, summary)
}

// Each core's events, as a kind, a peer and a value.
type Recorded = List<List<(Kind, Core, Int)>>

fn recorded_in(rows: [List<samples.Row>]) -> Recorded {
  rows.map(own => own.map(((_, kind, peer, value)) => (kind, peer, value)))
}

fn recorded_on(board: samples.Board) -> Recorded {
  List.filled_by(board.clocks.size, core => {
    board.history
      .filter(event => event.core == core)
      .map(event => (event.kind, event.peer, event.value))
  })
}

// The spec's rules, given what each core recorded.
fn check_rules(recorded: Recorded, timeline: [Entry], summary: Summary) {
  expect timeline.map(entry => entry.time).is_sorted()
  expect timeline.size == recorded.sum(events => events.size)
  for core, events in recorded {
    own = timeline.filter(entry => entry.core == core)
    expect own.map(entry => (entry.event.kind, entry.event.peer, Int(entry.event.value))) == events
  }

  var sent_at = Map<(Core, Core, Int), Int>(), talkers = Set<Int>(), matched = 0
  for Entry { time, core, event, .. } in timeline {
    if event.kind is :send { sent_at[(core, event.peer, event.value)] = time }
  }

  for Entry { time, core, event, .. } in timeline {
    if event.kind is :receive and sent_at.get((event.peer, core, event.value)) is some(sent) {
      expect sent < time
      matched += 1
      if core != event.peer { talkers.extend([Int(core), Int(event.peer)]) }
    }
  }

  expect summary.matched_messages == matched
  for core, found in summary.cores {
    expect (found.fit.standing is :unaligned) == not talkers.has(core)
  }
}

test "the rules hold however wrong the clocks are" (
  steps: List<Step>,
  seed: u64,
  late: Who,
  early: Who,
  spare: u8,
  max_drift: fit.Ppm,
) {
  rows = rows_by_core(act_out(busy_steps(steps, seed), late, early))
  (timeline, summary) = mended(open_rows(rows), 2 + spare, max_drift)
  check_rules(recorded_in(rows), timeline, summary)
}

// At the slowest of these rates, a run takes days.
type Rate = Int where 32 <= it <= 100_000_000_000

test "the rules hold when the clocks' rates are wildly apart" (
  seed: u64,
  rates: [Rate; 3],
  max_drift: fit.Ppm,
  wander: LocalTime,
) {
  rows = rows_by_core(act_out(busy_steps([], seed)))
  files = List.filled_by(3, core => samples.trace_of(u8(core), rows[core], rates[core]))
  (timeline, summary) = mended(samples.open_files(files), 16, max_drift, wander)
  check_rules(recorded_in(rows), timeline, summary)
}

type CoreCount = Int where 1 <= it <= 7
type EventCount = Int where 0 <= it <= 1500
type Drift = Int where 0 <= it <= 40_000
type Wander = Int where 0 <= it <= 50

// The wander is small, so that it turns around within such a short run.
test "on a simulated board, every event is within its core's uncertainty" (
  cores: CoreCount,
  events: EventCount,
  shape: Shape,
  bits: counter.StampBits,
  drift: Drift,
  wander: Wander,
  loses_messages: Bool,
  has_silent_core: Bool,
  seed: u64,
) {
  loss = if loses_messages { 30 } else { 0 }
  silent = u8(has_silent_core)
  board = run_board(Design { cores, events, shape, bits, drift, wander, loss, silent, seed })

  // Two clocks can be off in opposite directions.
  (timeline, summary) =
    mended(board.open(), 64, (drift * 21).ceil_div(10), (wander * 11).ceil_div(10))
  histories = List.filled_by(cores, core => board.history.filter(event => event.core == core))
  check_rules(recorded_on(board), timeline, summary)

  for entry in timeline {
    found = summary.cores[entry.core]
    uncertainty = found.uncertainty() else continue
    var reference = Int(entry.core)
    if found.fit.standing is :bounded(bound) {
      expect not bound.is_strained
      reference = bound.reference
    }

    true_time = board.clocks[reference].reading(histories[entry.core][entry.index].true_time)
    expect (entry.time - true_time).abs() <= uncertainty
  }
}

test "a board whose clocks wander is smoothed, and keeps the rules" {
  board = run_board(Design { wander: 1000, events: 30_000, shape: each(Shape.all) })
  (timeline, summary) = mended(board.open(), 4096, 1000)
  check_rules(recorded_on(board), timeline, summary)
  expect summary.cores.all(core => core.smoothing.largest_shift < 4000)
}

test "a chain of all 256 cores, each as late as it can be, doesn't overflow" {
  late = (1 << 50) - 1
  rows = List.filled_by(256, core => {
    var own = List<samples.Row>()
    if core > 0 { own.push((0, :receive, u8(core - 1), 0)) }
    if core < 255 {
      own.extend([(late, :send, u8(core + 1), 0), (late, :receive, u8(core + 1), 0)])
    }

    if core > 0 { own.push((late + 1, :send, u8(core - 1), 0)) }
    own
  })

  (timeline, summary) = mended(open_rows(rows), 16, 100_000)
  check_rules(recorded_in(rows), timeline, summary)
}
