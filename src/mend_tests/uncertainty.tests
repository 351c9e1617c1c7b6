// Steady clocks are within their uncertainties of the true times.
import random
import system { FakeDisk }
import ../counter
import ../fit
import ../machine { Design, Shape }
import ../samples { Row, mark, open_rows, receive, run_board, send }
import ../stages { mended }
import ../survey
import ../true_runs { bursty_run, random_run }
import ./boards { CoreCount, FewCores, ShortBacklog, empty_run }
import ./checks { check_rules, check_true_run, recorded_on }

with Fs, Disk, FileInfo, FileControl = FakeDisk.new()

type EventCount = Int where 0 <= it <= 1500
type Drift = Int where 0 <= it <= 40_000
type Wander = Int where 0 <= it <= 50
type WideWander = Int where 0 <= it <= 1_000_000_000

// The wander is small, so that it turns around within such a short run.
test "on a simulated board, every event is within its core's uncertainty" (
  cores: CoreCount,
  events: EventCount,
  shape: Shape,
  bits: counter.StampBits,
  drift: Drift,
  wander: Wander,
  loses_messages: Bool,
  has_silent_core: Bool,
  seed: u64,
) {
  loss = if loses_messages { 30 } else { 0 }
  silent = u8(has_silent_core)
  board = run_board(Design { cores, events, shape, bits, drift, wander, loss, silent, seed })

  // Two clocks can be off in opposite directions.
  (timeline, summary) = mended(board.open(), 64, (drift * 21).ceil_div(10), wander)
  histories = List.filled_by(cores, core => board.history.filter(event => event.core == core))
  check_rules(recorded_on(board), timeline, summary)

  for entry in timeline {
    found = summary.cores[entry.core]
    uncertainty = found.uncertainty() else continue
    var reference = Int(entry.core)
    if found.fit.standing is :bounded(bound) {
      expect not bound.is_strained
      reference = bound.reference
    }

    true_time = board.clocks[reference].reading(histories[entry.core][entry.index].true_time)
    expect (entry.time - true_time).abs() <= uncertainty
  }
}

test "the uncertainty holds when traces start late, end early and back up" (
  cores: FewCores,
  max_drift: fit.Ppm,
  backlog_limit: ShortBacklog,
  seed: u64,
) {
  _ = check_true_run(random_run(cores, 60 * cores, max_drift, seed), max_drift, backlog_limit)
}

test "the uncertainty and the drifts hold when messages come in a few bursts" (
  cores: FewCores,
  seed: u64,
) {
  _ = check_true_run(bursty_run(cores, 200, seed), 1000)
}

test "the uncertainty holds on a board of 64 cores" {
  summary = check_true_run(random_run(64, 20_000, 200, each(1, 2)), 200)
  expect summary.cores.count(core => core.fit.standing is :bounded(_)) >= 32
}

test "the uncertainty holds days after the only messages, at the most drift that's allowed" {
  max_drift = each(0, 1, 1000, 100_000)
  var run = empty_run(2, each(-max_drift, max_drift))
  run[1].clock.hertz = each(1_000_000_000, 1000)
  run[0].record(0, :send, 1, 0)
  run[1].record(0, :receive, 0, 0)
  run[1].record(0, :send, 0, 0)
  run[0].record(0, :receive, 1, 0)

  // On the slowest clock, this is 2 ns before the end of a tick.
  run[1].record(500_000_000_000_000 - 5557, :mark, 0, 0)
  expect check_true_run(run, max_drift).cores[1].fit.standing is :bounded(_)
}

// Core 1 takes none of core 0's messages until core 2 has passed on a later one.
test "the uncertainty holds when a link forgets send times at the real limit" {
  count = 3 * survey.max_backlog_per_link
  relayed = 100 * count
  var run = empty_run(3, each(-1000, 1000))
  for i in 0..count { run[0].record(100 * i, :send, 1, i) }
  run[0].record(relayed, :send, 2, 0)
  run[2].record(relayed, :receive, 0, 0)
  run[2].record(relayed, :send, 1, 0)
  run[1].record(relayed, :receive, 2, 0)
  for i in 0..count { run[1].record(relayed + i, :receive, 0, i) }
  run[1].record(relayed + count, :send, 0, 0)
  run[0].record(relayed + count, :receive, 1, 0)
  expect check_true_run(run, 1000).cores[1].fit.standing is :bounded(_)
}

// The round trip is at 10,000 ns, when core 0 is 1000 ns behind and core 1 as far ahead. The mark
// is at 100,000 ns, when it's the other way round.
test "the uncertainty holds when two clocks stray as far as they may, in opposite ways" {
  traces = open_rows([
    [send(9000, 1, 0), receive(9000, 1, 0)],
    [receive(11_000, 0, 0), send(11_000, 0, 0), mark(99_000, 0)],
  ])
  (timeline, summary) = mended(traces, 16, 0, wander: 1000)
  expect summary.cores[1].uncertainty() is some(uncertainty)
    and (timeline[4].time - 101_000).abs() <= uncertainty < 4100
}

// Core 1 is 1000 ppm slow, so a millisecond on its clock is more than one on the reference's. The
// round trip is at 100 ms and the mark at 1 s, and both clocks stray by 1 ms at each.
test "the uncertainty holds when a slow clock strays as far as it may" {
  traces = open_rows([
    [send(99_000_000, 1, 0), receive(99_000_000, 1, 0)],
    [receive(100_900_000, 0, 0), send(100_900_000, 0, 0), mark(998_000_000, 0)],
  ])
  (timeline, summary) = mended(traces, 16, 1000, wander: 1_000_000)
  uncertainty = summary.cores[1].uncertainty() else panic("it's aligned")
  expect (timeline[4].time - 1_001_000_000).abs() <= uncertainty
}

// The cores are in a chain, and a message goes along it and back in an instant. Each has a mark
// long before or long after. At both times, each clock is at one of its limits.
test "the uncertainty holds with every clock at the limits of its drift and its wander" (
  max_drift: fit.Ppm,
  wander: WideWander,
  seed: u64,
) {
  var rng = random.new(seed)
  (cores, marked_at) = (each(2, 3, 4), each(10, 30))
  readings = List.filled_by(cores, core => {
    rate = 1_000_000 + if core == 0 { 0 } else { [-max_drift, max_drift][rng.below(2)] }
    [marked_at, 20].map(seconds => 1000 * seconds * rate + [-wander, wander][rng.below(2)])
  })

  // An event's value says which of the two times it's at.
  rows = List.filled_by(cores, core => {
    (own, previous, next) = (readings[core], u8.wrap(core - 1), u8(core + 1))
    all: List<Row> = [
      receive(own[1], previous, 1),
      send(own[1], next, 1),
      receive(own[1], next, 1),
      send(own[1], previous, 1),
      mark(own[0], 0),
    ]

    all.filter(row => row.peer < cores).sorted_by(row => row.time)
  })

  (timeline, summary) = mended(open_rows(rows), 16, max_drift, wander)
  expect summary.cores[1..].all(
    core => core.fit.standing is :bounded(bound) and not bound.is_strained
  )
  for entry in timeline {
    uncertainty = summary.cores[entry.core].uncertainty() else panic("it's bounded")
    expect (entry.time - readings[0][entry.event.value]).abs() <= uncertainty
  }
}
