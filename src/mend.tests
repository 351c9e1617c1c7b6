import random
import system { FakeDisk }
import ./counter
import ./events { Core, Kind, LocalTime }
import ./machine { Design, Shape }
import ./report
import ./samples {
  Action, Row, Who, act_out, busy_actions, mark, open_rows, receive, rows_by_core, run_board, send,
}
import ./stages { mended }
import ./true_runs { TrueClock, TrueTrace, bursty_run, open_run, random_run, sway }

with Fs, Disk, FileInfo, FileControl = FakeDisk.new()

// Each core's events, as a kind, a peer and a value.
type Recorded = List<List<(Kind, Core, Int)>>

fn recorded_in(rows: [List<Row>]) -> Recorded {
  rows.map(own => own.map(row => (row.kind, row.peer, row.value)))
}

fn recorded_on(board: samples.Board) -> Recorded {
  List.filled_by(board.clocks.size, core => {
    board.history
      .filter(event => event.core == core)
      .map(event => (event.kind, event.peer, event.value))
  })
}

// The spec's rules, given what each core recorded.
fn check_rules(recorded: Recorded, timeline: [Entry], summary: Summary) {
  expect timeline.map(entry => entry.time).is_sorted()
  expect timeline.size == recorded.sum(events => events.size)
  for core, events in recorded {
    own = timeline.filter(entry => entry.core == summary.cores[core].tally.core)
    expect own.map(entry => (entry.event.kind, entry.event.peer, Int(entry.event.value))) == events
  }

  var sent_at = Map<(Core, Core, Int), Int>(), talkers = Set<Int>(), matched = 0
  for Entry { time, core, event, .. } in timeline {
    if event.kind is :send { sent_at[(core, event.peer, event.value)] = time }
  }

  for Entry { time, core, event, .. } in timeline {
    if event.kind is :receive and sent_at.get((event.peer, core, event.value)) is some(sent) {
      expect sent < time
      matched += 1
      if core != event.peer { talkers.extend([Int(core), Int(event.peer)]) }
    }
  }

  expect summary.matched_messages == matched
  for found in summary.cores {
    expect (found.fit.standing is :unaligned) == not talkers.has(found.tally.core)
    check_pieces(found, timeline.filter(entry => entry.core == found.tally.core))
  }
}

// The pieces are all that a user has to convert a core's times with.
fn check_pieces(found: CoreSummary, own: [Entry]) {
  pieces = found.fit.pieces(found.tally)
  if own.is_empty() {
    expect pieces.is_empty()
    return
  }

  expect pieces[0].from.x == own[0].event.time
    and pieces[pieces.size - 1].to.x == own[own.size - 1].event.time
  expect every i in 1..pieces.size { pieces[i].from == pieces[i - 1].to }
  expect pieces.size == 1 or found.fit.standing is :bounded(_) | :one_way(_)
  expect pieces.all(
    piece => (piece.uncertainty is none) == (found.fit.standing is :unaligned | :one_way(_))
  )
  for entry in own {
    Piece { from, to, .. } = piece_at(pieces, entry.event.time)
    length = i128(max(to.x - from.x, 1))
    needed = entry.time - entry.shift - entry.event.time - from.y
    expect (length * needed - i128(to.y - from.y) * (entry.event.time - from.x)).abs() <= 2 * length
  }
}

fn piece_at(pieces: [Piece], time: Int) -> Piece {
  pieces[pieces.partition_point(piece => piece.to.x < time)]
}

test "the rules hold however wrong the clocks are" (
  actions: List<Action>,
  seed: u64,
  late: Who,
  early: Who,
  spare: u8,
  max_drift: fit.Ppm,
) {
  rows = rows_by_core(act_out(busy_actions(actions, seed), late, early))
  (timeline, summary) = mended(open_rows(rows), 2 + spare, max_drift)
  check_rules(recorded_in(rows), timeline, summary)
}

// At the slowest of these rates, a run takes days.
type Rate = Int where 32 <= it <= 100_000_000_000

test "the rules hold when the clocks' rates are wildly apart" (
  seed: u64,
  rates: [Rate; 3],
  max_drift: fit.Ppm,
  wander: LocalTime,
) {
  rows = rows_by_core(act_out(busy_actions([], seed)))
  files = List.filled_by(3, core => samples.trace_of(u8(core), rows[core], rates[core]))
  (timeline, summary) = mended(samples.open_files(files), 16, max_drift, wander)
  check_rules(recorded_in(rows), timeline, summary)
}

type CoreCount = Int where 1 <= it <= 7
type EventCount = Int where 0 <= it <= 1500
type Drift = Int where 0 <= it <= 40_000
type Wander = Int where 0 <= it <= 50

// The wander is small, so that it turns around within such a short run.
test "on a simulated board, every event is within its core's uncertainty" (
  cores: CoreCount,
  events: EventCount,
  shape: Shape,
  bits: counter.StampBits,
  drift: Drift,
  wander: Wander,
  loses_messages: Bool,
  has_silent_core: Bool,
  seed: u64,
) {
  loss = if loses_messages { 30 } else { 0 }
  silent = u8(has_silent_core)
  board = run_board(Design { cores, events, shape, bits, drift, wander, loss, silent, seed })

  // Two clocks can be off in opposite directions.
  (timeline, summary) = mended(board.open(), 64, (drift * 21).ceil_div(10), wander)
  histories = List.filled_by(cores, core => board.history.filter(event => event.core == core))
  check_rules(recorded_on(board), timeline, summary)

  for entry in timeline {
    found = summary.cores[entry.core]
    uncertainty = found.uncertainty() else continue
    var reference = Int(entry.core)
    if found.fit.standing is :bounded(bound) {
      expect not bound.is_strained
      reference = bound.reference
    }

    true_time = board.clocks[reference].reading(histories[entry.core][entry.index].true_time)
    expect (entry.time - true_time).abs() <= uncertainty
  }
}

// Mends the run, and checks every rule against its true times.
fn check_true_run(
  run: [TrueTrace],
  max_drift: fit.Ppm,
  backlog_limit: survey.BacklogLimit = survey.max_backlog_per_link,
  wander: Int = 0,
  steady_for: SteadyFor? = none,
  step: stepper.Step = 1,
) -> Summary {
  files = open_run(run)
  (timeline, summary) = mended(files, 64, max_drift, wander, backlog_limit, steady_for, step)
  check_rules(recorded_in(run.map(trace => trace.rows)), timeline, summary)

  var positions = [0; 256]
  for position, trace in run { positions[trace.core] = position }
  pieces = summary.cores.map(found => found.fit.pieces(found.tally))
  uncertainties = summary.cores.map(found => found.uncertainty())
  for entry in timeline {
    position = positions[entry.core]
    uncertainty = uncertainties[position] else continue
    var reference = position
    if summary.cores[position].fit.standing is :bounded(bound) {
      expect not bound.is_strained
      reference = bound.reference
    }

    truth = run[reference].clock.reading(run[position].true_times[entry.index])
    expect (i128(entry.time) * 1_000_000_000 - truth).abs() <= i128(uncertainty) * 1_000_000_000
    expect piece_at(pieces[position], entry.event.time).uncertainty is some(own)
      and (i128(entry.time - entry.shift) * 1_000_000_000 - truth).abs()
        <= i128(own) * 1_000_000_000
  }

  if steady_for is none { check_printed_summary(run, summary) }
  summary
}

fn check_printed_summary(run: [TrueTrace], summary: Summary) {
  text = report.summary_text(summary)
  for position, found in summary.cores {
    :bounded(bound) = found.fit.standing else continue
    row = text.lines()[1 + position].words().list()
    expect row[5].to_int() == found.uncertainty()

    // Without its point, a drift is in parts per billion.
    [least, most] = row[8..10].filter_map(word => word.replace(".", "").to_int()) else {
      panic("a limit isn't a number")
    }

    rate = 1_000_000_000 + run[bound.reference].clock.parts_per_billion
    gain = 1_000_000_000 + run[position].clock.parts_per_billion - rate
    expect least * rate <= gain * 1_000_000_000 <= most * rate
  }
}

type FewCores = Int where 1 <= it <= 12
type ShortBacklog = Int where 2 <= it <= 9

test "the uncertainty holds when traces start late, end early and back up" (
  cores: FewCores,
  max_drift: fit.Ppm,
  backlog_limit: ShortBacklog,
  seed: u64,
) {
  _ = check_true_run(random_run(cores, 60 * cores, max_drift, seed), max_drift, backlog_limit)
}

test "the uncertainty and the drifts hold when messages come in a few bursts" (
  cores: FewCores,
  seed: u64,
) {
  _ = check_true_run(bursty_run(cores, 200, seed), 1000)
}

test "the uncertainty holds on a board of 64 cores" {
  summary = check_true_run(random_run(64, 20_000, 200, each(1, 2)), 200)
  expect summary.cores.count(core => core.fit.standing is :bounded(_)) >= 32
}

// Core 1's clock is off by this many ppm, and the others' are exact.
fn empty_run(cores: Int, drift: Int) -> List<TrueTrace> {
  List.filled_by(cores, core => {
    parts_per_billion = if core == 1 { 1000 * drift } else { 0 }
    clock = TrueClock { hertz: 1_000_000_000, head_start: 5000 * core, parts_per_billion }
    TrueTrace { core: u8(core), clock }
  })
}

test "the uncertainty holds days after the only messages, at the most drift that's allowed" {
  max_drift = each(0, 1, 1000, 100_000)
  var run = empty_run(2, each(-max_drift, max_drift))
  run[1].clock.hertz = each(1_000_000_000, 1000)
  run[0].record(0, :send, 1, 0)
  run[1].record(0, :receive, 0, 0)
  run[1].record(0, :send, 0, 0)
  run[0].record(0, :receive, 1, 0)

  // On the slowest clock, this is 2 ns before the end of a tick.
  run[1].record(500_000_000_000_000 - 5557, :mark, 0, 0)
  expect check_true_run(run, max_drift).cores[1].fit.standing is :bounded(_)
}

// The round trip is at 10,000 ns, when core 0 is 1000 ns behind and core 1 as far ahead. The mark
// is at 100,000 ns, when it's the other way round.
test "the uncertainty holds when two clocks stray as far as they may, in opposite ways" {
  traces = open_rows([
    [send(9000, 1, 0), receive(9000, 1, 0)],
    [receive(11_000, 0, 0), send(11_000, 0, 0), mark(99_000, 0)],
  ])
  (timeline, summary) = mended(traces, 16, 0, wander: 1000)
  expect summary.cores[1].uncertainty() is some(uncertainty)
    and (timeline[4].time - 101_000).abs() <= uncertainty < 4100
}

// Core 1 takes none of core 0's messages until core 2 has passed on a later one.
test "the uncertainty holds when a link forgets send times at the real limit" {
  count = 3 * survey.max_backlog_per_link
  relayed = 100 * count
  var run = empty_run(3, each(-1000, 1000))
  for i in 0..count { run[0].record(100 * i, :send, 1, i) }
  run[0].record(relayed, :send, 2, 0)
  run[2].record(relayed, :receive, 0, 0)
  run[2].record(relayed, :send, 1, 0)
  run[1].record(relayed, :receive, 2, 0)
  for i in 0..count { run[1].record(relayed + i, :receive, 0, i) }
  run[1].record(relayed + count, :send, 0, 0)
  run[0].record(relayed + count, :receive, 1, 0)
  expect check_true_run(run, 1000).cores[1].fit.standing is :bounded(_)
}

test "a board whose clocks wander is smoothed, and keeps the rules" {
  board = run_board(Design { wander: 1000, events: 30_000, shape: each(Shape.all) })
  (timeline, summary) = mended(board.open(), 4096, 1000)
  check_rules(recorded_on(board), timeline, summary)
  expect summary.cores.all(core => core.smoothing.largest_shift < 4000)
}

test "a chain of all 256 cores, each as late as it can be, doesn't overflow" {
  late = (1 << 50) - 1
  rows = List.filled_by(256, core => {
    var own = List<Row>()
    if core > 0 { own.push(receive(0, u8(core - 1), 0)) }
    if core < 255 {
      own.extend([send(late, u8(core + 1), 0), receive(late, u8(core + 1), 0)])
    }

    if core > 0 { own.push(send(late + 1, u8(core - 1), 0)) }
    own
  })

  (timeline, summary) = mended(open_rows(rows), 16, 100_000, steady_for: each(none, some(1 << 46)))
  check_rules(recorded_in(rows), timeline, summary)
}

// Traces that no board need have made. Each core's sends, receives and times are drawn by
// themselves, so only their numbering is sure to be right.
fn arbitrary_rows(cores: Int, seed: u64) -> List<List<Row>> {
  var rng = random.new(seed)
  List.filled_by(cores, _ => {
    var next_numbers = List.filled_by(2 * cores, _ => rng.below(2)), time = 0
    List.filled_by(rng.below(12), _ => {
      time = min(time + rng.below(2) * rng.below(1 << [49, rng.below(50)][rng.below(2)]), 1 << 50)
      (peer, is_receive) = (rng.below(cores), rng.below(2) == 0)
      edit number = next_numbers[2 * peer + Int(is_receive)]
      number += if is_receive { 1 + rng.below(2) } else { 1 }
      if is_receive { receive(time, u8(peer), number) } else { send(time, u8(peer), number) }
    })
  })
}

// Takes any event that no untaken send has to come before, until none is left to take.
fn can_be_ordered(rows: [List<Row>]) -> Bool {
  var left = copy rows
  for _ in 0..rows.sum(own => own.size) {
    core = List.filled_by(left.size, core => core).find_where(core => {
      Row { kind, peer, value: number, .. } = left[core].first() else return false
      kind is :send
        or not samples.has_send(rows, peer, core, number)
        or not left[peer].any(row => row.kind is :send and row.peer == core and row.value <= number)
    }) else return false

    left[core].remove(0)
  }

  true
}

test "any traces are mended if they can be put in order, and refused if not" (
  cores: CoreCount,
  max_drift: fit.Ppm,
  wander: LocalTime,
  backlog_limit: ShortBacklog,
  seed: u64,
) {
  rows = arbitrary_rows(cores, seed)
  if can_be_ordered(rows) {
    (timeline, summary) = mended(open_rows(rows), 4, max_drift, wander, backlog_limit)
    check_rules(recorded_in(rows), timeline, summary)
  } else {
    expect mended(open_rows(rows), 4, max_drift, wander, backlog_limit) fails survey.Deadlock { .. }
  }
}

// Each core but the first holds the message for 13 days, and the first sees it back at once.
test "a ring of all 256 cores, as wrong as it can be, doesn't overflow" {
  (late, wander) = (1 << 50, each(0, 1 << 50))
  rows = List.filled_by(256, core => {
    (previous, next) = (u8((core + 255) % 256), u8((core + 1) % 256))
    var own: List<Row> = [receive(0, previous, 0), send(late, next, 0)]
    if core == 0 { own = [send(0, next, 0), receive(0, previous, 0)] }
    own
  })

  (timeline, summary) =
    mended(open_rows(rows), 16, each(0, 100_000), wander, steady_for: each(none, some(1 << 46)))
  check_rules(recorded_in(rows), timeline, summary)
}

// Core 2's clock is an hour ahead. Its only message was lost, and its trace ended before the next.
test "a core that exchanged no messages doesn't move the others" {
  hour = 3_600_000_000_000
  traces = open_rows([
    [send(1000, 1, 0), receive(1600, 1, 0), receive(2000, 2, 1)],
    [receive(300, 0, 0), send(400, 0, 0)],
    [send(hour, 0, 0)],
  ])
  (timeline, summary) = mended(traces, 16, 1000)
  expect summary.cores[2].fit.standing is :unaligned
  expect timeline.map(entry => entry.time) == [1000, 1250, 1350, 1600, 2000, hour]
}

// Turns each receive whose send isn't in the sender's trace into a mark.
fn without_unsent_receives(rows: [List<Row>]) -> List<List<Row>> {
  List.filled_by(rows.size, core => rows[core].map(row => {
    was_sent = samples.has_send(rows, row.peer, core, row.value)
    if row.kind is :receive and not was_sent { mark(row.time, row.value) } else { row }
  }))
}

fn mended_times(rows: [List<Row>]) -> List<(Int, Core, Int)> {
  (timeline, _) = mended(open_rows(rows), 1 << 20, 1000)
  timeline.map(entry => (entry.time, entry.core, entry.index)).sorted()
}

test "a receive with no send moves events no more than a mark would" (cores: CoreCount, seed: u64) {
  rows = arbitrary_rows(cores, seed)
  if can_be_ordered(rows) {
    expect mended_times(rows) == mended_times(without_unsent_receives(rows))
  }
}

// Core 1 is 1000 ppm slow, so a millisecond on its clock is more than one on the reference's. The
// round trip is at 100 ms and the mark at 1 s, and both clocks stray by 1 ms at each.
test "the uncertainty holds when a slow clock strays as far as it may" {
  traces = open_rows([
    [send(99_000_000, 1, 0), receive(99_000_000, 1, 0)],
    [receive(100_900_000, 0, 0), send(100_900_000, 0, 0), mark(998_000_000, 0)],
  ])
  (timeline, summary) = mended(traces, 16, 1000, wander: 1_000_000)
  uncertainty = summary.cores[1].uncertainty() else panic("it's aligned")
  expect (timeline[4].time - 1_001_000_000).abs() <= uncertainty
}

type WideWander = Int where 0 <= it <= 1_000_000_000

// The cores are in a chain, and a message goes along it and back in an instant. Each has a mark
// long before or long after. At both times, each clock is at one of its limits.
test "the uncertainty holds with every clock at the limits of its drift and its wander" (
  max_drift: fit.Ppm,
  wander: WideWander,
  seed: u64,
) {
  var rng = random.new(seed)
  (cores, marked_at) = (each(2, 3, 4), each(10, 30))
  readings = List.filled_by(cores, core => {
    rate = 1_000_000 + if core == 0 { 0 } else { [-max_drift, max_drift][rng.below(2)] }
    [marked_at, 20].map(seconds => 1000 * seconds * rate + [-wander, wander][rng.below(2)])
  })

  // An event's value says which of the two times it's at.
  rows = List.filled_by(cores, core => {
    (own, previous, next) = (readings[core], u8.wrap(core - 1), u8(core + 1))
    all: List<Row> = [
      receive(own[1], previous, 1),
      send(own[1], next, 1),
      receive(own[1], next, 1),
      send(own[1], previous, 1),
      mark(own[0], 0),
    ]

    all.filter(row => row.peer < cores).sorted_by(row => row.time)
  })

  (timeline, summary) = mended(open_rows(rows), 16, max_drift, wander)
  expect summary.cores[1..].all(
    core => core.fit.standing is :bounded(bound) and not bound.is_strained
  )
  for entry in timeline {
    uncertainty = summary.cores[entry.core].uncertainty() else panic("it's bounded")
    expect (entry.time - readings[0][entry.event.value]).abs() <= uncertainty
  }
}

// Every clock is exact. Core 0 leaves core 1's two messages in its mailbox for a second, but has
// heard from it through core 2 long before.
test "a guess at a one-way core's clock doesn't move the reference" {
  second = 1_000_000_000
  traces = open_rows([
    [receive(1000, 2, 0), receive(second, 1, 0), receive(second + 10, 1, 1)],
    [send(400, 0, 0), send(410, 0, 1), send(500, 2, 0)],
    [receive(700, 1, 0), send(800, 0, 0)],
  ])
  (_, summary) = mended(traces, 16, 1000, steady_for: each(none, some(1_000_000), some(second)))
  reference = summary.cores[0]
  expect reference.fit.standing is :reference
  expect reference.smoothing == Smoothing {}
}

// A core only writes to those of a higher rank, so offsets alone can put every message in order.
test "a board whose messages never lead back needs no smoothing" (
  cores: CoreCount,
  max_drift: fit.Ppm,
  seed: u64,
) {
  var rng = random.new(seed), ranks = List.filled_by(cores, core => core)
  rng.shuffle(edit ranks)
  var rows = List.filled(cores, List<Row>()), times = List.filled(cores, 0)
  for _ in 0..8 * cores {
    (sender, receiver) = (u8(rng.below(cores)), u8(rng.below(cores)))
    if ranks[sender] >= ranks[receiver] { continue }
    number = rows[sender].count(row => row.peer == receiver)
    for (core, kind, peer) in [(sender, Kind.send, receiver), (receiver, Kind.receive, sender)] {
      times[core] += rng.below(1 << rng.below(40))
      rows[core].push(Row { time: times[core], kind, peer, value: number })
    }
  }

  (timeline, summary) = mended(open_rows(rows), 16, max_drift)
  check_rules(recorded_in(rows), timeline, summary)
  expect timeline.all(entry => entry.shift == 0)
}

fn status_of(found: CoreSummary) -> fit.Standing {
  if found.fit.standing is :bounded(bound) {
    :bounded(fit.Bound { ..bound, errors: [], slopes: none, wander: 0, is_strained: false })
  } else {
    found.fit.standing
  }
}

test "clocks whose rates change are within their uncertainties, and keep their statuses" (
  cores: FewCores,
  backlog_limit: ShortBacklog,
  is_bursty: Bool,
  seed: u64,
) {
  steady_run = if is_bursty {
    bursty_run(cores, 100, seed)
  } else {
    random_run(cores, 60 * cores, 100, seed)
  }

  (run, steady_for, wander) = sway(steady_run, seed)
  followed = check_true_run(run, 1000, backlog_limit, wander, steady_for)
  (_, straight) = mended(open_run(run), 64, 1000)
  expect followed.cores.map(found => status_of(found))
    == straight.cores.map(found => status_of(found))
}

type Stretches = Int where 1 <= it <= 200

test "steady clocks at the limit of their drift are within their pieces' uncertainties" (
  cores: FewCores,
  max_drift: fit.Ppm,
  stretches: Stretches,
  seed: u64,
) {
  run = random_run(cores, 60 * cores, max_drift, seed)
  _ = check_true_run(
    run,
    max_drift,
    steady_for: steady_for_cutting(run.map(trace => trace.true_times.last() else 0), stretches),
  )
}

// The --steady-for that cuts the longest of these times into so many stretches.
fn steady_for_cutting(times: [Int], stretches: Int) -> SteadyFor {
  max((times.max() else 0).ceil_div(stretches), 1_000_000)
}

// Checks the rules, and README.md's limit on a one-way core.
fn check_followed(
  rows: [List<Row>],
  capacity: Capacity,
  max_drift: fit.Ppm,
  wander: Int,
  steady_for: SteadyFor,
) {
  (timeline, summary) = mended(open_rows(rows), capacity, max_drift, wander, steady_for: steady_for)
  check_rules(recorded_in(rows), timeline, summary)
  expect report.summary_text(summary).lines().size == rows.size + 2

  var group_wanders = List.filled(rows.size, wander)
  for found in summary.cores {
    if found.fit.standing is :bounded(bound) { group_wanders[bound.reference] = bound.wander }
  }

  (_, plain) = mended(open_rows(rows), capacity, max_drift, wander)
  longest = rows.filter_map(own => own.last().map(last => last.time - own[0].time)).max() else 0
  for Entry { time, core, event, shift, .. } in timeline {
    :one_way(reference) = summary.cores[core].fit.standing else continue
    limit = 2 * i128(max_drift) * longest / 1_000_000
      + 4 * i128(group_wanders[reference]) * longest.ceil_div(steady_for)
    expect (time - shift - plain.cores[core].fit.correction.convert(event.time)).abs() <= limit + 3
  }
}

test "with --steady-for, any traces that can be put in order are mended" (
  cores: CoreCount,
  max_drift: fit.Ppm,
  wander: LocalTime,
  stretches: Stretches,
  seed: u64,
) {
  rows = arbitrary_rows(cores, seed)
  if not can_be_ordered(rows) { return }
  steady_for = steady_for_cutting(rows.map(own => own.last()?.time else 0), stretches)
  check_followed(rows, 4, max_drift, wander, steady_for)
}

// Each core writes to the next few, and sometimes to the last few. Its clock jumps at random, by up
// to 2^bits ns in all.
fn wild_rows(cores: Int, bits: Int, seed: u64) -> List<List<Row>> {
  var rng = random.new(seed), rows = List.filled(cores, List<Row>())
  (forward, back_percent) = ([1, -1][rng.below(2)], rng.below(2) * rng.below(30))
  for _ in 0..8 * cores {
    sender = rng.below(cores)
    direction = if rng.below(100) < back_percent { -forward } else { forward }
    receiver = sender + direction * (1 + rng.below(3))
    if not (0 <= receiver < cores) { continue }
    number = rows[sender].count(row => row.kind is :send and row.peer == receiver)
    rows[sender].push(send(0, u8(receiver), number))
    rows[receiver].push(receive(0, u8(sender), number))
  }

  for edit own in rows {
    for i, time in List.filled_by(own.size, _ => rng.below(1 << bits)).sorted() {
      own[i].time = time
    }
  }

  rows
}

type FewStretches = Int where 1 <= it <= 12
type TimeBits = Int where 1 <= it <= 50

test "with --steady-for, a large board is mended however wild its clocks are" (
  last_core: u8,
  bits: TimeBits,
  max_drift: fit.Ppm,
  wander: LocalTime,
  stretches: FewStretches,
  seed: u64,
) {
  rows = wild_rows(1 + Int(last_core), bits, seed)
  steady_for = steady_for_cutting([1 << bits], stretches)
  check_followed(rows, 64, max_drift, wander, steady_for)
}

test "with --steady-for, traces that last only a few nanoseconds are mended" {
  check_followed(
    wild_rows(16, each(1, 2), each(1, 2, 3)),
    64,
    each(0, 100_000),
    each(0, 200),
    1_000_000,
  )
}

// Each clock's rate changes suddenly, by as much as the options allow, a stretch apart.
// The cores are in a chain, and now and then a message goes along it and back in an instant.
test "the uncertainty holds when rates change as sharply as they may" (
  rarity: FewCores,
  seed: u64,
) {
  var rng = random.new(seed)
  (cores, steady_for, tick, wander) = (each(2, 3, 4), 1_600_000, 100_000, 320)
  readings = List.filled_by(cores, _ => {
    var reading = 0, gain = 0
    phase = rng.below(16)
    List.filled_by(200, i => {
      // A turn of 160 ns a tick is 640 ns from the chord across 16 ticks, and half that from a
      // line.
      if i % 16 == phase {
        gain += if gain.abs() == 800 { -gain / 5 } else { [-160, 160][rng.below(2)] }
      }

      reading += tick + gain
      reading
    })
  })

  var rows = List.filled(cores, List<Row>()), number = 0
  for i in 0..200 {
    for core in 0..cores { rows[core].push(mark(readings[core][i], i)) }
    if i != 100 and rng.below(rarity * rarity) > 0 { continue }
    for hop in 0..2 * (cores - 1) {
      (from, to) = if hop < cores - 1 {
        (hop, hop + 1)
      } else {
        (2 * cores - 2 - hop, 2 * cores - 3 - hop)
      }

      rows[from].push(send(readings[from][i], u8(to), number))
      rows[to].push(receive(readings[to][i], u8(from), number))
    }

    number += 1
  }

  (timeline, summary) = mended(open_rows(rows), 16, 17_000, wander, steady_for: steady_for)
  check_rules(recorded_in(rows), timeline, summary)
  expect summary.cores[1..].all(
    core => core.fit.standing is :bounded(bound) and not bound.is_strained
  )
  pieces = summary.cores.map(found => found.fit.pieces(found.tally))
  for Entry { time, core, event, shift, .. } in timeline {
    if event.kind is not :mark { continue }
    uncertainty = piece_at(pieces[core], event.time).uncertainty else panic("it's bounded")
    expect (time - shift - readings[0][event.value]).abs() <= uncertainty
  }
}

fn by_core(timeline: [Entry]) -> List<Entry> { timeline.sorted_by(entry => entry.core) }

// Mends the traces with and without the step, and checks all that the two have to share.
fn check_step(
  files: [List<u8>],
  recorded: Recorded,
  capacity: Capacity,
  step: stepper.Step,
  steady_for: SteadyFor? = none,
) {
  (plain, plain_summary) = mended(samples.open_files(files), capacity, 1000, steady_for: steady_for)
  (timeline, summary) =
    mended(samples.open_files(files), capacity, 1000, steady_for: steady_for, step: step)
  check_rules(recorded, timeline, summary)

  originals = by_core(plain)
  for i, entry in by_core(timeline) {
    expect entry.time % step == 0 and entry.time >= originals[i].time
    expect entry.time - entry.shift == originals[i].time - originals[i].shift
  }

  for core, found in summary.cores {
    shifts = timeline.filter(entry => entry.core == core).map(entry => entry.shift)
    smoothing = Smoothing {
      moved_events: shifts.count(shift => shift > 0),
      largest_shift: shifts.max() else 0,
    }

    expect found == CoreSummary { ..plain_summary.cores[core], smoothing }
  }
}

test "a step keeps the rules, and changes only times and shifts" (
  seed: u64,
  late: Who,
  early: Who,
  spare: u8,
  step: stepper.Step,
  is_followed: Bool,
) {
  rows = rows_by_core(act_out(busy_actions([], seed), late, early))
  files = List.filled_by(3, core => samples.trace_of(u8(core), rows[core]))
  check_step(files, recorded_in(rows), 2 + spare, step, if is_followed { 1_000_000 } else { none })
}

test "a step keeps the rules at extreme times" (cores: CoreCount, step: stepper.Step, seed: u64) {
  rows = arbitrary_rows(cores, seed)
  if not can_be_ordered(rows) { return }
  files = List.filled_by(cores, core => samples.trace_of(u8(core), rows[core]))
  check_step(files, recorded_in(rows), 4, step)
}

test "the uncertainty holds with any step" (cores: FewCores, step: stepper.Step, seed: u64) {
  _ = check_true_run(random_run(cores, 60 * cores, 200, seed), 200, step: step)
}
