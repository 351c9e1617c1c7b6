// Checks of a mended timeline, which don't rely on the audit or the proofs.
import ../audit { Entry }
import ../events { Core, Kind }
import ../fit { Piece }
import ../mend { CoreSummary, Summary }
import ../report
import ../samples { Row }
import ../stages { mended }
import ../steadiness { SteadyFor }
import ../stepper
import ../survey
import ../true_runs { TrueTrace, open_run }

// Each core's events, as a kind, a peer and a value.
pub type Recorded = List<List<(Kind, Core, Int)>>

pub fn recorded_in(rows: [List<Row>]) -> Recorded {
  rows.map(own => own.map(row => (row.kind, row.peer, row.value)))
}

pub fn recorded_on(board: samples.Board) -> Recorded {
  List.filled_by(board.clocks.size, core => {
    board.history
      .filter(event => event.core == core)
      .map(event => (event.kind, event.peer, event.value))
  })
}

// The spec's rules, given what each core recorded.
pub fn check_rules(recorded: Recorded, timeline: [Entry], summary: Summary) {
  expect timeline.map(entry => entry.time).is_sorted()
  expect timeline.size == recorded.sum(events => events.size)
  for core, events in recorded {
    own = timeline.filter(entry => entry.core == summary.cores[core].tally.core)
    expect own.map(entry => (entry.event.kind, entry.event.peer, Int(entry.event.value))) == events
  }

  var sent_at = Map<(Core, Core, Int), Int>(), talkers = Set<Int>(), matched = 0
  for Entry { time, core, event, .. } in timeline {
    if event.kind is :send { sent_at[(core, event.peer, event.value)] = time }
  }

  for Entry { time, core, event, .. } in timeline {
    if event.kind is :receive and sent_at.get((event.peer, core, event.value)) is some(sent) {
      expect sent < time
      matched += 1
      if core != event.peer { talkers.extend([Int(core), Int(event.peer)]) }
    }
  }

  expect summary.matched_messages == matched
  for found in summary.cores {
    expect (found.fit.standing is :unaligned) == not talkers.has(found.tally.core)
    check_pieces(found, timeline.filter(entry => entry.core == found.tally.core))
  }
}

// The pieces are all that a user has to convert a core's times with.
fn check_pieces(found: CoreSummary, own: [Entry]) {
  pieces = found.fit.pieces(found.tally)
  if own.is_empty() {
    expect pieces.is_empty()
    return
  }

  expect pieces[0].from.x == own[0].event.time
    and pieces[pieces.size - 1].to.x == own[own.size - 1].event.time
  expect every i in 1..pieces.size { pieces[i].from == pieces[i - 1].to }
  expect pieces.size == 1 or found.fit.standing is :bounded(_) | :one_way(_)
  expect pieces.all(
    piece => (piece.uncertainty is none) == (found.fit.standing is :unaligned | :one_way(_))
  )
  for entry in own {
    Piece { from, to, .. } = piece_at(pieces, entry.event.time)
    length = i128(max(to.x - from.x, 1))
    needed = entry.time - entry.shift - entry.event.time - from.y
    expect (length * needed - i128(to.y - from.y) * (entry.event.time - from.x)).abs() <= 2 * length
  }
}

pub fn piece_at(pieces: [Piece], time: Int) -> Piece {
  pieces[pieces.partition_point(piece => piece.to.x < time)]
}

// Mends the run, and checks every rule against its true times.
pub fn check_true_run(
  run: [TrueTrace],
  max_drift: fit.Ppm,
  backlog_limit: survey.BacklogLimit = survey.max_backlog_per_link,
  wander: Int = 0,
  steady_for: SteadyFor? = none,
  step: stepper.Step = 1,
) -> Summary {
  files = open_run(run)
  (timeline, summary) = mended(files, 64, max_drift, wander, backlog_limit, steady_for, step)
  check_rules(recorded_in(run.map(trace => trace.rows)), timeline, summary)

  var positions = [0; 256]
  for position, trace in run { positions[trace.core] = position }
  pieces = summary.cores.map(found => found.fit.pieces(found.tally))
  uncertainties = summary.cores.map(found => found.uncertainty())
  for entry in timeline {
    position = positions[entry.core]
    uncertainty = uncertainties[position] else continue
    var reference = position
    if summary.cores[position].fit.standing is :bounded(bound) {
      expect not bound.is_strained
      reference = bound.reference
    }

    truth = run[reference].clock.reading(run[position].true_times[entry.index])
    expect (i128(entry.time) * 1_000_000_000 - truth).abs() <= i128(uncertainty) * 1_000_000_000
    expect piece_at(pieces[position], entry.event.time).uncertainty is some(own)
      and (i128(entry.time - entry.shift) * 1_000_000_000 - truth).abs()
        <= i128(own) * 1_000_000_000
  }

  if steady_for is none { check_printed_summary(run, summary) }
  summary
}

fn check_printed_summary(run: [TrueTrace], summary: Summary) {
  text = report.summary_text(summary)
  for position, found in summary.cores {
    :bounded(bound) = found.fit.standing else continue
    row = text.lines()[1 + position].words().list()
    expect row[5].to_int() == found.uncertainty()

    // Without its point, a drift is in parts per billion.
    [least, most] = row[8..10].filter_map(word => word.replace(".", "").to_int()) else {
      panic("a limit isn't a number")
    }

    rate = 1_000_000_000 + run[bound.reference].clock.parts_per_billion
    gain = 1_000_000_000 + run[position].clock.parts_per_billion - rate
    expect least * rate <= gain * 1_000_000_000 <= most * rate
  }
}

// Takes any event that no untaken send has to come before, until none is left to take.
pub fn can_be_ordered(rows: [List<Row>]) -> Bool {
  var left = copy rows
  for _ in 0..rows.sum(own => own.size) {
    core = List.filled_by(left.size, core => core).find_where(core => {
      Row { kind, peer, value: number, .. } = left[core].first() else return false
      kind is :send
        or not samples.has_send(rows, peer, core, number)
        or not left[peer].any(row => row.kind is :send and row.peer == core and row.value <= number)
    }) else return false

    left[core].remove(0)
  }

  true
}
