import system { FakeDisk }
import ./machine { Design, Shape }
import ./samples { Board, Row, mark, open_rows, receive, run_board, send }
import ./stages { surveyed, tolerance_of }
import ./trace_file { TraceFile }

with Fs, Disk, FileInfo, FileControl = FakeDisk.new()

fn fits_of(take traces: List<TraceFile>, max_drift: Ppm = 1000) -> List<Fit> {
  (links, tallies) = surveyed(traces)
  fit_clocks(links, tallies, tolerance_of(max_drift, 0))
}

fn Fit.line(self) -> Line {
  :straight(line) = @correction else panic("it's one piece")
  line
}

fn Bound.allows(self, slope: Slope) -> Bool {
  @slopes is some(slopes) and slopes.low <= slope <= slopes.high
}

test "one round trip puts the other clock halfway" {
  fits = fits_of(open_rows([
    [send(1000, 1, 0), receive(1300, 1, 0)],
    [receive(100, 0, 0), send(200, 0, 0)],
    [mark(5, 0)],
    [],
  ]))
  expect fits[0] == Fit { correction: :straight(Line {}), standing: :reference }
  expect fits[1].line() == Line { offset: 1000, slope: 0 }
  expect fits[1].standing is :bounded(bound)
    and 100 <= bound.errors[0] <= 115
    and not bound.is_strained
  expect fits[2..].all(fit => fit == Fit { correction: :straight(Line {}), standing: :unaligned })
}

test "each group's reference is in its largest cluster" {
  fits = fits_of(open_rows([
    [send(0, 2, 0)],
    [send(0, 2, 0), receive(90, 2, 0)],
    [receive(0, 0, 0), receive(10, 1, 0), send(20, 1, 0)],
    [receive(7, 4, 0)],
    [send(500, 3, 0)],
  ]))
  expect fits[0].standing == :one_way(1) and fits[1].standing == :reference
  expect fits[2].standing is :bounded(Bound { reference: 1, .. })
  expect fits[3].standing == :reference and fits[4].standing == :one_way(3)
  expect fits[4].line().convert(500) == 7 - network.clearance
}

// The most that the line misplaces any of the core's events, on core 0's clock.
fn Board.worst_miss(self, core: Size, line: Line) -> Int {
  var worst = 0
  for happening in @history {
    if happening.core != core { continue }
    recorded = Int(i128(happening.ticks) * 1_000_000_000 / @clocks[core].hertz)
    worst = max(worst, (line.convert(recorded) - @clocks[0].reading(happening.true_time)).abs())
  }

  worst
}

test "with plenty of messages, offset and drift are found closely" {
  (shape, hops) = each((Shape.mesh, 1), (Shape.ring, 3))
  board = run_board(Design { shape, events: 10_000, seed: each(1, 2) })
  for core, fit in fits_of(board.open()) {
    expect board.worst_miss(core, fit.line()) < 100
    if core == 0 { continue }

    // Each hop takes at least 200 ns. The rest is for ticks, and the thin evidence at each end.
    expect fit.standing is :bounded(bound)
      and bound.errors[0] < 200 * hops + 400
      and not bound.is_strained
    true_rate = F64(1_000_000_000 + board.clocks[0].parts_per_billion)
      / F64(1_000_000_000 + board.clocks[core].parts_per_billion)
    true_slope = ((true_rate - 1.0) * F64(1 << 56)).to_int() else panic("it's small")
    expect fit.standing is :bounded(bound) and bound.allows(true_slope)
  }
}

test "a pipeline has no bounds, but is off by little more than the latency of each hop" {
  board = run_board(Design { shape: :pipeline, events: 10_000 })
  for core, fit in fits_of(board.open()) {
    expect fit.standing == if core == 0 { :reference } else { :one_way(0) }
    expect board.worst_miss(core, fit.line()) <= 300 * core
  }
}

test "clocks that wander, or drift more than is allowed, are reported as strained" {
  // Wander only shows in a run that's long enough for it to turn around.
  design = each(Design { wander: 1000, events: 30_000 }, Design { drift: 20_000, events: 10_000 })
  board = run_board(design)
  for core, fit in fits_of(board.open()) {
    if core == 0 { continue }
    expect fit.standing is :bounded(bound) and bound.is_strained
    expect fit.standing is :bounded(bound) and board.worst_miss(core, fit.line()) <= bound.errors[0]
  }
}

test "a long ring's latency is shared among its links" {
  board = run_board(Design { shape: :ring, cores: 24, events: 50_000 })
  for core, fit in fits_of(board.open()) { expect board.worst_miss(core, fit.line()) < 300 }
}

// The cores are in a chain, with one round trip in its middle. Only the last clock is off.
test "a core's drift stays within its bounds, however its neighbors pull at it" {
  var rows = List.filled(4, List<Row>())
  trips = [(0, 0, 0), (1000, 2, 0), (1_002_000, 0, 1), (1_003_000, 2, 1), (2_004_000, 1, 0)]
  for (time, core, number) in trips {
    (asker, next) = (u8(core), u8(core + 1))
    rows[asker].extend([send(time, next, number), receive(time + 20, next, number)])
    rows[next].extend([receive(time + 10, asker, number), send(time + 10, asker, number)])
  }

  for edit row in rows[3] { row.time -= row.time * 900 / 1_000_000 }
  fit = fits_of(open_rows(rows))[1]
  :bounded(bound) = fit.standing else panic("it's in the cluster")
  expect bound.allows(fit.line().slope)
}

test "a round trip within one tick shows no drift" {
  fits = fits_of(samples.open_files([
    samples.trace_of(0, [send(5, 1, 0), receive(5, 1, 0)], 1_000_000),
    samples.trace_of(1, [receive(9, 0, 0), send(9, 0, 0)], 1_000_000),
  ]))
  expect fits[1].line() == Line { offset: -4000, slope: 0 }
}
