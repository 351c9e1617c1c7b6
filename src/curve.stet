// A correction that follows a clock in straight pieces, which join without jumps.
import ./events { LocalTime }

// The times at which the pieces begin and end, which are called knots. The last knot may be a few
// nanoseconds after the core's last event.
pub data Grid { start: LocalTime, step: Int, pieces: Size } where step >= 1 and pieces >= 1

// The fewest equal pieces that cover these times, and are no longer than `longest`.
pub fn Grid.covering(first: LocalTime, last: LocalTime, longest: Int) -> Grid {
  require first <= last, longest >= 1

  span = max(last - first, 1)
  step = span.ceil_div(span.ceil_div(longest))
  Grid { start: first, step, pieces: span.ceil_div(step) }
}

pub inline fn Grid.knot(self, index: Int) -> Int { @start + index * @step }

// The piece that has this time, and how far into it that is. A time outside them counts as their
// nearer end.
pub inline fn Grid.locate(self, time: Int) -> (Size, Int) {
  elapsed = (time - @start).clamp(0, @pieces * @step)
  piece = min(elapsed / @step, @pieces - 1)
  (piece, elapsed - piece * @step)
}

// It has an offset for each knot. No offset changes more than half as fast as time passes.
pub type Curve { pub readonly grid: Grid, pub readonly offsets: List<Int> }
  where offsets.size == grid.pieces + 1
    and every i in 0..grid.pieces { 2 * (offsets[i + 1] - offsets[i]).abs() <= grid.step }

pub fn Curve.new(grid: Grid, take offsets: List<Int>) -> Curve { Curve { grid, offsets } }

pub inline fn Curve.offset_at(self, time: Int) -> Int {
  (piece, into) = @grid.locate(time)
  rise = @offsets[piece + 1] - @offsets[piece]
  @offsets[piece] + (rise.mul_div(into, @grid.step, :floor) else panic("it's part of the rise"))
}

pub spec fn Curve.converted(self, time: Int) -> Int {
  (piece, into) = @grid.locate(time)
  time + @offsets[piece] + ((@offsets[piece + 1] - @offsets[piece]) * into).floor_div(@grid.step)
}

// Following a clock never swaps two of its events, even across a join.
pub proof fn converting_keeps_order(curve: Curve, earlier: LocalTime, later: LocalTime) {
  require earlier <= later
  claim curve.converted(earlier) <= curve.converted(later)
}
