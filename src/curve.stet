// A correction that follows a clock in straight pieces, which join without jumps.
import ./corridor { Line }
import ./events { LocalTime }
import ./hull { slope_bits }

// The times at which the pieces begin and end, which are called knots. The last knot may be a few
// nanoseconds after the core's last event.
pub data Grid { start: LocalTime, spacing: Int, pieces: Size } where spacing >= 1 and pieces >= 1

// The fewest equal pieces that cover these times, and are no longer than `longest`.
pub fn Grid.covering(first: LocalTime, last: LocalTime, longest: Int) -> Grid {
  require first <= last, longest >= 1

  // A line's offset can change by 1 ns in any time, which would be too steep for a piece of 1 ns.
  span = max(last - first, min(2, longest))
  spacing = span.ceil_div(span.ceil_div(longest))
  Grid { start: first, spacing, pieces: span.ceil_div(spacing) }
}

pub inline fn Grid.knot(self, index: Int) -> Int { @start + index * @spacing }

// The piece that has this time, and how far into it that is. A time outside them counts as their
// nearer end.
pub inline fn Grid.locate(self, time: Int) -> (Size, Int) {
  elapsed = (time - @start).clamp(0, @pieces * @spacing)
  piece = min(elapsed / @spacing, @pieces - 1)
  (piece, elapsed - piece * @spacing)
}

// It has an offset for each knot. No offset changes more than half as fast as time passes.
pub type Curve { pub readonly grid: Grid, pub readonly offsets: List<Int> }
  where offsets.size == grid.pieces + 1
    and every i in 0..grid.pieces { 2 * (offsets[i + 1] - offsets[i]).abs() <= grid.spacing }

pub fn Curve.new(grid: Grid, take offsets: List<Int>) -> Curve { Curve { grid, offsets } }

pub fn Curve.moved_by(self, distance: Int) -> Curve {
  Curve(@grid, @offsets.map(offset => offset + distance))
}

pub spec fn Curve.is_within(self, distance: Int, line: Line) -> Bool {
  every knot, offset in @offsets {
    time = @grid.start + knot * @grid.spacing
    (offset - line.offset - ((line.slope * time) >> slope_bits)).abs() <= distance
  }
}

// The nearest curve that's within this distance of the line.
pub fn Curve.held_within(self, distance: Size, line: Line) -> Curve {
  claim result.is_within(distance, line)

  Curve(@grid, List.filled_by(@offsets.size, knot => {
    straight = line.offset_at(@grid.knot(knot))
    @offsets[knot].clamp(straight - distance, straight + distance)
  }))
}

pub inline fn Curve.offset_at(self, time: Int) -> Int {
  claim time + result == @converted(time)

  (piece, into) = @grid.locate(time)
  rise = @offsets[piece + 1] - @offsets[piece]
  @offsets[piece] + (rise.mul_div(into, @grid.spacing, :floor) else panic("it's part of the rise"))
}

// Converts a time on the core's clock to one on the reference's.
pub inline fn Curve.convert(self, time: Int) -> Int { time + @offset_at(time) }

pub spec fn Curve.converted(self, time: Int) -> Int {
  elapsed = min(max(time - @grid.start, 0), @grid.pieces * @grid.spacing)
  piece = min(elapsed / @grid.spacing, @grid.pieces - 1)
  time - elapsed + @reached(piece, elapsed - piece * @grid.spacing)
}

// How far the corrected time has come from the grid's start, this far into a piece.
spec fn Curve.reached(self, piece: Int, into: Int) -> Int {
  (some(from), some(to)) = (@offsets.get(piece), @offsets.get(piece + 1)) else return 0
  piece * @grid.spacing + into + from + ((to - from) * into).floor_div(@grid.spacing)
}

// Following a clock never swaps two of its events, even across a join.
pub proof fn converting_keeps_order(curve: Curve, earlier: LocalTime, later: LocalTime) {
  require earlier <= later
  claim curve.converted(earlier) <= curve.converted(later)

  spec grid = curve.grid
  spec a = min(max(earlier - grid.start, 0), grid.pieces * grid.spacing)
  spec b = min(max(later - grid.start, 0), grid.pieces * grid.spacing)
  spec first = min(a / grid.spacing, grid.pieces - 1)
  spec last = min(b / grid.spacing, grid.pieces - 1)
  pieces_keep_order(curve, first, a - first * grid.spacing, last, b - last * grid.spacing)
}

proof fn pieces_keep_order(curve: Curve, first: Int, into_first: Int, last: Int, into_last: Int) {
  require 0 <= first <= last < curve.grid.pieces, first < last or into_first <= into_last
  require 0 <= into_first <= curve.grid.spacing, 0 <= into_last <= curve.grid.spacing
  claim curve.reached(first, into_first) <= curve.reached(last, into_last)
  decreases last - first

  spec rise = curve.offsets[first + 1] - curve.offsets[first]
  if first == last {
    a_piece_keeps_order(rise, curve.grid.spacing, into_first, into_last)
  } else {
    a_piece_keeps_order(rise, curve.grid.spacing, into_first, curve.grid.spacing)

    // The pieces join without a jump.
    prove curve.reached(first, curve.grid.spacing) == curve.reached(first + 1, 0)
    pieces_keep_order(curve, first + 1, 0, last, into_last)
  }
}

proof fn a_piece_keeps_order(rise: Int, spacing: Int, earlier: Int, later: Int) {
  require spacing >= 1, rise >= -spacing, earlier <= later
  claim earlier + (rise * earlier).floor_div(spacing) <= later + (rise * later).floor_div(spacing)
}
