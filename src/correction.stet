// What puts a core's own times on its reference's clock.
import ./corridor { Line }
import ./curve { Curve }
import ./events { LocalTime }
import ./hull { Point, Slope, slope_bits }

pub type Correction = straight(Line) | curved(Curve)

pub inline fn Correction.offset_at(self, time: LocalTime) -> Int {
  match self {
    :straight(line) => line.offset_at(time)
    :curved(pieces) => pieces.offset_at(time)
  }
}

pub inline fn Correction.convert(self, time: LocalTime) -> Int {
  claim result == @converted(time)

  time + @offset_at(time)
}

pub spec fn Correction.converted(self, time: LocalTime) -> Int {
  match self {
    :straight(line) => line.converted(time)
    :curved(pieces) => pieces.converted(time)
  }
}

// Correcting a clock never swaps two of its events.
pub proof fn converting_keeps_order(correction: Correction, earlier: LocalTime, later: LocalTime) {
  require earlier <= later
  claim correction.converted(earlier) <= correction.converted(later)

  match correction {
    :straight(line) => corridor.converting_keeps_order(line, earlier, later)
    :curved(pieces) => curve.converting_keeps_order(pieces, earlier, later)
  }
}

// The time and offset where each piece begins or ends, from a core's first event to its last.
pub fn Correction.joins(self, first: LocalTime, last: LocalTime) -> List<Point> {
  inner: List<Int> = match self {
    :straight(_) => []
    :curved(pieces) => List.filled_by(pieces.grid.pieces - 1, i => pieces.grid.knot(i + 1))
  }

  times: List<Int> = [Int(first)] + inner + [Int(last)]
  times.map(x => Point { x, y: @offset_at(x) })
}

// The average slope from a core's first event to its last. Over 1 ns, a curve shows only rounding.
pub fn Correction.slope_between(self, first: LocalTime, last: LocalTime) -> Slope {
  match self {
    :straight(line) => line.slope
    :curved(_) if last - first < 2 => 0
    :curved(_) => Int((i128(@offset_at(last) - @offset_at(first)) << slope_bits) / (last - first))
  }
}
