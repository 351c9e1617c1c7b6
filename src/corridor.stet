// The straight lines that pass above one set of points and below another. A line is a guess at a
// clock's offset from the reference: messages to the core set its floor, and those from it its
// ceiling.
import ./events { LocalTime }
import ./hull { Hull, Point, Slope, Slopes, slope_bits }

pub data Line { offset: Int = 0, slope: Slope = 0 }

pub inline fn Line.offset_at(self, time: Int) -> Int {
  @offset + Int((i128(@slope) * time) >> slope_bits)
}

// Converts a time on the core's clock to one on the reference's.
pub inline fn Line.convert(self, time: LocalTime) -> Int {
  claim result == @converted(time)

  time + @offset_at(time)
}

pub spec fn Line.converted(self, time: LocalTime) -> Int {
  time + @offset + ((@slope * time) >> slope_bits)
}

// Correcting a clock never swaps two of its events.
pub proof fn converting_keeps_order(line: Line, earlier: LocalTime, later: LocalTime) {
  require earlier <= later
  claim line.converted(earlier) <= line.converted(later)
}

// If no line fits, `overlap` is how far the floor rises through the ceiling, and `slopes` has just
// the slopes that make this least.
pub type Corridor {
  pub readonly slopes: Slopes,
  pub readonly overlap: Int = 0,
  ceiling: Hull,
  mirrored_floor: Hull,  // upside down, so that a lower hull serves for both
}

// The floor's points are given upside down.
pub fn Corridor.new(
  take mirrored_floor: List<Point>,
  take ceiling: List<Point>,
  allowed: Slopes,
) -> Corridor {
  has_both_sides = not mirrored_floor.is_empty() and not ceiling.is_empty()
  var corridor = Corridor {
    slopes: allowed,
    ceiling: Hull.of(ceiling),
    mirrored_floor: Hull.of(mirrored_floor),
  }

  if has_both_sides { corridor.narrow_slopes() }
  corridor
}

// The room is a concave function of the slope, so its peak and both of its zeros can be bisected.
fn Corridor.narrow_slopes(edit self) {
  Slopes { low, high } = @slopes
  widest = first_where(low, high, slope => @room(slope + 1) <= @room(slope))
  enough = min(@room(widest), 0)
  @overlap = -Int(enough >> slope_bits)
  @slopes = Slopes {
    low: first_where(low, widest, slope => @room(slope) >= enough),
    high: first_where(widest, high, slope => @room(slope + 1) < enough),
  }
}

// The scaled distance between the highest and lowest lines with this slope.
fn Corridor.room(self, slope: Slope) -> i128 {
  @ceiling.support(slope, 0) + @mirrored_floor.support(-slope, 0)
}

// Returns `end` if no number before it passes. Once one passes, the later ones have to.
fn first_where(start: Int, end: Int, passes: fn(Int) -> Bool) -> Int {
  var low = start, high = end
  while low < high {
    middle = low + (high - low) / 2
    if passes(middle) { high = middle } else { low = middle + 1 }
  }

  low
}

// No line that fits is above this at x. It's none if there's no ceiling.
pub fn Corridor.highest(self, x: Int) -> Int? { peak_under(@ceiling, x, @slopes) }

pub fn Corridor.lowest(self, x: Int) -> Int? {
  peak_under(@mirrored_floor, x, mirrored(@slopes)).map(height => -height)
}

// Adds 1 to round up, and 1 for the lines whose slopes are between those that a Slope can hold.
fn peak_under(hull: Hull, x: Int, slopes: Slopes) -> Int? {
  if hull.is_empty() { return none }
  Int(hull.support(hull.best_slope(x, slopes), x) >> slope_bits) + 2
}

fn mirrored(slopes: Slopes) -> Slopes { Slopes { low: -slopes.high, high: -slopes.low } }

// The line down the middle. With only a floor or a ceiling, it's the one that lies closest to that.
pub fn Corridor.middle(self) -> Line {
  require not (@ceiling.is_empty() and @mirrored_floor.is_empty())

  if @mirrored_floor.is_empty() { return closest_under(@ceiling, @slopes) }
  if @ceiling.is_empty() {
    line = closest_under(@mirrored_floor, mirrored(@slopes))
    return Line { offset: -line.offset, slope: -line.slope }
  }

  @dividing_line(1, 1)
}

// The line that divides the room below it and above it in this ratio.
pub fn Corridor.dividing_line(self, below: Int, above: Int) -> Line {
  require below > 0, above > 0

  slope = (@slopes.low + @slopes.high) / 2
  floor = -@mirrored_floor.support(-slope, 0)
  Line { offset: Int((floor + @room(slope) * below / (below + above)) >> slope_bits), slope }
}

fn closest_under(hull: Hull, slopes: Slopes) -> Line {
  // A single point says nothing about the slope.
  slope = match hull.corners {
    [first, .., last] => hull.best_slope((first.x + last.x) / 2, slopes)
    else => 0
  }

  Line { offset: Int(hull.support(slope, 0) >> slope_bits), slope }
}
