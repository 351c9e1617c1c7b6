// A ceiling on the offset of a clock whose rate may change. It's made from points at which the
// offset is known to be no higher. A floor is kept as the ceiling of the offset upside down.
import ./hull { Point }
import ./steadiness { Steadiness }

// A limit is cut off at 36 years, so that limits can be added. Only a --wander of hours gets there.
const furthest = 1 << 60

// How many of the corners next to a silence are tried as the start of a limit that crosses it.
const corners_to_extend = 8

pub type Envelope { pub readonly corners: List<Point>, steadiness: Steadiness }
  where not corners.is_empty()

// It keeps only the points that say more than their neighbors do. So a message that was held up is
// left out, if no clock could have got so far and back.
pub fn Envelope.new(take points: List<Point>, steadiness: Steadiness) -> Envelope {
  require not points.is_empty()

  points.sort_by_int(point => point.x)
  var corners = List<Point>()
  for point in points {
    if corners.last() is some(last) and is_out_of_reach(point, last, steadiness) { continue }
    while is_last_needless(corners, point, steadiness) { corners.pop() }
    corners.push(point)
  }

  Envelope { corners, steadiness }
}

inline fn is_out_of_reach(point: Point, other: Point, steadiness: Steadiness) -> Bool {
  if point.x == other.x { return point.y >= other.y }
  F64(point.y - other.y) > steadiness.reach((point.x - other.x).abs())
}

inline fn is_last_needless(corners: [Point], next: Point, steadiness: Steadiness) -> Bool {
  last = corners.last() else return false
  if is_out_of_reach(last, next, steadiness) { return true }
  [.., before, _] = corners else return false

  // Over a short time, a bump says more about the messages than about the clock.
  is_short = next.x - before.x <= steadiness.straight_for()
  allowed = if is_short { 0.0 } else { steadiness.bend(last.x - before.x, next.x - last.x) }
  F64(last.y - before.y) >= rise(before, next, last.x) + allowed
}

// How far the line through two points has risen from the first, at x.
pub inline fn rise(from: Point, to: Point, x: Int) -> F64 {
  if x == from.x { 0.0 } else { F64(to.y - from.y) * F64(x - from.x) / F64(to.x - from.x) }
}

// Rounds up, with enough to spare for the rounding in a few steps of float arithmetic.
inline fn raised(height: Int, by: F64) -> Int {
  extra = (by + 16.0 * F64.epsilon() * by.abs()).to_int_clamped(-furthest, furthest)
  min(height + extra + 2, furthest)
}

// The offset is no higher than this at x.
pub fn Envelope.highest(self, x: Int) -> Int {
  level = Point { x, y: 0 }
  @most_above_in_gap(@corners.partition_point(corner => corner.x <= x), level, level)
}

// The most that the offset can be above the straight line between two points.
pub fn Envelope.most_above(self, from: Point, to: Point) -> Int {
  var gap = @corners.partition_point(corner => corner.x <= from.x)
  var start = from, most = -furthest
  while @corners.get(gap) is some(corner) and corner.x < to.x {
    // This is rounded down, which can only add to the answer.
    end = Point { x: corner.x, y: from.y - raised(0, -rise(from, to, corner.x)) }
    most = max(most, @most_above_in_gap(gap, start, end))
    (start, gap) = (end, gap + 1)
  }

  max(most, @most_above_in_gap(gap, start, to))
}

// The same, within the gap before this corner. Each of its ends sets a limit, and so do both
// together.
inline fn Envelope.most_above_in_gap(self, gap: Size, from: Point, to: Point) -> Int {
  var most = furthest
  for corner in @corners[max(gap - 1, 0)..min(gap + 1, @corners.size)] {
    at_start = raised(corner.y - from.y, @steadiness.reach((from.x - corner.x).abs()))
    at_end = raised(corner.y - to.y, @steadiness.reach((to.x - corner.x).abs()))
    most = min(most, max(at_start, at_end))
  }

  (some(left), some(right)) = (@corners.get(gap - 1), @corners.get(gap)) else return most
  slackest = ((left.x + right.x) / 2).clamp(from.x, to.x)
  sag = @steadiness.sag(slackest - left.x, right.x - slackest)
  at_start = raised(left.y - from.y, rise(left, right, from.x) + sag)
  at_end = raised(left.y - to.y, rise(left, right, to.x) + sag)
  min(most, max(at_start, at_end))
}

// Whether this ceiling dips below that floor, so that no offset fits between them.
pub fn Envelope.crosses(self, opposite: Envelope) -> Bool {
  @corners.any(corner => corner.y + opposite.highest(corner.x) < 0)
    or opposite.corners.any(corner => corner.y + @highest(corner.x) < 0)
}

// Adds corners at these two times, and through any silence between them. A clock that was above the
// floor and then below the ceiling can't have been gaining fast, and can't speed up at once.
pub fn Envelope.extended(self, opposite: Envelope, first: Int, last: Int) -> Envelope {
  var points = copy @corners
  for gap in 0..=@corners.size {
    (left, right) = (@corners.get(gap - 1)?.x, @corners.get(gap)?.x)
    length = (right else last) - (left else first)
    covered = if left is none or right is none { length } else { length / 2 }
    var distance = @steadiness.window / 2
    while distance < covered {
      if left is some(x) { points.push(@carried(gap - 1, 1, x + distance, opposite)) }
      if right is some(x) { points.push(@carried(gap, -1, x - distance, opposite)) }
      distance *= 2
    }
  }

  points.push(@carried(0, -1, first, opposite))
  points.push(@carried(@corners.size - 1, 1, last, opposite))
  Envelope(points, @steadiness)
}

// A limit at x, from this corner and those behind it. `direction` is 1 if x is later, or else -1.
fn Envelope.carried(self, nearest: Size, direction: Int, x: Int, opposite: Envelope) -> Point {
  var lowest = furthest, back = 1
  while back <= corners_to_extend
      and @corners.get(nearest - direction * (back - 1)) is some(pivot) {
    after = (x - pivot.x).abs()
    lowest = min(lowest, raised(pivot.y, @steadiness.reach(after)))

    // A longer lever is steadier, but leaves the clock more time to bend. So several are tried.
    across = opposite.corners.partition_point(corner => corner.x < pivot.x) - Int(direction > 0)
    var further = 0
    loop {
      at = across - direction * further
      lever = opposite.corners[at.clamp(0, opposite.corners.size - 1)]
      before = direction * (pivot.x - lever.x)
      if before > 0 {
        gain =
          F64(pivot.y + lever.y) * F64(after) + @steadiness.sag(before, after) * F64(before + after)
        lowest = min(lowest, raised(pivot.y, gain / F64(before)))
      }

      if not (0 <= at < opposite.corners.size) { break }
      further = 2 * further + 1
    }

    back *= 2
  }

  Point { x, y: lowest }
}
