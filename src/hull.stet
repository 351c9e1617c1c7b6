// The lower convex hull of points that arrive from left to right. A line is below all the points
// exactly when it's below the hull's few corners, so the other points needn't be kept.
//
// The arithmetic is exact. Slopes and scaled heights have `slope_bits` binary places, so rounding a
// slope moves a line by less than 1/16 ns over the longest trace.

pub const slope_bits = 56

// Random delays give a hull a few dozen corners at most, but a curve could give it any number.
const max_corners = 64

pub type Slope = Int where -(1 << slope_bits) < it < 1 << slope_bits
pub data Slopes { low: Slope, high: Slope } where low <= high

pub fn Slopes.within(steepest: Slope) -> Slopes { Slopes { low: -steepest, high: steepest } }

// x is a time on some core's clock, and y is how far another clock is ahead of it.
pub data Point { x: Int, y: Int }

pub type Hull { pub readonly corners: List<Point> = [] }
  claim @corners.size <= max_corners

pub fn Hull.of(take points: List<Point>) -> Hull {
  points.sort_by_int(point => point.x)
  var hull = Hull {}
  for point in points { hull.add(point) }
  hull
}

pub fn Hull.add(edit self, point: Point) {
  require @corners.is_empty() or @corners[@corners.size - 1].x <= point.x

  if @corners.last() is some(last) and last.x == point.x {
    if last.y <= point.y { return }
    @corners.pop()
  }

  while @corners is [.., before, last] and dip(before, last, point) <= 0 { @corners.pop() }
  @corners.push(point)
  if @corners.size > max_corners { drop_flattest(edit @corners) }
}

// Twice the area of the triangle, which is positive if the middle point is below the other two's
// line.
pub fn dip(left: Point, middle: Point, right: Point) -> i128 {
  i128(middle.x - left.x) * (right.y - left.y) - i128(right.x - left.x) * (middle.y - left.y)
}

// Forgetting a point lets more lines pass below the hull, so bounds get wider but stay true.
fn drop_flattest(edit corners: List<Point>) {
  dips = List.filled_by(corners.size - 2, i => dip(corners[i], corners[i + 1], corners[i + 2]))
  flattest = dips.find_min_by(area => area) else panic("a full hull has inner corners")
  corners.remove(flattest + 1)
}

pub fn Hull.is_empty(self) -> Bool { @corners.is_empty() }

// The scaled height at x of the highest line with this slope that's below every point.
pub fn Hull.support(self, slope: Slope, x: Int) -> i128 {
  require not @is_empty()

  var height = i128.max_value()
  for corner in @corners {
    height = min(height, (i128(corner.y) << slope_bits) + i128(slope) * (x - corner.x))
  }

  height
}

// The allowed slope with which a line below the hull gets highest at x: that of the edge over x.
pub fn Hull.best_slope(self, x: Int, allowed: Slopes) -> Slope {
  next = @corners.find_where(corner => corner.x > x) else return allowed.high
  if next == 0 { return allowed.low }
  (left, right) = (@corners[next - 1], @corners[next])
  slope = (i128(right.y - left.y) << slope_bits) / (right.x - left.x)
  Int(slope.clamp(allowed.low, allowed.high))
}
