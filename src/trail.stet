// The quickest of a link's messages, all through the capture. One hull would keep only those that
// limit a straight line, so this keeps a hull for each short stretch of send times.
//
// Forgetting a message makes the bounds wider, but they stay true.
import ./census { Link }
import ./hull { Hull, Point, Slopes, dip, slope_bits }

// How many points the links may keep between them. Each takes 16 bytes.
const points_per_core = 200_000
const max_points_in_all = 1 << 22

// How many points on each side of an interval show which way its delays are heading.
const context = 4

pub type Capacity = Int where it >= 8

pub type Trail {
  pub readonly points: List<Point> = [],  // in order of x
  pub readonly capacity: Capacity,
  stretch: Int,
  stretch_start: Size = 0,  // the first point of the latest hull
  stretch_end: Int = 0,
  spacing: Int = 1,  // once it has filled up, it keeps one point in each interval this long
  phase: Int,
}
  // However many messages a link carries, it keeps a limited number.
  claim @points.size < @capacity

// Each link has its own phase, so that links which keep few points keep them from different times.
pub fn Trail.new(stretch: Int, capacity: Capacity, link_index: Size) -> Trail {
  Trail { capacity, stretch, phase: (link_index *% 0x4f1b_bcdc_bfa5_3e0b) >> 14 }
}

// The most that each link may keep. What a quiet link doesn't need goes to the busy ones.
pub fn capacity_for(links: [Link], cores: Size) -> Capacity {
  var left = min(points_per_core * cores, max_points_in_all)
  for done, most in links.map(link => most_messages(link)).sorted() {
    share = left / (links.size - done)
    if most >= share { return min(share, points_per_core) }
    left -= most
  }

  points_per_core
}

fn most_messages(link: Link) -> Int {
  Link { sent, received, .. } = link
  overlap = min(sent.last, received.last) - max(sent.first, received.first) + 1
  min(max(overlap, 0), received.last - received.first + 1 - received.skipped)
}

pub fn Trail.add(edit self, point: Point) {
  require @points.is_empty() or @points[@points.size - 1].x <= point.x

  if @points.last() is some(last) and last.x == point.x {
    if last.y <= point.y { return }
    @points.pop()
  }

  if point.x >= @stretch_end {
    (@stretch_start, @stretch_end) = (@points.size, point.x + @stretch)
  }

  while @points.size >= @stretch_start + 2
      and @points is [.., before, last]
      and dip(before, last, point) <= 0 {
    @points.pop()
  }

  @points.push(point)
  if @points.size < @capacity { return }

  loop {
    @points = lowest_in_each_interval(@points, @stretch, @spacing, @phase)
    if @points.size <= @capacity * 3 / 4 { break }
    @spacing *= 2
  }

  @stretch_start = @points.size
}

// Only an interval's first few stretches are compared. Over longer, the lowest point would show
// which way the clocks had strayed, and every link of a core would keep the same moments.
fn lowest_in_each_interval(points: [Point], stretch: Int, spacing: Int, phase: Int) -> List<Point> {
  var kept = List<Point>(), start = 0
  for interval in points.chunks_by(point => (point.x + phase).floor_div(spacing)) {
    end = start + interval.partition_point(point => point.x <= interval[0].x + 4 * stretch)
    kept.push(
      lowest(points[start..end], points[max(start - context, 0)..min(end + context, points.size)])
    )
    start += interval.size
  }

  kept
}

// The clocks' drift tilts the delays, so they're compared along the slope of those around them.
fn lowest(interval: [Point], around: [Point]) -> Point {
  [first, .., last] = interval else return interval[0]
  slope = Hull.of(around).best_slope((first.x + last.x) / 2, Slopes.within(1 << (slope_bits - 1)))
  interval.min_by(point => (i128(point.y) << slope_bits) - i128(slope) * point.x) else never
}
