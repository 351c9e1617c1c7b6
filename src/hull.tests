fn points_of(pairs: [(Int, Int)]) -> List<Point> { pairs.map(((x, y)) => Point { x, y }) }

test "only the lower corners are kept" {
  hull = Hull.of(points_of([(4, 0), (0, 9), (0, 4), (1, 7), (2, 2), (6, 1), (6, 3)]))
  expect hull.corners == points_of([(0, 4), (4, 0), (6, 1)])
}

test "a line rests on the hull as it would on all the points" (
  pairs: List<(u8, i8)>,
  slope: Slope,
) {
  points = pairs.map(((x, y)) => Point { x, y })
  heights = points.map(point => i128(point.y) * (1 << 56) - i128(slope) * point.x)
  if heights.min() is some(lowest) { expect Hull.of(points).support(slope, 0) == lowest }
}

test "a curve doesn't make the hull grow, and its shape is kept" {
  points = List.filled_by(2001, x => Point { x: 1_000_000 * x, y: (x - 1000) * (x - 1000) })
  hull = Hull.of(points)
  expect hull.corners.size == max_corners
  expect hull.corners.all(corner => points.has(corner))
  expect 0 <= hull.support(0, 0) >> slope_bits < 1000
}
