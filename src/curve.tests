test "a curve, worked by hand" {
  grid = Grid.covering(1000, 1299, 120)
  expect grid == Grid { start: 1000, spacing: 100, pieces: 3 }
  curve = Curve(grid, [0, 50, 0, 10])
  expect [0, 1000, 1001, 1002, 1100, 1101, 1250, 1300, 9999].map(time => curve.offset_at(time))
    == [0, 0, 0, 1, 50, 49, 5, 10, 10]
}

type Longest = Int where 1 <= it <= events.max_local_time

test "a grid's last piece has the last event" (a: LocalTime, b: LocalTime, longest: Longest) {
  (first, last) = (min(a, b), max(a, b))
  grid = Grid.covering(first, last, longest)
  expect grid.knot(0) == first and grid.spacing <= longest
  expect grid.pieces <= max((last - first).ceil_div(longest), 1)
  expect grid.knot(grid.pieces - 1) < max(last, first + 1) <= grid.knot(grid.pieces)
}
