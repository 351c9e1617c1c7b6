import ./curve { Grid }

test "a curve's joins end at the last event, and its slope is the average up to there" {
  curved = Correction.curved(Curve(Grid.covering(0, 1024, 400), [0, -100, 64, 64]))
  expect curved.joins(0, 1024).map(join => join.x) == [0, 342, 684, 1024]
  expect curved.slope_between(0, 1024) == 1 << (slope_bits - 4)
  expect curved.convert(342) == 242
}

test "a core whose events share one time has one piece, and no slope" {
  curved = Correction.curved(Curve(Grid.covering(7, 7, 400), [5, 5]))
  expect curved.joins(7, 7) == List.filled(2, Point { x: 7, y: 5 })
    and curved.slope_between(7, 7) == 0
}
