const one = 1 << 56
const wide = Slopes.within(one / 2)

fn points_of(pairs: [(Int, Int)]) -> List<Point> { pairs.map(((x, y)) => Point { x, y }) }

fn between(floor: [Point], ceiling: [Point], allowed: Slopes) -> Corridor {
  Corridor(floor.map(point => Point { ..point, y: -point.y }), ceiling, allowed)
}

test "a level corridor, worked by hand" {
  corridor = between(points_of([(0, 96), (1024, 96)]), points_of([(0, 104), (1024, 104)]), wide)
  expect corridor.overlap == 0
  expect corridor.slopes == Slopes { low: -one / 128, high: one / 128 }
  expect corridor.middle() == Line { offset: 100, slope: 0 }
  expect corridor.lowest(512) == 96 - 2 and corridor.highest(512) == 104 + 2
  expect corridor.lowest(2048) == 88 - 2 and corridor.highest(2048) == 112 + 2
}

test "a floor that bulges through the ceiling is split evenly" {
  corridor = between(points_of([(512, 30)]), points_of([(0, 10), (1024, 10)]), wide)
  expect corridor.overlap == 20
  expect corridor.middle() == Line { offset: 20, slope: 0 }
}

test "with one side, the line lies along it and the other side is unbounded" {
  corridor = between(points_of([(0, 5), (100, 0), (1024, 21), (1030, -50)]), [], wide)
  expect corridor.middle() == Line { offset: 5, slope: one / 64 }
  expect corridor.highest(0) is none
  expect between([], points_of([(7, 3)]), wide).middle() == Line { offset: 3, slope: 0 }
}

// Each point is placed at a distance from a hidden line, on the side that its flag gives.
test "any line that fits is within the bounds, and so is the middle one" (
  offset: i32,
  slope: Slope,
  placings: List<(LocalTime, u16, Bool)>,
  x: LocalTime,
) {
  hidden = Line { offset, slope: slope / 8 }
  var floor = List<Point>(), ceiling = List<Point>()
  for (time, distance, is_above) in placings {
    height = hidden.offset_at(time)
    if is_above {
      ceiling.push(Point { x: time, y: height + 1 + distance })
    } else {
      floor.push(Point { x: time, y: height - distance })
    }
  }

  corridor = between(floor, ceiling, Slopes.within(one / 8))
  expect corridor.overlap == 0
  expect corridor.slopes.low <= hidden.slope <= corridor.slopes.high
  if corridor.lowest(x) is some(lowest) { expect lowest <= hidden.offset_at(x) }
  if corridor.highest(x) is some(highest) { expect highest > hidden.offset_at(x) }

  // The middle line's offset and its height are each rounded down.
  expect floor.all(point => corridor.middle().offset_at(point.x) >= point.y - 1)
  expect ceiling.all(point => corridor.middle().offset_at(point.x) <= point.y)
}

// The times are few, so that slopes often tie.
type Instant = Int where 0 <= it <= 2

test "neither a fast clock nor a slow one is favored" (
  below: List<(Instant, i8)>,
  above: List<(Instant, i8)>,
) {
  (floor, ceiling) = (scaled(below, 1), scaled(above, 1))
  slopes = between(floor, ceiling, wide).slopes
  upside_down = between(scaled(above, -1), scaled(below, -1), wide).slopes
  expect (upside_down.low, upside_down.high) == (-slopes.high, -slopes.low)
}

fn scaled(pairs: [(Instant, i8)], sign: Int) -> List<Point> {
  pairs.map(((x, y)) => Point { x: 1000 * x, y: sign * y })
}
