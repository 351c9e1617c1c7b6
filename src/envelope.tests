import random { Rng }
import ./fit
import ./tolerance { Tolerance }

const second = 1_000_000_000

fn steadiness_of(max_drift: fit.Ppm, wander: Int, steady_for: Int = second) -> Steadiness {
  Steadiness(Tolerance { max_slope: fit.slope_for_drift(max_drift), wander }, steady_for)
}

fn points_of(pairs: [(Int, Int)]) -> List<Point> { pairs.map(((x, y)) => Point { x, y }) }

test "a bend that a clock could make is kept, and a message that was held up isn't" {
  pairs = [(0, 0), (second, 1000), (2 * second, 50_000), (3 * second, 1000), (4 * second, 0)]
  expect Envelope(points_of(pairs), steadiness_of(1000, 100)).corners.map(point => point.y)
    == [0, 1000, 1000, 0]
  expect Envelope(points_of(pairs), steadiness_of(1000, 0)).corners.map(point => point.y) == [0, 0]
  expect Envelope(
    points_of([(0, 9000), (10, 0), (20, 9000)]),
    steadiness_of(1000, 100),
  ).corners.size == 1
}

test "a floor keeps the ceiling down after the last point" {
  steady = steadiness_of(1000, 100)
  level = Envelope(points_of([(0, 300), (second / 2, 300), (second, 300)]), steady)
  expect level.highest(second / 4) < 300 + 410
  expect level.highest(2 * second) > 1_000_000
  expect level.extended(level, 0, 2 * second).highest(2 * second) < 7000
  expect not level.crosses(level)
  expect level.crosses(Envelope(points_of([(second / 4, -710)]), steady))
}

const loose = Tolerance { max_slope: 1 << 53, wander: 640 }

// An offset at every sixteenth of a window. It's a tilted line, and then either a parabola that
// turns over now and then, or jumps between the extremes. Each strays as far as two clocks may.
fn hidden_offset(window: Int, edit rng: Rng) -> List<Point> {
  (tilt, bends, stray) = (rng.between(-2000, 2000), rng.below(2) == 0, loose.mutual_wander())
  var height = 0, gain = 0, sign = 1
  List.filled_by(200, i => {
    if rng.below(if bends { 60 } else { 4 }) == 0 or gain * sign > 6000 { sign = -sign }
    gain += sign * stray / 16
    height += gain
    Point { x: i * window.ceil_div(16), y: i * tilt + if bends { height } else { sign * stray } }
  })
}

fn some_above(offset: [Point], sign: Int, edit rng: Rng) -> List<Point> {
  (start, rarity) = (rng.below(offset.size), 1 + rng.below(30))
  seen = offset[start..start + 1 + rng.below(offset.size - start)]
  seen
    .filter(point => point == seen[0] or rng.below(rarity) == 0)
    .map(point => Point { x: point.x, y: sign * point.y + rng.below(2) * rng.below(20_000) })
}

test "an offset that keeps the promise stays under its envelope" (seed: u64) {
  var rng = random.new(seed)
  steady = Steadiness(loose, 1_280_000)
  offset = hidden_offset(steady.window, edit rng)
  ceiling = Envelope(some_above(offset, 1, edit rng), steady)
  floor = Envelope(some_above(offset, -1, edit rng), steady)
  extended = ceiling.extended(floor, 0, offset[offset.size - 1].x)
  expect not extended.crosses(floor)
  for point in offset {
    expect point.y <= min(ceiling.highest(point.x), extended.highest(point.x))
  }

  (a, b) = (rng.below(offset.size), rng.below(offset.size))
  between = offset[min(a, b)..max(a, b) + 1]
  (from, to) = (between[0], between[between.size - 1])
  most = F64(extended.most_above(from, to))
  for point in between {
    expect F64(point.y - from.y) - rise(from, to, point.x) <= most
  }
}
