import ./fit
import ./tolerance { Tolerance }

const millisecond = 1_000_000
const grid = Grid { start: 0, spacing: millisecond, pieces: 10 }

const steady =
  Steadiness(Tolerance { max_slope: fit.slope_for_drift(1000), wander: 100 }, 4 * millisecond)

// The times are in microseconds.
fn points_of(pairs: [(Int, Int)]) -> List<Point> { pairs.map(((x, y)) => Point { x: 1000 * x, y }) }

fn Curve.is_near(self, offsets: [Int]) -> Bool {
  offsets.size == @offsets.size and every i, offset in offsets { (offset - @offsets[i]).abs() <= 1 }
}

test "a guess goes straight through a silence, and carries on past a slow first message" {
  points = points_of([(1900, 300), (2000, 0), (3500, 150), (7000, 500), (8500, 350)])
  offsets = [-200, -100, 0, 100, 200, 300, 400, 500, 400, 300, 200]
  side = each(Side.all)
  expect along(points, side, grid, steady, 0).is_near(offsets.map(offset => side.sign * offset))
}

test "one burst takes the usual slope" {
  curve =
    along(points_of([(5000, 0), (5001, 90)]), :floor, grid, steady, (1 << slope_bits) / 10_000)
  expect curve.is_near(List.filled_by(11, knot => 100 * (knot - 5)))
}

test "where only one side is known, the guess keeps its usual distance from that" {
  floor = Guess.trusted(Curve(grid, List.filled(11, 0)))
  var ceiling =
    Guess.trusted(Curve(grid, List.filled_by(11, knot => if knot < 9 { 400 } else { 900 })))
  expect between(floor, ceiling, 1, 3, steady).curve.offsets[8..] == [100, 225, 225]
  for edit doubt in ceiling.doubts[9..] { doubt = 100 * millisecond }
  expect between(floor, ceiling, 1, 3, steady).curve.offsets == List.filled(11, 100)
}

test "a curve is pushed clear of every point, and never toward one" (
  pairs: List<(u16, i16)>,
  side: Side,
) {
  points = points_of(pairs.map(((x, y)) => (x % 10_001, Int(y))))
  curve = clear_of(points, side, Curve(grid, List.filled(11, 0)), steady)
  expect points.all(point => side.sign * curve.offset_at(point.x) <= point.y + 1)
  expect curve.offsets.all(offset => side.sign * offset <= 0)
}

// Otherwise a move would grow as it was passed from core to core.
test "clearing a curve moves no knot further than some point was out" (
  pairs: List<(u16, i16)>,
  offsets: [i8; 11],
  side: Side,
) {
  points = points_of(pairs.map(((x, y)) => (x % 10_001, Int(y))))
  curve = Curve(grid, offsets.map(offset => Int(offset)))
  needed = points.map(point => side.sign * curve.offset_at(point.x) - point.y).max() else 0
  for knot, offset in clear_of(points, side, curve, steady).offsets {
    expect (offset - curve.offsets[knot]).abs() <= max(needed, 0)
  }
}

test "a floor that's above the ceiling is split evenly" {
  curve = clear_of_both(
    points_of([(3000, -300)]),
    points_of([(3000, 100)]),
    Curve(grid, List.filled(11, 0)),
    steady,
  )
  expect curve.offsets == [0, 0, 0, 200, 0, 0, 0, 0, 0, 0, 0]
}

test "with no wander, a guess is one line, however slow the messages at its ends" {
  rigid = Steadiness(Tolerance { max_slope: fit.slope_for_drift(1000), wander: 0 }, 4 * millisecond)
  points = points_of([(0, 900), (2000, 0), (5000, 70), (8000, 0), (10_000, 900)])
  expect along(points, :ceiling, grid, rigid, 0).is_near(List.filled(11, 0))
}

// The ceiling is only heard from at every other knot.
test "a room that widens with the load doesn't pull the guess off its middle" {
  long = Grid { ..grid, pieces: 150 }
  floor = Guess.trusted(Curve(long, List.filled_by(151, knot => -500 * knot)))
  ceiling = Guess {
    curve: Curve(long, List.filled_by(151, knot => 500 * knot)),
    doubts: List.filled_by(151, knot => knot % 2 * 5 * millisecond),
  }

  expect between(floor, ceiling, 1, 1, steady).curve.offsets[15..].all(offset => offset == 0)
}

test "a guess doesn't chase a slow message that comes alone at an end" {
  points = points_of([(0, 3500), (3000, 0), (5500, 0), (8000, 0), (11_000, 3500)])
  expect along(points, :ceiling, grid, steady, 0).is_near(List.filled(11, 0))
}
