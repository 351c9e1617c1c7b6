// Best guesses at a clock whose rate may change. No bound relies on them.
//
// Points and heights here are for one side, and so are upside down if that's the floor.
import ./curve { Curve, Grid }
import ./envelope { Envelope, rise }
import ./hull { Hull, Point, Slope, Slopes, slope_bits }
import ./network { Side }
import ./steadiness { Steadiness }

const knots_per_median = 15

// Each knot's doubt is how long the silences add up to, between it and a clock that's trusted.
pub data Guess { curve: Curve, doubts: List<Int> }

pub fn Guess.trusted(take curve: Curve) -> Guess {
  Guess { doubts: List.filled(curve.offsets.size, 0), curve }
}

pub inline fn doubt_at(grid: Grid, doubts: [Int], time: Int) -> Int {
  (piece, _) = grid.locate(time)
  max(doubts[piece], doubts[piece + 1])
}

// The curve that lies along these points. It crosses a silence in a straight line, and carries on
// past each end. If the points are too close together to show a slope, it takes `usual_slope`.
pub fn along(
  take points: List<Point>,
  side: Side,
  grid: Grid,
  steadiness: Steadiness,
  usual_slope: Slope,
) -> Curve {
  outline = Envelope(points, steadiness)
  corners = without_slow_ends(outline.corners, steadiness)
  (first, last) = (corners[0].x, corners[corners.size - 1].x)
  (least, most) = (steadiness.window / 4, steadiness.straight_for())
  var slopes = Slopes.within(steadiness.steepest())
  if last - first < least {
    slopes = Slopes { low: side.sign * usual_slope, high: side.sign * usual_slope }
  }

  // The very first message may have been a slow one, so each end goes by the hull of several.
  head_size = max(
    corners.count(corner => corner.x <= first + most),
    1 + corners.count(corner => corner.x < first + least),
  )
  tail_size = max(
    corners.count(corner => corner.x >= last - most),
    1 + corners.count(corner => corner.x > last - least),
  )
  (head, tail) =
    (End(corners.first_items(head_size), slopes), End(corners.last_items(tail_size), slopes))

  heights = List.filled_by(grid.pieces + 1, knot => {
    x = grid.knot(knot)
    if x <= head.middle { return head.height_at(x) }
    if x >= tail.middle { return tail.height_at(x) }
    height_along(corners, x)
  })

  curve_under(heights, side, grid, steadiness)
}

// An end has no neighbor beyond it to show that its message was held up. But the corner next to it
// then dips further than a clock can bend.
fn without_slow_ends(corners: [Point], steadiness: Steadiness) -> [Point] {
  if corners.size < 5 { return corners }
  is_first_slow = dips_too_far(corners.first_items(3), steadiness)
  is_last_slow = dips_too_far(corners.last_items(3), steadiness)
  corners[Int(is_first_slow)..corners.size - Int(is_last_slow)]
}

fn dips_too_far(three: [Point], steadiness: Steadiness) -> Bool {
  (left, middle, right) = (three[0], three[1], three[2])
  rise(left, right, middle.x) - F64(middle.y - left.y)
    > steadiness.sag(middle.x - left.x, right.x - middle.x)
}

// The line that lies along a few corners.
data End { hull: Hull, middle: Int, slope: Slope }

fn End.new(corners: [Point], allowed: Slopes) -> End {
  (hull, middle) = (Hull.of(corners), (corners[0].x + corners[corners.size - 1].x) / 2)
  End { slope: hull.best_slope(middle, allowed), hull, middle }
}

fn End.height_at(self, x: Int) -> Int { Int(@hull.support(@slope, x) >> slope_bits) }

fn rounded(number: F64) -> Int { number.round().to_int() else panic("it's a time") }

// The highest curve under these heights that's no steeper than a clock can be.
fn curve_under(take heights: List<Int>, side: Side, grid: Grid, steadiness: Steadiness) -> Curve {
  most = min(Int((i128(steadiness.steepest()) * grid.spacing) >> slope_bits) + 1, grid.spacing / 2)
  for i in 0..grid.pieces { heights[i + 1] = min(heights[i + 1], heights[i] + most) }
  for i in reverse 0..grid.pieces { heights[i] = min(heights[i], heights[i + 1] + most) }
  Curve(grid, heights.map(height => side.sign * height))
}

// The curve that divides the room below it and above it in this ratio. Where one side is in more
// doubt, it keeps its usual distance from the other.
pub fn between(
  floor: Guess,
  ceiling: Guess,
  below: Int,
  above: Int,
  steadiness: Steadiness,
) -> Guess {
  grid = floor.curve.grid
  knots = List.filled_by(grid.pieces + 1, knot => knot)
  rooms = knots.map(knot => ceiling.curve.offsets[knot] - floor.curve.offsets[knot])
  usual_rooms =
    usual(rooms, knots.map(knot => floor.doubts[knot] + ceiling.doubts[knot]), grid.spacing)
  offsets = knots.map(knot => {
    pull_up = F64(below) * F64(max(floor.doubts[knot], grid.spacing)).powi(2)
    pull_down = F64(above) * F64(max(ceiling.doubts[knot], grid.spacing)).powi(2)
    usual_room = F64(usual_rooms[knot])
    extra_room = F64(rooms[knot]) - usual_room
    floor.curve.offsets[knot] + rounded(
      usual_room * F64(below) / F64(below + above) + extra_room * pull_up / (pull_up + pull_down)
    )
  })

  Guess {
    curve: curve_under(offsets, :ceiling, grid, steadiness),
    doubts: knots.map(knot => min(floor.doubts[knot], ceiling.doubts[knot])),
  }
}

// What the room at each knot should be, going by the nearest knots at which both sides are sure.
// Latencies can change with the load, so no one figure would do.
fn usual(rooms: [Int], doubts: [Int], spacing: Int) -> List<Int> {
  least_doubt = doubts.min() else panic("a grid has knots")
  sure = List
    .filled_by(rooms.size, x => Point { x, y: rooms[x] })
    .filter(knot => doubts[knot.x] <= 2 * (least_doubt + spacing))
  var medians = List<Point>()
  for batch in sure.chunks(knots_per_median) {
    medians.push(Point {
      x: batch[batch.size / 2].x,
      y: batch.map(knot => knot.y).sorted()[batch.size / 2],
    })
  }

  List.filled_by(rooms.size, knot => height_along(medians, knot))
}

// The height at x of the straight lines that join these points. It's level beyond them.
fn height_along(points: [Point], x: Int) -> Int {
  next = points.partition_point(point => point.x <= x)
  if next == 0 { return points[0].y }
  left = points[next - 1]
  left.y + if points.get(next) is some(right) { rounded(rise(left, right, x)) } else { 0 }
}

// How far the curve is on the wrong side of the point.
inline fn excess(curve: Curve, side: Side, point: Point) -> Int {
  side.sign * curve.offset_at(point.x) - point.y
}

// Moves each piece clear of its points. Both of its knots go the whole distance. Tilting it would
// move one further than that, and the moves would then grow from each core to the next.
pub fn clear_of(points: [Point], side: Side, curve: Curve, steadiness: Steadiness) -> Curve {
  var heights = curve.offsets.map(offset => side.sign * offset)
  for point in points {
    (piece, into) = curve.grid.locate(point.x)
    distance = excess(curve, side, point)

    // A point that's exactly at a knot moves only that one.
    for knot in piece + Int(into == curve.grid.spacing)..=piece + Int(into > 0) {
      heights[knot] = min(heights[knot], side.sign * curve.offsets[knot] - distance)
    }
  }

  curve_under(heights, side, curve.grid, steadiness)
}

// The same for both sides. Where there's no room for that, it splits the difference.
pub fn clear_of_both(
  floor: [Point],
  ceiling: [Point],
  curve: Curve,
  steadiness: Steadiness,
) -> Curve {
  low = clear_of(ceiling, :ceiling, clear_of(floor, :floor, curve, steadiness), steadiness)
  high = clear_of(floor, :floor, clear_of(ceiling, :ceiling, curve, steadiness), steadiness)
  middle = List.filled_by(low.offsets.size, knot => (low.offsets[knot] + high.offsets[knot]) / 2)
  curve_under(middle, :ceiling, curve.grid, steadiness)
}
