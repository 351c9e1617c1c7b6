import random
import ./census { Numbers }
import ./events

type Stretch = Int where 1 <= it <= 500
type FewPoints = Int where 8 <= it <= 40

fn random_points(count: Int, seed: u64) -> List<Point> {
  var rng = random.new(seed), x = 0
  List.filled_by(count, _ => {
    x += rng.below(20)
    Point { x, y: rng.below(1000) }
  })
}

fn trail_of(points: [Point], stretch: Int, capacity: Capacity) -> List<Point> {
  var trail = Trail(stretch, capacity, 1)
  for point in points { trail.add(point) }
  trail.points
}

test "with room, it has the hull of each stretch" (stretch: Stretch, seed: u64) {
  points = random_points(200, seed)
  var expected = List<Point>(), rest = points[..]
  while rest.first() is some(first) {
    count = rest.count(point => point.x < first.x + stretch)
    expected.extend(Hull.of(rest[..count]).corners)
    rest = rest[count..]
  }

  expect trail_of(points, stretch, 1000) == expected
}

test "without room, it has some of the points, in order" (
  stretch: Stretch,
  capacity: FewPoints,
  seed: u64,
) {
  points = random_points(200, seed)
  kept = trail_of(points, stretch, capacity)
  expect 0 < kept.size < capacity and kept.all(point => points.has(point))
  expect kept.chunks_by(point => point.x).size == kept.size
    and kept.map(point => point.x).is_sorted()
}

// One message in four is quick, and the drift is far more than the difference that makes.
test "thinning keeps quick messages from all through, and a lone one in a silence" {
  times = List.filled_by(4000, i => if i < 2000 { 1000 * i } else { 1000 * i + 9_000_000 })
  var points = times.map(x => Point { x, y: x / 10 + if x % 4000 == 0 { 0 } else { 30 } })
  points.insert(2000, Point { x: 6_000_000, y: 600_000 })
  kept = trail_of(points, 4000, 200)
  expect kept.size >= 75 and kept.has(points[2000])

  // The last few hulls came after the last thinning.
  expect kept.all(point => point.y == point.x / 10 or point.x > 12_800_000)
  gaps = List.filled_by(kept.size - 1, i => kept[i + 1].x - kept[i].x)
  expect gaps.count(gap => gap > 150_000) == 2
}

fn link_with(messages: Int) -> Link {
  numbers = Numbers { first: 1, last: messages }
  Link { sender: 0, receiver: 1, sent: numbers, received: numbers }
}

test "busy links share what the quiet ones leave" {
  (quiet, busy) = (link_with(4), link_with(events.max_value))
  expect capacity_for(List.filled(1 << 16, busy), 256) == 64
  expect capacity_for(List.filled(256, busy) + List.filled(1 << 15, quiet), 256) == (1 << 14) - 512
  expect capacity_for([busy, quiet], 2) == points_per_core
}

test "lost messages take no room from other links" {
  received = Numbers { first: 1, last: 1_000_004, skipped: 1_000_000 }
  (lossy, busy) =
    (Link { ..link_with(received.last), received }, List.filled(8, link_with(1 << 20)))
  expect capacity_for(busy + [lossy], 3) == capacity_for(busy + [link_with(4)], 3)
}
