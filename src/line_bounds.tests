import system { FakeDisk }
import ./samples { Row, open_rows, receive, send }
import ./stages { surveyed }

with Fs, Disk, FileInfo, FileControl = FakeDisk.new()

// The clocks aren't allowed to drift, so that the bounds can be worked by hand.
fn bounds_of(cores: [List<Row>], wander: Int = 0) -> LineBounds {
  (links, tallies) = surveyed(open_rows(cores))
  find(links, tallies, links.cluster(0), Tolerance { max_slope: 0, wander })
}

fn LineBounds.offsets(self, core: Size) -> (Int, Int)? {
  found = try @corridors[core]
  (try found.lowest(0), try found.highest(0))
}

// What each link adds: a resolution of 2, a slack of 1 and a rounding of 2. The reference adds 2.
const margin = 5

test "a one-way ring is bounded on both sides" {
  bounds = bounds_of([
    [send(1000, 1, 0), receive(1900, 2, 0)],
    [receive(100, 0, 0), send(200, 2, 0)],
    [receive(5000, 1, 0), send(5300, 0, 0)],
  ])
  expect bounds.wander == 0
  expect bounds.offsets(1) == (900 - margin - 2, 1400 + 2 * margin + 2)
  expect bounds.offsets(2) == (-3900 - 2 * margin - 2, -3400 + margin + 2)
}

test "a reply that took longer to write than to wait for needs wander" {
  cores: List<List<Row>> = [
    [send(0, 1, 0), receive(1000, 1, 0)],
    [receive(0, 0, 0), send(5000, 0, 0)],
  ]

  // Each of the four times would have to be off by nearly 1000.
  expect bounds_of(cores, wander: 1000).wander == 1000
  expect 2 * 997 <= bounds_of(cores).wander <= 3000
}
