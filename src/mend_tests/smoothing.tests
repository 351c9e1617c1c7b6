// Smoothing moves events only when a message calls for it, and not far.
import random
import system { FakeDisk }
import ../events { Core, Kind }
import ../fit
import ../machine { Design, Shape }
import ../mend { Smoothing }
import ../samples { Row, mark, open_rows, receive, run_board, send }
import ../stages { mended }
import ./boards { CoreCount, arbitrary_rows }
import ./checks { can_be_ordered, check_rules, recorded_in, recorded_on }

with Fs, Disk, FileInfo, FileControl = FakeDisk.new()

// Turns each receive whose send isn't in the sender's trace into a mark.
fn without_unsent_receives(rows: [List<Row>]) -> List<List<Row>> {
  List.filled_by(rows.size, core => rows[core].map(row => {
    was_sent = samples.has_send(rows, row.peer, core, row.value)
    if row.kind is :receive and not was_sent { mark(row.time, row.value) } else { row }
  }))
}

fn mended_times(rows: [List<Row>]) -> List<(Int, Core, Int)> {
  (timeline, _) = mended(open_rows(rows), 1 << 20, 1000)
  timeline.map(entry => (entry.time, entry.core, entry.index)).sorted()
}

test "a board whose clocks wander is smoothed, and keeps the rules" {
  board = run_board(Design { wander: 1000, events: 30_000, shape: each(Shape.all) })
  (timeline, summary) = mended(board.open(), 4096, 1000)
  check_rules(recorded_on(board), timeline, summary)
  expect summary.cores.all(core => core.smoothing.largest_shift < 4000)
}

// Core 2's clock is an hour ahead. Its only message was lost, and its trace ended before the next.
test "a core that exchanged no messages doesn't move the others" {
  hour = 3_600_000_000_000
  traces = open_rows([
    [send(1000, 1, 0), receive(1600, 1, 0), receive(2000, 2, 1)],
    [receive(300, 0, 0), send(400, 0, 0)],
    [send(hour, 0, 0)],
  ])
  (timeline, summary) = mended(traces, 16, 1000)
  expect summary.cores[2].fit.standing is :unaligned
  expect timeline.map(entry => entry.time) == [1000, 1250, 1350, 1600, 2000, hour]
}

test "a receive with no send moves events no more than a mark would" (cores: CoreCount, seed: u64) {
  rows = arbitrary_rows(cores, seed)
  if can_be_ordered(rows) {
    expect mended_times(rows) == mended_times(without_unsent_receives(rows))
  }
}

// Every clock is exact. Core 0 leaves core 1's two messages in its mailbox for a second, but has
// heard from it through core 2 long before.
test "a guess at a one-way core's clock doesn't move the reference" {
  second = 1_000_000_000
  traces = open_rows([
    [receive(1000, 2, 0), receive(second, 1, 0), receive(second + 10, 1, 1)],
    [send(400, 0, 0), send(410, 0, 1), send(500, 2, 0)],
    [receive(700, 1, 0), send(800, 0, 0)],
  ])
  (_, summary) = mended(traces, 16, 1000, steady_for: each(none, some(1_000_000), some(second)))
  reference = summary.cores[0]
  expect reference.fit.standing is :reference
  expect reference.smoothing == Smoothing {}
}

// A core only writes to those of a higher rank, so offsets alone can put every message in order.
test "a board whose messages never lead back needs no smoothing" (
  cores: CoreCount,
  max_drift: fit.Ppm,
  seed: u64,
) {
  var rng = random.new(seed), ranks = List.filled_by(cores, core => core)
  rng.shuffle(edit ranks)
  var rows = List.filled(cores, List<Row>()), times = List.filled(cores, 0)
  for _ in 0..8 * cores {
    (sender, receiver) = (u8(rng.below(cores)), u8(rng.below(cores)))
    if ranks[sender] >= ranks[receiver] { continue }
    number = rows[sender].count(row => row.peer == receiver)
    for (core, kind, peer) in [(sender, Kind.send, receiver), (receiver, Kind.receive, sender)] {
      times[core] += rng.below(1 << rng.below(40))
      rows[core].push(Row { time: times[core], kind, peer, value: number })
    }
  }

  (timeline, summary) = mended(open_rows(rows), 16, max_drift)
  check_rules(recorded_in(rows), timeline, summary)
  expect timeline.all(entry => entry.shift == 0)
}
