import random
import system { FakeDisk }
import ./machine { Design, Shape }
import ./samples { Row, open_rows, run_board }
import ./true_runs { Message, perfect_clock, regular_messages, run_of }

with Fs, Disk, FileInfo, FileControl = FakeDisk.new()

fn traffic_of(cores: [List<Row>], max_backlog: Int = 100) -> List<Traffic> {
  var traces = open_rows(cores)
  counted = census.take_census(edit traces)
  survey_traffic(edit traces, counted, max_backlog)
}

test "lost messages and those outside a trace aren't paired" {
  sender: List<Row> = [(100, :send, 1, 5), (200, :send, 1, 6), (300, :send, 1, 7)]
  receiver: List<Row> = [(1, :receive, 0, 4), (20, :receive, 0, 6), (21, :receive, 0, 9)]
  delays = Hull.of([Point { x: 200, y: -180 }])
  expect traffic_of([sender, receiver]) == [Traffic { sender: 0, receiver: 1, messages: 1, delays }]
}

test "the hulls are those of all the messages, paired by a map" (shape: Shape, seed: u64) {
  board = run_board(Design { shape, seed, cores: 3, events: 300, loss: 10 })
  var sent_at = Map<(Int, Int, Int), Int>(), points = Map<(Int, Int), List<Point>>()
  for happening in board.history {
    machine.Happening { core, kind, peer, value, .. } = happening
    time = Int(i128(happening.ticks) * 1_000_000_000 / board.clocks[core].hertz)
    if kind is :send { sent_at[(core, peer, value)] = time }
    if kind is :receive and sent_at.get((peer, core, value)) is some(x) {
      points.get_or_insert((peer, core), []).push(Point { x, y: time - x })
    }
  }

  var traces = board.open()
  counted = census.take_census(edit traces)
  found = survey_traffic(edit traces, counted, 20)
  expect found.size == points.size
  for traffic in found {
    expected = points.get((traffic.sender, traffic.receiver)) else panic("no such link")
    expect traffic.messages == expected.size and traffic.delays == Hull.of(expected)
  }
}

test "a backlog that overflows loosens the hull, and loses no message" {
  // Core 1 takes none of core 0's messages until core 2 has passed on the last thing that it sent.
  var sender = List<Row>(), receiver: List<Row> = [(0, :receive, 2, 0)]
  for i in 0..100 {
    sender.push((10 * i, :send, 1, i))
    receiver.push((5000 + 10 * i, :receive, 0, i))
  }

  sender.push((1000, :send, 2, 0))
  relay: List<Row> = [(0, :receive, 0, 0), (1, :send, 1, 0)]
  traffic = traffic_of([sender, receiver, relay], max_backlog: each(2, 3, 16))[0]
  expect traffic.messages == 100
  expect traffic.delays.corners[0] == Point { x: 0, y: 5000 }
  expect traffic.delays.corners.all(corner => corner.y >= 5000)
}

test "lost messages may fill a backlog after its receiver has finished" {
  sender = List.filled_by(20, i => (i, events.Kind.send, u8(1), i))
  receiver: List<Row> = [(5, :receive, 0, 0), (99, :receive, 0, 30)]
  expect traffic_of([sender, receiver], max_backlog: 4)[0].messages == 1
}

type CoreCount = Int where 2 <= it <= 5

// The links are busy at different rates, and none has two messages under way, apart from lost ones.
test "whatever one link loses, the others forget nothing" (cores: CoreCount, lost: u8, seed: u64) {
  var rng = random.new(seed), messages = List<Message>()
  length = 1_000_000
  for sender in 0..cores {
    for receiver in 0..cores {
      count = [0, 0, 2, 100][rng.below(4)]
      messages.extend(
        regular_messages(sender, receiver, count, length / max(count, 1), 200, edit rng)
      )
    }
  }

  (from, to, start, gap) =
    (rng.below(cores), rng.below(cores), rng.below(length / 2), 1 << rng.below(14))
  for i in 0..Int(lost) {
    messages.push(Message { sender: from, receiver: to, sent: start + i * gap, latency: none })
  }

  rows = run_of(List.filled(cores, perfect_clock), messages).map(trace => trace.rows)
  whole = traffic_of(rows, max_backlog_per_link)
  for index, traffic in traffic_of(rows, max_backlog: 6) {
    expect traffic == whole[index] or (traffic.sender == from and traffic.receiver == to)
  }
}

test "receives that wait on each other are refused, and one of them is named" {
  bystander: List<Row> = [(0, :receive, 1, 0)]
  one: List<Row> = [(0, :mark, 0, 0), (1, :receive, 2, 0), (2, :send, 2, 0), (3, :send, 0, 0)]
  two: List<Row> = [(1, :receive, 1, 0), (2, :send, 1, 0)]
  expect traffic_of([bystander, one, two]) fails Deadlock { name: "./core1", index: 1 }
}

test "a core may write to itself, but not receive first" {
  expect traffic_of([[(0, :send, 0, 0), (1, :receive, 0, 0)]])[0].messages == 1
  expect traffic_of([[(0, :receive, 0, 0), (1, :send, 0, 0)]]) fails Deadlock { index: 0, .. }
}

test "a trail keeps a slow stretch's messages, which the hull forgets" {
  var traces = open_rows([
    [(0, :send, 1, 0), (100, :send, 1, 1), (200, :send, 1, 2)],
    [(10, :receive, 0, 0), (150, :receive, 0, 1), (210, :receive, 0, 2)],
  ])
  counted = census.take_census(edit traces)
  traffic = survey_traffic(edit traces, counted, stretch: 150)[0]
  expect traffic.delays.corners.map(point => point.y) == [10, 10]
  expect traffic.trail is some(kept) and kept.points.map(point => point.y) == [10, 50, 10]
}
