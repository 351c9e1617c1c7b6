import random
import system { FakeDisk }
import ./machine { Design, Shape }
import ./samples { Row, mark, open_rows, receive, run_board, send }
import ./true_runs { Message, perfect_clock, regular_messages, run_of }

with Fs, Disk, FileInfo, FileControl = FakeDisk.new()

fn traffic_of(cores: [List<Row>], max_backlog: Int = 100) -> List<Traffic> {
  var traces = open_rows(cores)
  counted = census.take_census(edit traces)
  survey_traffic(edit traces, counted, max_backlog)
}

test "lost messages and those outside a trace aren't paired" {
  sender: List<Row> = [send(100, 1, 5), send(200, 1, 6), send(300, 1, 7)]
  receiver: List<Row> = [receive(1, 0, 4), receive(20, 0, 6), receive(21, 0, 9)]
  delays = Hull.of([Point { x: 200, y: -180 }])
  expect traffic_of([sender, receiver]) == [Traffic { sender: 0, receiver: 1, messages: 1, delays }]
}

test "the hulls are those of all the messages, paired by a map" (shape: Shape, seed: u64) {
  board = run_board(Design { shape, seed, cores: 3, events: 300, loss: 10 })
  var sent_at = Map<(Int, Int, Int), Int>(), points = Map<(Int, Int), List<Point>>()
  for happening in board.history {
    machine.Happening { core, kind, peer, value, .. } = happening
    time = Int(i128(happening.ticks) * 1_000_000_000 / board.clocks[core].hertz)
    if kind is :send { sent_at[(core, peer, value)] = time }
    if kind is :receive and sent_at.get((peer, core, value)) is some(x) {
      points.get_or_insert((peer, core), []).push(Point { x, y: time - x })
    }
  }

  var traces = board.open()
  counted = census.take_census(edit traces)
  found = survey_traffic(edit traces, counted, 20)
  expect found.size == points.size
  for traffic in found {
    expected = points.get((traffic.sender, traffic.receiver)) else panic("no such link")
    expect traffic.messages == expected.size and traffic.delays == Hull.of(expected)
  }
}

test "a backlog that overflows loosens the hull, and loses no message" {
  // Core 1 takes none of core 0's messages until core 2 has passed on the last thing that it sent.
  var sender = List<Row>(), receiver: List<Row> = [receive(0, 2, 0)]
  for i in 0..100 {
    sender.push(send(10 * i, 1, i))
    receiver.push(receive(5000 + 10 * i, 0, i))
  }

  sender.push(send(1000, 2, 0))
  relay: List<Row> = [receive(0, 0, 0), send(1, 1, 0)]
  traffic = traffic_of([sender, receiver, relay], max_backlog: each(2, 3, 16))[0]
  expect traffic.messages == 100
  expect traffic.delays.corners[0] == Point { x: 0, y: 5000 }
  expect traffic.delays.corners.all(corner => corner.y >= 5000)
}

test "lost messages may fill a backlog after its receiver has finished" {
  sender = List.filled_by(20, i => send(i, 1, i))
  receiver: List<Row> = [receive(5, 0, 0), receive(99, 0, 30)]
  expect traffic_of([sender, receiver], max_backlog: 4)[0].messages == 1
}

type CoreCount = Int where 2 <= it <= 5

// The links are busy at different rates, and none has two messages under way, apart from lost ones.
test "whatever one link loses, the others forget nothing" (cores: CoreCount, lost: u8, seed: u64) {
  var rng = random.new(seed), messages = List<Message>()
  length = 1_000_000
  for sender in 0..cores {
    for receiver in 0..cores {
      count = [0, 0, 2, 100][rng.below(4)]
      messages.extend(
        regular_messages(sender, receiver, count, length / max(count, 1), 200, edit rng)
      )
    }
  }

  (from, to, start, gap) =
    (rng.below(cores), rng.below(cores), rng.below(length / 2), 1 << rng.below(14))
  for i in 0..Int(lost) {
    messages.push(Message { sender: from, receiver: to, sent: start + i * gap, latency: none })
  }

  rows = run_of(List.filled(cores, perfect_clock), messages).map(trace => trace.rows)
  whole = traffic_of(rows, max_backlog_per_link)
  for index, traffic in traffic_of(rows, max_backlog: 6) {
    expect traffic == whole[index] or (traffic.sender == from and traffic.receiver == to)
  }
}

test "receives that wait on each other are refused, and one of them is named" {
  bystander: List<Row> = [receive(0, 1, 0)]
  one: List<Row> = [mark(0, 0), receive(1, 2, 0), send(2, 2, 0), send(3, 0, 0)]
  two: List<Row> = [receive(1, 1, 0), send(2, 1, 0)]
  expect traffic_of([bystander, one, two]) fails Deadlock { name: "./core1", index: 1 }
}

test "a core may write to itself, but not receive first" {
  expect traffic_of([[send(0, 0, 0), receive(1, 0, 0)]])[0].messages == 1
  expect traffic_of([[receive(0, 0, 0), send(1, 0, 0)]]) fails Deadlock { index: 0, .. }
}

test "a trail keeps a slow stretch's messages, which the hull forgets" {
  var traces = open_rows([
    [send(0, 1, 0), send(100, 1, 1), send(200, 1, 2)],
    [receive(10, 0, 0), receive(150, 0, 1), receive(210, 0, 2)],
  ])
  counted = census.take_census(edit traces)
  traffic = survey_traffic(edit traces, counted, stretch: 150)[0]
  expect traffic.delays.corners.map(point => point.y) == [10, 10]
  expect traffic.trail is some(kept) and kept.points.map(point => point.y) == [10, 50, 10]
}
