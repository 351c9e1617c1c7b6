import ./events { Kind, Value }

// Each row is a time, a core, an index, a kind and a number. Cores 0 and 1 are each other's peers.
fn accepts(rows: [(Int, Core, Int, Kind, Value)], last_send: Int = events.max_value) -> Bool {
  var audit = Audit(List.filled(channel_count, last_send))
  for (time, core, index, kind, value) in rows {
    event = Event { time: 0, value, kind, peer: 1 - core }
    if not audit.accept(Entry { time, core, index, event, shift: 0 }) { return false }
  }

  true
}

test "a possible timeline is accepted" {
  expect accepts([
    (-5, 0, 0, :send, 0),
    (1, 0, 1, :send, 1),
    (1, 1, 0, :receive, 0),
    (2, 1, 1, :receive, 1),
  ])
  expect accepts([(0, 1, 0, :receive, 3), (0, 0, 0, :send, 4), (0, 0, 1, :mark, 0)])
}

test "a receive whose send wasn't recorded is accepted, at any time and with any number" {
  expect accepts([(Int.min_value(), 1, 0, :receive, events.max_value)])
}

test "a receive from after the sender's trace needn't wait, and its send can't turn up" {
  expect accepts([(0, 1, 0, :receive, 5), (1, 0, 0, :send, 4)], last_send: 4)
  expect not accepts([(0, 1, 0, :receive, 5), (1, 0, 0, :send, 5)], last_send: each(4, 5))
}

test "each kind of mistake is refused" {
  expect not accepts([(1, 0, 0, :send, 0), (1, 1, 0, :receive, 0)])
  expect not accepts([(1, 1, 0, :receive, 0), (2, 0, 0, :send, 0)])
  expect not accepts([(2, 0, 0, :mark, 0), (1, 1, 0, :mark, 0)])
  expect not accepts([(1, 0, 0, :mark, 0), (2, 0, each(0, 2), :mark, 0)])
}
