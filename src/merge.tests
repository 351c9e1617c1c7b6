import system { FakeDisk }
import ./samples {
  Action, CoreRow, Row, Who, act_out, busy_actions, mark, open_rows, receive, rows_by_core, send,
}
import ./stages { merged }

with Fs, Disk, FileInfo, FileControl = FakeDisk.new()

// Returns each event's time, core and index, with the clocks left as they are.
fn merged_times(cores: [List<Row>]) -> List<(Int, Int, Int)> {
  merged(cores).timeline.map(placed => (placed.time(), Int(placed.core), placed.index))
}

test "an early receive waits for its send, and the shift fades afterward" {
  expect merged_times([[send(100, 1, 0)], [receive(0, 0, 0), mark(1280, 0), mark(128_000, 0)]])
    == [(100, 0, 0), (101, 1, 0), (1280 + 91, 1, 1), (128_000, 1, 2)]
}

test "a receive is moved off its own send's time, but not off a later send's" {
  expect merged_times([[send(5, 1, 0)], [receive(5, 0, 0)]]) == [(5, 0, 0), (6, 1, 0)]
  expect merged_times([[send(4, 1, 0), send(5, 1, 1)], [receive(5, 0, 0), receive(9, 0, 1)]])
    == [(4, 0, 0), (5, 0, 1), (5, 1, 0), (9, 1, 1)]
}

test "agrees with working out the times in their true order" (
  actions: List<Action>,
  seed: u64,
  late: Who,
  early: Who,
) {
  history = act_out(busy_actions(actions, seed), late, early)
  rows = rows_by_core(history)
  var expected = List<(Int, Int, Int)>(), shifts = [0; 3], recorded = [0; 3], counts = [0; 3]
  for at, CoreRow { core, row } in history {
    Row { time, kind, peer, value: number } = row
    var shift = max(shifts[core] - (time / 128 - recorded[core] / 128), 0)
    is_matched = kind is :receive and samples.has_send(rows, peer, core, number)
    for earlier, CoreRow { core: sender, row: other } in history[..at] {
      if is_matched
          and other.kind is :send
          and sender == peer
          and other.peer == core
          and other.value <= number {
        (sent_at, _, _) = expected[earlier]
        shift = max(shift, sent_at + 1 - time)
      }
    }

    expected.push((time + shift, core, counts[core]))
    shifts[core] = shift
    recorded[core] = time
    counts[core] += 1
  }

  timeline = merged_times(rows)
  expect timeline.map(((time, _, _)) => time).is_sorted()
  expect timeline.sorted() == expected.sorted()
}
