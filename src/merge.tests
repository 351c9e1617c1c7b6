import system { FakeDisk }
import ./census
import ./corridor { Line }
import ./samples { Row, Action, Who, act_out, busy_actions, open_rows, rows_by_core }

with Fs, Disk, FileInfo, FileControl = FakeDisk.new()

// Returns each event's time, core and index, with the clocks left as they are.
fn merged(cores: [List<Row>]) -> List<(Int, Int, Int)> {
  var traces = open_rows(cores), timeline = List<(Int, Int, Int)>()
  counted = census.take_census(edit traces)
  corrections = List.filled(cores.size, Correction.straight(Line {}))
  var merging = Merge.start(edit traces, counted, corrections)
  while merging.next(edit traces) is some(placed) {
    timeline.push((placed.time(), placed.core, placed.index))
  }

  timeline
}

test "an early receive waits for its send, and the shift fades afterward" {
  expect merged([
    [(100, :send, 1, 0)],
    [(0, :receive, 0, 0), (1280, :mark, 0, 0), (128_000, :mark, 0, 0)],
  ]) == [(100, 0, 0), (101, 1, 0), (1280 + 91, 1, 1), (128_000, 1, 2)]
}

test "a receive is moved off its own send's time, but not off a later send's" {
  expect merged([[(5, :send, 1, 0)], [(5, :receive, 0, 0)]]) == [(5, 0, 0), (6, 1, 0)]
  expect merged([[(4, :send, 1, 0), (5, :send, 1, 1)], [(5, :receive, 0, 0), (9, :receive, 0, 1)]])
    == [(4, 0, 0), (5, 0, 1), (5, 1, 0), (9, 1, 1)]
}

test "agrees with working out the times in their true order" (
  actions: List<Action>,
  seed: u64,
  late: Who,
  early: Who,
) {
  history = act_out(busy_actions(actions, seed), late, early)
  rows = rows_by_core(history)
  var expected = List<(Int, Int, Int)>(), shifts = [0; 3], recorded = [0; 3], counts = [0; 3]
  for at, (core, (time, kind, peer, number)) in history {
    var shift = max(shifts[core] - (time / 128 - recorded[core] / 128), 0)
    is_matched = kind is :receive and samples.has_send(rows, peer, core, number)
    for earlier, (sender, (_, other_kind, to, sent)) in history[..at] {
      if is_matched and other_kind is :send and sender == peer and to == core and sent <= number {
        shift = max(shift, expected[earlier].0 + 1 - time)
      }
    }

    expected.push((time + shift, core, counts[core]))
    shifts[core] = shift
    recorded[core] = time
    counts[core] += 1
  }

  timeline = merged(rows)
  expect timeline.map(entry => entry.0).is_sorted()
  expect timeline.sorted() == expected.sorted()
}
