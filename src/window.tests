import system { FakeDisk }
import ./samples {
  Action, Row, Who, act_out, busy_actions, mark, open_rows, receive, rows_by_core, send,
}
import ./stages { Merged, merged }

with Fs, Disk, FileInfo, FileControl = FakeDisk.new()

// Returns the timeline before and after smoothing, with the clocks left as they are.
fn smoothed(cores: [List<Row>], capacity: Capacity) -> (List<Placed>, List<Placed>) {
  Merged { timeline: before, link_count } = merged(cores)
  var window = Window(capacity, link_count), after = List<Placed>()
  for at, placed in before {
    window.add(placed)
    after.extend(window.released())
    expect at + 1 - after.size < capacity and window.held.size <= capacity
  }

  window.finish()
  after.extend(window.released())
  (before, after)
}

fn shifts_on(core: Int, cores: [List<Row>], capacity: Capacity) -> List<Int> {
  (_, after) = smoothed(cores, capacity)
  after.filter(placed => placed.core == core).map(placed => placed.shift)
}

fn marks_at(times: [Int]) -> List<Row> { times.map(time => mark(time, 0)) }

test "a jump becomes a ramp, as far back as the window reaches" {
  sender: List<Row> = [send(5129, 1, 0)]
  receiver = marks_at([0, 3840, 4480, 4992]) + [receive(5120, 0, 0)]
  expect shifts_on(1, [sender, receiver], 100) == [0, 0, 5, 9, 10]
  expect shifts_on(1, [sender, receiver], 3) == [0, 0, 0, 9, 10]
}

test "a send stops short of its receive, and holds back what came before it" {
  other: List<Row> = [receive(1284, 1, 0), send(1400, 1, 0)]
  jumper = marks_at([1024]) + [send(1280, 0, 0), receive(1300, 0, 0)]
  expect shifts_on(1, [other, jumper], 100) == [1, 3, 101]
}

// Whether `later` has to come after `send`.
fn follows(later: Placed, send: Placed, rows: [List<Row>]) -> Bool {
  send.event.kind is :send
    and later.event.kind is :receive
    and later.core == send.event.peer
    and later.event.peer == send.core
    and later.event.value >= send.event.value
    and samples.has_send(rows, send.core, later.core, later.event.value)
}

test "a large window agrees with nudging events until none can move" (
  actions: List<Action>,
  seed: u64,
  late: Who,
  early: Who,
) {
  rows = rows_by_core(act_out(busy_actions(actions, seed), late, early))
  (before, after) = smoothed(rows, 1 << 20)
  var model = copy before, has_moved = true
  while has_moved {
    has_moved = false
    for at in 0..model.size {
      placed = model[at]
      next = model[at + 1..].first_where(other => other.core == placed.core) else continue
      var shift = next.shift - (next.fitted / 128 - placed.fitted / 128)
      for other in model {
        if follows(other, placed, rows) { shift = min(shift, other.time() - 1 - placed.fitted) }
      }

      if shift > placed.shift {
        model[at].shift = shift
        has_moved = true
      }
    }
  }

  expect after == model.sorted_by(placed => placed.time())
}

test "any window keeps every event, in an order that could have happened" (
  actions: List<Action>,
  seed: u64,
  spare: u8,
) {
  rows = rows_by_core(act_out(busy_actions(actions, seed)))
  (before, after) = smoothed(rows, 2 + spare % 32)
  expect after.map(placed => placed.time()).is_sorted()
  for core in 0..3 {
    expect after.filter(placed => placed.core == core).map(placed => placed.event)
      == before.filter(placed => placed.core == core).map(placed => placed.event)
  }

  for send in after {
    expect after.all(later => not follows(later, send, rows) or later.time() > send.time())
  }
}
