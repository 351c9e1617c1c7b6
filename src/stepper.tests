import system { FakeDisk }
import ./events { Kind }
import ./samples { Row, Who, act_out, busy_actions, mark, open_rows, receive, rows_by_core, send }
import ./stages { Merged, merged }

with Fs, Disk, FileInfo, FileControl = FakeDisk.new()

// Returns the timeline before and after it's put on steps, with the clocks left as they are.
fn stepped(cores: [List<Row>], step: Step, reserve: Capacity) -> (List<Placed>, List<Placed>) {
  Merged { timeline: before, link_count } = merged(cores)
  var stepping = Stepper(step, reserve, link_count), after = List<Placed>()
  for at, placed in before {
    stepping.pass([placed], are_last: false) catch e {
      // It may only stop once it's too late to give this event its right time.
      expect nudged(before[..at + 1], step)[at].time() < after[after.size - 1].time()
      fail e
    }

    after.extend(stepping.ready([placed]))
    expect at + 1 - after.size < 2 * reserve

    // Besides its held sends, a link keeps one for the latest released step and the step before.
    expect stepping.departures.sum(own => own.size) <= stepping.held.size + 2 * link_count
  }

  stepping.pass([], are_last: true)
  after.extend(stepping.ready([]))
  (before, after)
}

fn times_by_core(cores: [List<Row>], step: Step, reserve: Capacity = 100) -> List<List<Int>> {
  (_, after) = stepped(cores, step, reserve)
  List.filled_by(cores.size, core => {
    after.filter(placed => placed.core == core).map(placed => placed.time())
  })
}

test "a time is rounded up, even if it's negative, and the move adds to its shift" {
  (time, expected) = each((2001, 3000), (2000, 2000), (-2500, -2000), (-2000, -2000), (-1, 0))
  event = events.Event { time: 0, value: 0, kind: :mark }
  mark = Placed { fitted: time - 7, shift: 7, core: 0, link: none, index: 0, event }
  var stepping = Stepper(1000, 2, 0)
  stepping.pass([mark], are_last: true)
  expect stepping.ready([mark]) == [Placed { ..mark, shift: 7 + expected - time }]
}

test "a receive is put off past its send, with only what has to follow it" {
  asker: List<Row> = [send(1, 1, 0), receive(4, 1, 0), mark(15, 0), mark(31, 0)]
  replier: List<Row> = [receive(2, 0, 0), send(3, 0, 0)]
  bystander: List<Row> = [mark(5, 0), receive(16, 0, 9)]
  expect times_by_core([asker, replier, bystander], 10) == [[10, 30, 30, 40], [20, 20], [10, 20]]
}

test "a receive may share a step with a later send on its link" {
  sender: List<Row> = [send(10, 1, 0), send(11, 1, 1)]
  receiver: List<Row> = [receive(12, 0, 0), receive(13, 0, 1)]
  expect times_by_core([sender, receiver], 10) == [[10, 20], [20, 30]]
}

test "a send that has been released still holds back its receive" {
  sender = List.filled_by(9, i => send(1 + i, 1, i))
  expect times_by_core([sender, [receive(50, 0, 0)]], 100, reserve: 2)[1] == [200]
}

// A core that writes to itself four times within one step of 10.
fn talker() -> List<Row> {
  List.filled_by(8, i => if i % 2 == 0 { send(1 + i, 0, i / 2) } else { receive(1 + i, 0, i / 2) })
}

test "a bystander isn't put off, even when more events are waiting than the reserve holds" {
  cores = [talker(), [mark(9, 0)]]
  expect times_by_core(cores, 10, reserve: 7) == [[10, 20, 20, 30, 30, 40, 40, 50], [10]]
  expect times_by_core(cores, 10, reserve: 2) fails TooManyWaiting {}
}

test "any number of events may be put off, if no other has to pass them" {
  expect times_by_core([talker(), [mark(31, 0)]], 10, reserve: 2)
    == [[10, 20, 20, 30, 30, 40, 40, 50], [40]]
}

test "a receive may be put off to the step that's being released" {
  sender = List.filled_by(9, i => send(1 + i, 1, i))
  receiver = List.filled_by(9, i => receive(50 + i, 0, i))
  expect times_by_core([sender, receiver], 100, reserve: 2)[1] == List.filled(9, 200)
}

fn is_send_of(send: Placed, receive: Placed) -> Bool {
  send.event.kind is :send
    and receive.event.kind is :receive
    and (send.core, send.event.peer) == (receive.event.peer, receive.core)
    and send.event.value == receive.event.value
}

fn is_too_soon(placed: Placed, timeline: [Placed]) -> Bool {
  timeline.any(other => {
    (other.core == placed.core and other.index < placed.index and other.time() > placed.time())
      or (is_send_of(other, placed) and other.time() >= placed.time())
  })
}

// Rounds each time up, and then nudges whatever is too soon.
fn nudged(timeline: [Placed], step: Step) -> List<Placed> {
  var model = copy timeline
  for edit placed in model { placed.shift += (-placed.time()).floor_mod(step) }
  for at in 0..model.size {
    while is_too_soon(model[at], model) { model[at].shift += step }
  }

  model
}

test "a large reserve agrees with rounding, and then nudging whatever is too soon" (
  actions: List<samples.Action>,
  seed: u64,
  late: Who,
  early: Who,
) {
  step = each(1, 2, 7, 1000, 1_000_000_000)
  (before, after) =
    stepped(rows_by_core(act_out(busy_actions(actions, seed), late, early)), step, 1 << 20)
  expect after == nudged(before, step).sorted_by(placed => placed.time())
}

test "any reserve gives every event its right time, in order, unless it has to stop" (
  actions: List<samples.Action>,
  seed: u64,
  spare: u8,
) {
  step = each(2, 7, 1000, 1_000_000_000)
  (before, after) = stepped(
    rows_by_core(act_out(busy_actions(actions, seed))),
    step,
    2 + spare % 8,
  ) catch TooManyWaiting(_) {
    return
  }

  expect nudged(before, step).all(placed => after.has(placed))
  expect after.map(placed => placed.time()).is_sorted()
  expect after.all(placed => placed.time() % step == 0 and not is_too_soon(placed, after))
  for core in 0..3 {
    expect after.filter(placed => placed.core == core).map(placed => (placed.event, placed.fitted))
      == before.filter(placed => placed.core == core).map(placed => (placed.event, placed.fitted))
  }
}
