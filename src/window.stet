// Holds the latest events of the merge, to spread each jump over the events that lead up to it.
//
// The merge can only move a receive and what follows it, which leaves a false gap just before. Here
// the earlier events move too, on the same gentle slope. But a send never catches up with its
// receive.
import ./events { Value }
import ./merge { Placed, fade }

pub type Capacity = Int where it >= 2

data Arrival { number: Value, time: Int }

pub type Window {
  capacity: Capacity,
  held: List<Placed> = [],         // in order of time
  released_count: Size = 0,        // the first few of those
  arrivals: List<Deque<Arrival>>,  // scratch space for each link
}
  // However many events pass through, it holds no more than its capacity.
  claim @released_count <= @held.size <= @capacity and @held.size - @released_count < @capacity

pub fn Window.new(capacity: Capacity, link_count: Size) -> Window {
  Window { capacity, arrivals: List.filled(link_count, Deque<Arrival>()) }
}

// Events only ever move later, so once the window is full, its older half can be released.
pub inline fn Window.add(edit self, placed: Placed) {
  @held.remove_range(0, @released_count)
  @held.push(placed)
  @released_count = 0
  if @held.size == @capacity {
    smooth(edit @held, edit @arrivals, placed.time())
    @released_count = @capacity / 2
  }
}

// Releases the rest of the events.
pub fn Window.finish(edit self) {
  @held.remove_range(0, @released_count)
  smooth(edit @held, edit @arrivals, Int.max_value())
  @released_count = @held.size
}

// The events that the last call released, which the next one forgets.
pub inline fn Window.released(self) -> [Placed] { @held[..@released_count] }

// No event that's still to come is earlier than `horizon`.
fn smooth(edit held: [Placed], edit arrivals: [Deque<Arrival>], horizon: Int) {
  if held.all(placed => placed.shift == 0) { return }

  has_moved = spread_shifts(edit held, edit arrivals, horizon)
  for placed in held {
    if placed.link is some(link) and not arrivals[link].is_empty() { arrivals[link] = Deque() }
  }

  // The sort is stable, so a core's events keep their order when they share a time.
  if has_moved { held.sort_by_int(placed => placed.time()) }
}

// Works backward, so that whatever limits an event has been settled already. Returns true if any
// event moved.
fn spread_shifts(edit held: [Placed], edit arrivals: [Deque<Arrival>], horizon: Int) -> Bool {
  var next_on_core: [(Int, Int)?; 256] = [none; 256], has_moved = false
  for at in reverse 0..held.size {
    edit placed = held[at]
    if next_on_core[placed.core] is some((next_fitted, next_shift)) {
      var shift = next_shift - fade(placed.fitted, next_fitted)
      if shift > placed.shift and placed.event.kind is :send and placed.link is some(link) {
        deadline = arrival_time(edit arrivals[link], placed.event.value) else horizon
        shift = min(placed.fitted + shift, deadline - 1) - placed.fitted
      }

      if shift > placed.shift {
        placed.shift = shift
        has_moved = true
      }
    }

    next_on_core[placed.core] = (placed.fitted, placed.shift)
    if placed.event.kind is :receive and placed.link is some(link) {
      arrivals[link].push_back(Arrival { number: placed.event.value, time: placed.time() })
    }
  }

  has_moved
}

// When this message was received, or if it was lost, the next one that wasn't. The arrivals are
// latest first, and each call has to ask for a lower number than the last.
fn arrival_time(edit arrivals: Deque<Arrival>, number: Value) -> Int? {
  while arrivals.get(1) is some(earlier) and earlier.number >= number { arrivals.pop_front() }
  arrival = try arrivals.first()
  if arrival.number >= number { arrival.time } else { none }
}
