// Holds the latest events of the merge, to spread each jump over the events that lead up to it.
//
// The merge can only move a receive and what follows it, which leaves a false gap just before. Here
// the earlier events move too, on the same gentle slope. But a send never catches up with its
// receive.
part proofs/window

import ./events { Value }
import ./merge { Placed, fade }
import ./order {
  count_below, count_on, has_same_indexes, has_to_follow, is_causal, is_in_order, is_moved_from,
  is_on_link, is_timeline, positions_follow_indexes, sorting_keeps_the_rules, time_of,
}

pub type Capacity = Int where it >= 2

data Arrival { number: Value, time: Int }

pub type Window {
  capacity: Capacity,
  held: List<Placed> = [],         // in order of time
  released_count: Size = 0,        // how many of the first have been released
  arrivals: List<Deque<Arrival>>,  // scratch space for each link
  pub readonly added: ProofOnly<List<Placed>> = proof_only([]),
  forgotten: ProofOnly<List<Placed>> = proof_only([]),
  pub readonly is_finished: ProofOnly<Bool> = proof_only(false),
}
  // However many events pass through, it holds no more than its capacity.
  claim @released_count <= @held.size <= @capacity and @held.size - @released_count < @capacity
  claim are_empty(@arrivals) and (not @is_finished or @released_count == @held.size)
  claim if is_timeline(@added) { is_smoothed(@forgotten + @held, @added, @horizon()) }

// Every event that has been released, in order.
pub spec fn Window.output(self) -> [Placed] { @forgotten + @held[..@released_count] }

// Smoothing keeps the rules of order, only moves events later, and in the end releases them all.
pub proof fn smoothing_keeps_the_rules(window: Window) {
  require is_timeline(window.added)
  claim is_timeline(window.output())
  claim every placed in window.output() {
    any original in window.added { is_moved_from(placed, original) }
  }

  claim if window.is_finished {
    every core: u8 {
      count_on(core, window.output()) == count_on(core, window.added)
    }
  }
}

pub fn Window.new(capacity: Capacity, link_count: Size) -> Window {
  claim result.added.size == 0 and result.output().size == 0 and not result.is_finished

  Window { capacity, arrivals: List.filled(link_count, Deque<Arrival>()) }
}

// Events only ever move later, so once the window is full, its older half can be released.
pub inline fn Window.add(edit self, placed: Placed) {
  proved require not @is_finished
  claim @added == old @added + [placed] and not @is_finished
  claim @output() == (old self).output() + @released()

  spec earlier = @forgotten + @held
  prove if is_timeline(@added + [placed]) {
    is_smoothed(earlier + [placed], @added + [placed], time_of(placed))
  } by {
    // The new event is no earlier than the horizon that smoothing has kept to.
    adding_keeps_the_rules(earlier, @added, @horizon(), placed)
  }

  @added = proof_only(@added + [placed])
  @forgotten = proof_only(@forgotten + @held[..@released_count])
  @held.remove_range(0, @released_count)
  @held.push(placed)
  @released_count = 0
  if @held.size == @capacity {
    spec rough = @held
    smooth(edit @held, edit @arrivals, placed.time())
    proof smoothing_the_end(@forgotten, rough, @held, @added, time_of(placed))
    @released_count = @capacity / 2
  }
}

// Releases the rest of the events.
pub fn Window.finish(edit self) {
  claim @added == old @added and @is_finished
  claim @output() == (old self).output() + @released()

  @forgotten = proof_only(@forgotten + @held[..@released_count])
  @held.remove_range(0, @released_count)
  spec rough = @held
  smooth(edit @held, edit @arrivals, Int.max_value())
  proof smoothing_the_end(@forgotten, rough, @held, @added, Int.max_value())
  @released_count = @held.size
  @is_finished = proof_only(true)
}

// The events that the last call released, which the next one forgets.
pub inline fn Window.released(self) -> [Placed] { @held[..@released_count] }

// No event that's still to come is earlier than `horizon`.
fn smooth(edit held: [Placed], edit arrivals: [Deque<Arrival>], horizon: Int) {
  proved require are_empty(arrivals)
  claim are_empty(arrivals)
  claim if can_smooth(old held, horizon) { is_smoothed_once(held, old held, horizon) }

  if held.all(placed => placed.shift == 0) { return }

  has_moved = spread_shifts(edit held, edit arrivals, horizon)
  for done, placed in held {
    invariant every link, own in arrivals {
      own.items().size == 0
        or any j in done..held.size { held[j].link is some(each) and each == link }
    }

    if placed.link is some(link) and not arrivals[link].is_empty() { arrivals[link] = Deque() }
  }

  spec unsorted = held
  prove if can_smooth(old held, horizon) { has_same_indexes(unsorted, old held) }

  // The sort is stable, so a core's events keep their order when they share a time.
  if has_moved { held.sort_by_int(placed => placed.time()) }
  prove if can_smooth(old held, horizon) { is_in_order(held) } by {
    // If nothing has moved, they're still in the order that they came in.
    if has_moved { sorting_keeps_the_rules(held, unsorted) }
  }
}

// Works backward, so that whatever limits an event has been settled already. Returns true if any
// event moved.
fn spread_shifts(edit held: [Placed], edit arrivals: [Deque<Arrival>], horizon: Int) -> Bool {
  proved require are_empty(arrivals)
  claim are_receives(arrivals, held, 0) and (result or held == old held)
  claim if can_smooth(old held, horizon) {
    is_causal(held) and are_moved_in_place(held, old held, horizon)
  }

  var next_on_core: [(Int, Int)?; 256] = [none; 256], has_moved = false
  for at in reverse 0..held.size {
    invariant held[..at] == (old held)[..at] and (has_moved or held == old held)
    invariant are_receives(arrivals, held, at)
    invariant if can_smooth(old held, horizon) { are_moved_in_place(held, old held, horizon) }
    invariant if can_smooth(old held, horizon) { is_causal(held) }
    invariant if can_smooth(old held, horizon) { has_firsts(next_on_core, held, at) }
    invariant if can_smooth(old held, horizon) { has_deadlines(arrivals, held, at) }

    edit placed = held[at]
    if next_on_core[placed.core] is some((next_fitted, next_shift)) {
      var shift = next_shift - fade(placed.fitted, next_fitted)
      if shift > placed.shift and placed.event.kind is :send and placed.link is some(link) {
        deadline = arrival_time(edit arrivals[link], placed.event.value) else horizon
        shift = min(placed.fitted + shift, deadline - 1) - placed.fitted
      }

      if shift > placed.shift {
        placed.shift = shift
        has_moved = true
      }
    }

    next_on_core[placed.core] = (placed.fitted, placed.shift)
    if placed.event.kind is :receive and placed.link is some(link) {
      arrivals[link].push_back(Arrival { number: placed.event.value, time: placed.time() })
    }
  }

  has_moved
}

// When this message was received, or if it was lost, the next one that wasn't. The arrivals are
// latest first, and each call has to ask for a lower number than the last.
fn arrival_time(edit arrivals: Deque<Arrival>, number: Value) -> Int? {
  claim is_trimmed(arrivals.items(), old arrivals.items(), number)
  claim if result is some(time) {
    any arrival in arrivals.items() { arrival.time == time }
  }

  claim if is_latest_first(old arrivals.items()) {
    every arrival in old arrivals.items() {
      arrival.number < number or (result is some(time) and time <= arrival.time)
    }
  }

  while arrivals.get(1) is some(earlier) and earlier.number >= number { arrivals.pop_front() }
  arrival = try arrivals.first()
  if arrival.number >= number { arrival.time } else { none }
}
