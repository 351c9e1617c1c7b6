// Puts the smoothed events on whole steps, by rounding their times up.
//
// That alone could give a receive the same time as its send. Such a receive is put off to the next
// step, and so is whatever has to follow it. Other cores' events may then come before those, so
// events are held here and sorted again. If too many have to be held, the run stops.
part proofs/stepper

import ./events { Value }
import ./merge { Placed }
import ./order {
  count_below, count_on, has_to_follow, is_causal, is_moved_from, is_numbered, is_on_link,
  is_timeline, may_precede, time_of,
}
import ./window { Capacity }

pub type Step = Int where 1 <= it <= 1_000_000_000

// An event belongs before one that there was no room to hold any longer.
pub data TooManyWaiting {}

// The first message that a link sent at this time.
data Departure { number: Value, time: Int }

pub type Stepper {
  pub readonly step: Step,
  reserve: Capacity,  // how many of the latest events are kept back, for others to pass
  held: List<Placed> = [],
  released: List<Placed> = [],          // by the last call
  floor: Int = Int.min_value(),         // the latest time that has been released
  pub readonly longest_delay: Int = 0,  // the most that an event has been put off, beyond rounding
  latest_on_core: [Int; 256] = [Int.min_value(); 256],
  departures: List<List<Departure>>,  // each link's, from the step before the floor on
  pub readonly added: ProofOnly<List<Placed>> = proof_only([]),
  pub readonly output: ProofOnly<List<Placed>> = proof_only([]),  // all that has been released
}
  claim every placed in @output + @held { is_on_step(time_of(placed), @step) }
  claim if @step == 1 { @output == @added and @held.size == 0 }
  claim if @step > 1 and is_timeline(@added) { @is_sound() }

  // No event moves further than rounding, its core's order and its messages need.
  claim if is_timeline(@added) { are_moves_needed(@output + @held, @added, @step) }

  // Unless some message's ends round to the same step, each time is just rounded up.
  claim if is_timeline(@added) and has_no_clash(@added, @step) {
    every placed in @output + @held {
      any original in @added { is_rounded_from(placed, original, @step) }
    }
  }

pub spec fn is_on_step(time: Int, step: Step) -> Bool { time % step == 0 }

spec fn rounded(time: Int, step: Step) -> Int {
  claim is_on_step(result, step) and time <= result < time + step

  time.ceil_div(step) * step
}

spec fn is_rounded_from(placed: Placed, original: Placed, step: Step) -> Bool {
  is_moved_from(placed, original) and time_of(placed) == rounded(time_of(original), step)
}

spec fn are_moves_needed(all: [Placed], added: [Placed], step: Step) -> Bool {
  every placed in all {
    (any original in added { is_rounded_from(placed, original, step) })
      or any earlier in all { holds_back(earlier, placed, step) }
  }
}

// Whether moving `placed` a step earlier would put it before `earlier` on their core, or make it
// arrive as `earlier` is sent.
spec fn holds_back(earlier: Placed, placed: Placed, step: Step) -> Bool {
  gap = time_of(placed) - time_of(earlier)
  (earlier.core == placed.core and earlier.index < placed.index and gap == 0)
    or (has_to_follow(placed, earlier) and gap == step)
}

spec fn has_no_clash(timeline: [Placed], step: Step) -> Bool {
  every send in timeline {
    every receive in timeline {
      if has_to_follow(receive, send) {
        rounded(time_of(send), step) < rounded(time_of(receive), step)
      }
    }
  }
}

// The rules of order still hold, and events only move later.
pub proof fn stepping_keeps_the_rules(stepping: Stepper) {
  require is_timeline(stepping.added)
  claim is_timeline(stepping.output)
  claim every placed in stepping.output {
    is_on_step(time_of(placed), stepping.step)
      and any original in stepping.added { is_moved_from(placed, original) }
  }
}

pub fn Stepper.new(step: Step, reserve: Capacity, link_count: Size) -> Stepper {
  claim result.step == step and result.added.size == 0 and result.output.size == 0

  Stepper { step, reserve, departures: List.filled(link_count, List<Departure>()) }
}

// Takes the next events in order of time, and releases those that can't be held any longer.
pub inline fn Stepper.pass(edit self, smoothed: [Placed], are_last: Bool) {
  claim @step == old @step
  claim if succeeds {
    @added == old @added + smoothed and @output == old @output + @ready(smoothed)
  }

  claim if succeeds { @held.size < 2 * @reserve }
  claim if succeeds and are_last and is_timeline(@added) {
    every core: u8 { count_on(core, @output) == count_on(core, @added) }
  }

  // Every time is on a step of 1 already, so no event has to be held, or even copied.
  if @step == 1 {
    @added = proof_only(@added + smoothed)
    @output = proof_only(@output + smoothed)
    return
  }

  for placed in smoothed { @add(placed) }

  @released.clear()
  if are_last {
    @release(@held.size)
  } else if @held.size / 2 >= @reserve {
    @release(@held.size - @reserve)
  }
}

// The events that the last call of `pass` released, given those that it took.
pub inline fn Stepper.ready(self, smoothed: [Placed]) -> [Placed] {
  if @step == 1 { smoothed } else { @released[..] }
}

fn Stepper.add(edit self, placed: Placed) {
  proved require @step > 1
  claim @step == old @step and @output == old @output
  claim if succeeds { @added == old @added + [placed] }

  // It only fails if nothing keeps the event from the step before one that has been released.
  claim if fails and is_timeline(@added + [placed]) {
    any gone in @output {
      time_of(placed) <= time_of(gone) - @step
        and is_late_enough(time_of(gone) - @step, placed, @output + @held)
    }
  }

  proof order.beginnings_are_timelines(@added, [placed])
  earliest = @earliest_time(placed)
  time = earliest.round_up(@step)
  if time < @floor { fail TooManyWaiting {} }

  moved = Placed { ..placed, shift: time - placed.fitted }
  spec all = @output + @held
  prove if is_timeline(@added + [placed]) { is_stepped(all + [moved], @added + [placed]) } by {
    adding_keeps_the_rules(all, @added, moved, placed)
  }

  prove if is_timeline(@added + [placed]) and has_no_clash(@added + [placed], @step) {
    has_no_clash(@added, @step) and is_rounded_from(moved, placed, @step)
  } by {
    only_clashes_put_off(self, placed, earliest, time)
  }

  prove if is_timeline(@added + [placed]) {
    are_moves_needed(all + [moved], @added + [placed], @step)
  } by {
    adding_moves_as_needed(all, @added, moved, placed, earliest, @step)
  }

  @added = proof_only(@added + [placed])
  @held.push(moved)
  prove @output + @held == all + [moved]
  if earliest > placed.time() {
    @longest_delay = max(@longest_delay, time - placed.time().round_up(@step))
  }

  @latest_on_core[placed.core] = time
  if placed.event.kind is :send and placed.link is some(link) {
    edit own = @departures[link]
    if own.last()?.time != time { own.push(Departure { number: placed.event.value, time }) }
  }

  prove if is_timeline(@added) { are_sends(@departures, all + [moved]) }
  prove if is_timeline(@added) { covers_sends(@departures, all + [moved], @floor - @step) }
}

fn Stepper.earliest_time(self, placed: Placed) -> Int {
  claim result >= time_of(placed)
  claim if @is_sound() {
    result == time_of(placed)
      or any earlier in @output + @held { may_hold_until(earlier, placed, result) }
  }

  // The sends that have been forgotten are more than a step before the floor.
  claim if @is_sound() {
    is_late_enough(max(result, @floor - @step), placed, @output + @held)
  }

  time = max(placed.time(), @latest_on_core[placed.core])
  (:receive, some(link)) = (placed.event.kind, placed.link) else return time
  sent = departure_time(@departures[link], placed.event.value) else return time
  max(time, sent + 1)
}

// It's none if the message was sent before any of these.
fn departure_time(departures: [Departure], number: Value) -> Int? {
  claim if result is some(time) {
    any departure in departures { departure.number <= number and departure.time == time }
  }

  claim if is_earliest_first(departures) {
    every departure in departures {
      departure.number > number or (result is some(time) and departure.time <= time)
    }
  }

  count = departures.partition_point(departure => departure.number <= number)
  departures[..count].last()?.time
}

// Releases this many of the earliest events.
fn Stepper.release(edit self, count: Size) {
  proved require @step > 1, @released.size == 0
  claim @step == old @step and @added == old @added and @output == old @output + @released
  claim @held.size == old @held.size - count

  // The sort is stable, so a core's events keep their order when they share a step.
  @held.sort_by_int(placed => placed.time())
  prove if is_timeline(@added) { is_sorted_end(@output, @held) } by {
    sorting_the_end(@output, old @held, @held)
  }

  spec all = @output + @held
  prove if is_timeline(@added) { are_moves_needed(all, @added, @step) } by {
    sorting_keeps_moves_needed(@output + old @held, all, @added, @step)
  }

  prove if is_timeline(@added) { are_moved_from(all, @added) }
  prove if is_timeline(@added) { are_sends(@departures, all) }
  prove if is_timeline(@added) { covers_sends(@departures, all, @floor - @step) }

  @released.extend(@held[..count])
  @output = proof_only(@output + @released)
  @held.remove_range(0, count)
  if @released.last() is some(last) { @floor = last.time() }
  prove @output + @held == all
  prove if is_timeline(@added) { order.is_in_order(@output) and @floor >= old @floor }

  // The lists are made anew, so that a link which was busy once doesn't keep its memory.
  (floor, step) = (@floor, @step)
  @departures = @departures.map(own => own.filter(departure => departure.time + step >= floor))
  prove if is_timeline(@added) { are_sends(@departures, all) }
  prove if is_timeline(@added) { covers_sends(@departures, all, floor - step) }
}
