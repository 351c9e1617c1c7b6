// Puts the smoothed events on whole steps, by rounding their times up.
//
// That alone could give a receive the same time as its send. Such a receive is put off to the next
// step, and so is whatever has to follow it. Other cores' events may then come before those, so
// events are held here and sorted again.
import ./events { Value }
import ./merge { Placed }
import ./window { Capacity }

pub type Step = Int where 1 <= it <= 1_000_000_000

// The first message that a link sent at this time.
data Departure { number: Value, time: Int }

pub type Grid {
  step: Step,
  reserve: Capacity,  // how many of the latest events are kept back, for others to pass
  held: List<Placed> = [],
  pub readonly released: List<Placed> = [],  // by the last call
  floor: Int = Int.min_value(),              // the latest time that has been released
  latest_on_core: [Int; 256] = [Int.min_value(); 256],
  departures: List<List<Departure>>,  // each link's, from the floor on
}

pub fn Grid.new(step: Step, reserve: Capacity, link_count: Size) -> Grid {
  Grid { step, reserve, departures: List.filled(link_count, List<Departure>()) }
}

// Takes the next events in order of time, and releases those that can't be held any longer.
pub fn Grid.pass(edit self, smoothed: [Placed], are_last: Bool) {
  for placed in smoothed { @add(placed) }

  @released.clear()
  if are_last {
    @release(@held.size)
  } else if @held.size / 2 >= @reserve {
    @release(@held.size - @reserve)
  }
}

fn Grid.add(edit self, placed: Placed) {
  time = @earliest_time(placed).round_up(@step)
  @held.push(Placed { ..placed, shift: time - placed.fitted })
  @latest_on_core[placed.core] = time
  if placed.event.kind is :send and placed.link is some(link) {
    edit own = @departures[link]
    if own.last()?.time != time { own.push(Departure { number: placed.event.value, time }) }
  }
}

fn Grid.earliest_time(self, placed: Placed) -> Int {
  time = max(placed.time(), max(@floor, @latest_on_core[placed.core]))
  (:receive, some(link)) = (placed.event.kind, placed.link) else return time
  sent = departure_time(@departures[link], placed.event.value) else return time
  max(time, sent + 1)
}

// It's none if the message was sent before any of these.
fn departure_time(departures: [Departure], number: Value) -> Int? {
  count = departures.partition_point(departure => departure.number <= number)
  departures[..count].last()?.time
}

// Releases this many of the earliest events.
fn Grid.release(edit self, count: Size) {
  // The sort is stable, so a core's events keep their order when they share a step.
  @held.sort_by_int(placed => placed.time())
  @released.extend(@held[..count])
  @held.remove_range(0, count)
  if @released.last() is some(last) { @floor = last.time() }

  // The lists are made anew, so that a link which was busy once doesn't keep its memory.
  floor = @floor
  @departures = @departures.map(own => own.filter(departure => departure.time >= floor))
}
