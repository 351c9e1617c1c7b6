// The rules of order, for the claims of the merge, the window and the stepper.
import ./census { Census }
import ./correction { Correction }
import ./events
import ./merge { Placed }

pub spec fn time_of(placed: Placed) -> Int { placed.fitted + placed.shift }

pub spec fn is_on_link(placed: Placed, kind: events.Kind, link: Int) -> Bool {
  placed.event.kind == kind and placed.link is some(own) and own == link
}

// A receive has to come after its own send, and after the earlier sends on its link.
pub spec fn has_to_follow(receive: Placed, send: Placed) -> Bool {
  send.event.kind is :send
    and receive.event.kind is :receive
    and send.link is not none
    and send.link == receive.link
    and send.event.value <= receive.event.value
}

// Whether the traces have these two this way round, or on different cores.
pub spec fn is_recorded_before(a: Placed, b: Placed) -> Bool {
  is_same_end = a.link is not none and a.link == b.link and a.event.kind == b.event.kind
  (if a.core == b.core { a.index < b.index and a.fitted <= b.fitted })
    and (if is_same_end { a.core == b.core and a.event.value < b.event.value })
}

// Whether `a` may be listed before `b`, leaving aside the times of events that aren't related.
pub spec fn may_precede(a: Placed, b: Placed) -> Bool {
  is_recorded_before(a, b)
    and (if a.core == b.core { time_of(a) <= time_of(b) })
    and (if has_to_follow(b, a) { time_of(a) < time_of(b) })
    and not has_to_follow(a, b)
}

// Whether this can be the next line of the timeline.
pub spec fn may_come_next(timeline: [Placed], next: Placed) -> Bool {
  every earlier in timeline {
    may_precede(earlier, next) and time_of(earlier) <= time_of(next)
  }
}

// Time never runs backward, each core keeps its order, and each receive is later than its send.
pub spec fn is_in_order(timeline: [Placed]) -> Bool {
  every j, later in timeline {
    every i in 0..j {
      may_precede(timeline[i], later) and time_of(timeline[i]) <= time_of(later)
    }
  }
}

pub spec fn count_on(core: Int, timeline: [Placed]) -> Int {
  timeline.count(placed => placed.core == core)
}

// Each core's indexes go 0, 1, 2 and so on.
pub spec fn is_numbered(timeline: [Placed]) -> Bool {
  every i, placed in timeline { placed.index == count_on(placed.core, timeline[..i]) }
}

// Whether this is the event that the census read at its index, on the link that it belongs to.
pub spec fn is_in_trace(placed: Placed, census: Census) -> Bool {
  own = census.recorded.get(placed.core) else return false
  own.get(placed.index) == placed.event
    and placed.link.map(link => Int(link)) == census.link_of(placed.core, placed.event)
}

// The same, and it's no earlier than its core's correction puts it.
pub spec fn is_recorded(placed: Placed, census: Census, corrections: [Correction]) -> Bool {
  clock = corrections.get(placed.core) else return false
  is_in_trace(placed, census)
    and placed.fitted == clock.converted(placed.event.time)
    and placed.shift >= 0
}

pub proof fn indexes_give_the_order(
  a: Placed,
  b: Placed,
  census: Census,
  corrections: [Correction],
) {
  require is_recorded(a, census, corrections), is_recorded(b, census, corrections)
  require a.core != b.core or a.index < b.index
  claim is_recorded_before(a, b)

  if a.core == b.core {
    correction.converting_keeps_order(corrections[a.core], a.event.time, b.event.time)
  }
}

// Whether these are the same event, at the same time or later.
pub spec fn is_moved_from(moved: Placed, original: Placed) -> Bool {
  moved.shift >= original.shift and moved == Placed { ..original, shift: moved.shift }
}

pub spec fn is_timeline(timeline: [Placed]) -> Bool {
  is_in_order(timeline)
    and is_numbered(timeline)
    and every placed in timeline { Int.min_value() <= time_of(placed) <= Int.max_value() }
}

pub proof fn indexes_are_all_there(timeline: [Placed], core: Int, index: Int) {
  require is_numbered(timeline), 0 <= index < count_on(core, timeline)
  claim any placed in timeline { placed.core == core and placed.index == index }

  spec rest = timeline[..timeline.size - 1]
  if index < count_on(core, rest) { indexes_are_all_there(rest, core, index) }
}

// Whether these keep the rules of order, but may need sorting.
pub spec fn is_causal(held: [Placed]) -> Bool {
  every j, later in held {
    every i in 0..j { may_precede(held[i], later) }
  }
}

// Whether `sorted` has the same events as `unsorted`, in an order that keeps every rule.
pub proof fn sorting_keeps_the_rules(sorted: [Placed], unsorted: [Placed]) {
  require is_causal(unsorted), is_permutation(sorted, unsorted)
  require every j, later in sorted {
    every i in 0..j {
      time_of(sorted[i]) < time_of(later)
        or (time_of(sorted[i]) == time_of(later) and appears_before(unsorted, sorted[i], later))
    }
  }

  claim is_in_order(sorted)
}

pub spec fn count_below(core: Int, index: Int, timeline: [Placed]) -> Int {
  timeline.count(placed => placed.core == core and placed.index < index)
}

pub spec fn has_same_indexes(a: [Placed], b: [Placed]) -> Bool {
  every core: u8 {
    count_on(core, a) == count_on(core, b)
      and every index: Int { count_below(core, index, a) == count_below(core, index, b) }
  }
}

// An event's position among those of its core depends only on their indexes.
pub proof fn positions_follow_indexes(timeline: [Placed], at: Int) {
  require is_causal(timeline), 0 <= at < timeline.size

  spec placed = timeline[at]
  claim count_on(placed.core, timeline[..at]) == count_below(placed.core, placed.index, timeline)
}

pub proof fn beginnings_are_timelines(beginning: [Placed], rest: [Placed]) {
  claim if is_timeline(beginning + rest) { is_timeline(beginning) }
}
