// Why smoothing keeps the rules of order.
part of window

// Whether this is the same event, moved no further than the events that are still to come allow.
spec fn is_moved_within(moved: Placed, original: Placed, horizon: Int) -> Bool {
  is_moved_from(moved, original)
    and time_of(moved) <= horizon
    and (moved.shift == original.shift
      or moved.event.kind is not :send
      or moved.link is none
      or time_of(moved) < horizon)
}

spec fn are_moved_within(moved: [Placed], originals: [Placed], horizon: Int) -> Bool {
  every placed in moved {
    any original in originals { is_moved_within(placed, original, horizon) }
  }
}

spec fn are_moved_in_place(moved: [Placed], originals: [Placed], horizon: Int) -> Bool {
  moved.size == originals.size
    and every i, placed in moved { is_moved_within(placed, originals[i], horizon) }
}

spec fn can_smooth(held: [Placed], horizon: Int) -> Bool {
  is_in_order(held) and every placed in held { Int.min_value() <= time_of(placed) <= horizon }
}

spec fn are_empty(arrivals: [Deque<Arrival>]) -> Bool {
  every own in arrivals { own.items().size == 0 }
}

// Whether `firsts` has the fitted time and the shift of each core's first event from `at` on.
spec fn has_firsts(firsts: [(Int, Int)?], held: [Placed], at: Int) -> Bool {
  firsts.size == 256
    and 0 <= at
    and (every j in at..held.size {
      firsts[held[j].core] is some((fitted, shift)) and fitted + shift <= time_of(held[j])
    })
    and every core, first in firsts {
      if first is some((fitted, shift)) {
        any j in at..held.size {
          held[j].core == core and held[j].fitted == fitted and held[j].shift == shift
        }
      }
    }
}

spec fn is_latest_first(arrivals: [Arrival]) -> Bool {
  every j, earlier in arrivals {
    every i in 0..j {
      earlier.number <= arrivals[i].number and earlier.time <= arrivals[i].time
    }
  }
}

// Whether the message with this number, or one after it, had arrived by this time.
spec fn has_arrived(arrivals: [Arrival], number: Int, time: Int) -> Bool {
  any arrival in arrivals { arrival.number >= number and arrival.time <= time }
}

// Whether some of the latest arrivals have been dropped, leaving one of this number or more.
spec fn is_trimmed(rest: [Arrival], all: [Arrival], number: Int) -> Bool {
  rest.size <= all.size
    and rest == all[all.size - rest.size..]
    and (rest.size == all.size or (rest.size > 0 and rest[0].number >= number))
}

// Whether each arrival is that of a receive from `at` on.
spec fn are_receives(arrivals: [Deque<Arrival>], held: [Placed], at: Int) -> Bool {
  0 <= at and every link, own in arrivals {
    every arrival in own.items() {
      any j in at..held.size {
        is_on_link(held[j], :receive, link)
          and held[j].event.value == arrival.number
          and time_of(held[j]) == arrival.time
      }
    }
  }
}

// Whether the arrivals hold back each send before `at` as much as the receives from there on do.
spec fn has_deadlines(arrivals: [Deque<Arrival>], held: [Placed], at: Int) -> Bool {
  0 <= at <= held.size
    and (every own in arrivals { is_latest_first(own.items()) })
    and every i in 0..at {
      every j in at..held.size {
        if has_to_follow(held[j], held[i]) and held[i].link is some(link) {
          link < arrivals.size
            and has_arrived(arrivals[link].items(), held[i].event.value, time_of(held[j]))
        }
      }
    }
}

// No event that's still to come is earlier than this.
spec fn Window.horizon(self) -> Int {
  if @is_finished {
    Int.max_value()
  } else if @added.last() is some(last) {
    time_of(last)
  } else {
    Int.min_value()
  }
}

spec fn is_smoothed_once(smoothed: [Placed], rough: [Placed], horizon: Int) -> Bool {
  is_in_order(smoothed)
    and are_moved_within(smoothed, rough, horizon)
    and has_same_indexes(smoothed, rough)
}

spec fn is_smoothed(all: [Placed], added: [Placed], horizon: Int) -> Bool {
  is_timeline(all)
    and are_moved_within(all, added, horizon)
    and every core: u8 { count_on(core, all) == count_on(core, added) }
}

proof fn adding_keeps_the_rules(all: [Placed], added: [Placed], horizon: Int, next: Placed) {
  require is_timeline(added + [next]), is_smoothed(all, added, horizon), horizon <= time_of(next)
  claim is_smoothed(all + [next], added + [next], time_of(next))
}

// Smoothing the events that are still held keeps the rules for all of them.
proof fn smoothing_the_end(
  forgotten: [Placed],
  rough: [Placed],
  smoothed: [Placed],
  added: [Placed],
  horizon: Int,
) {
  require horizon <= Int.max_value()
  require if can_smooth(rough, horizon) { is_smoothed_once(smoothed, rough, horizon) }
  claim if is_smoothed(forgotten + rough, added, horizon) {
    is_smoothed(forgotten + smoothed, added, horizon)
  }

  spec before = forgotten + rough
  spec after = forgotten + smoothed
  if is_smoothed(before, added, horizon) {
    prove has_same_indexes(after, before)
    prove every i, placed in before {
      placed.index == count_below(placed.core, placed.index, before)
    } by {
      positions_follow_indexes(before, i)
    }
  }
}
