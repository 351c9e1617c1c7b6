// Why putting events on steps keeps the rules of order.
part of stepper

spec fn Stepper.is_sound(self) -> Bool {
  all = @output + @held
  order.is_in_order(@output)
    and is_stepped(all, @added)
    and (every placed in @output { time_of(placed) <= @floor })
    and (every placed in @held { @floor <= time_of(placed) })
    and (every placed in all {
      Int.min_value() <= time_of(placed) <= @latest_on_core[placed.core]
    })
    and (@floor == Int.min_value() or any placed in @output { time_of(placed) == @floor })
    and (every core: u8 { is_time_on(core, all, @latest_on_core[core]) })
    and are_sends(@departures, all)
    and covers_sends(@departures, all, @floor - @step)
}

spec fn is_time_on(core: u8, all: [Placed], time: Int) -> Bool {
  time == Int.min_value() or any placed in all { placed.core == core and time_of(placed) == time }
}

spec fn are_moved_from(all: [Placed], added: [Placed]) -> Bool {
  (every core: u8 { count_on(core, all) == count_on(core, added) }) and every placed in all {
    any original in added { is_moved_from(placed, original) }
  }
}

// Whether these are the events that were added, and keep the rules of order but may need sorting.
spec fn is_stepped(all: [Placed], added: [Placed]) -> Bool {
  is_causal(all) and is_numbered(all) and are_moved_from(all, added)
}

spec fn is_late_enough(time: Int, next: Placed, all: [Placed]) -> Bool {
  every earlier in all {
    (if earlier.core == next.core { time_of(earlier) <= time })
      and (if has_to_follow(next, earlier) { time_of(earlier) < time })
  }
}

proof fn adding_keeps_the_rules(all: [Placed], added: [Placed], moved: Placed, next: Placed) {
  require is_timeline(added + [next]), is_stepped(all, added)
  require is_moved_from(moved, next), is_late_enough(time_of(moved), next, all)
  claim is_stepped(all + [moved], added + [next])
}

spec fn is_earliest_first(departures: [Departure]) -> Bool {
  every j, later in departures {
    every i in 0..j {
      departures[i].number <= later.number and departures[i].time <= later.time
    }
  }
}

// Whether each departure is that of one of these sends.
spec fn are_sends(departures: [List<Departure>], all: [Placed]) -> Bool {
  every link, own in departures {
    is_earliest_first(own) and every departure in own {
      any send in all {
        is_on_link(send, :send, link)
          and send.event.value == departure.number
          and time_of(send) == departure.time
      }
    }
  }
}

// Whether the departures give the time of each send from `start` on.
spec fn covers_sends(departures: [List<Departure>], all: [Placed], start: Int) -> Bool {
  every send in all {
    if send.event.kind is :send and time_of(send) >= start and send.link is some(link) {
      link < departures.size and any departure in departures[link] {
        departure.number <= send.event.value and departure.time == time_of(send)
      }
    }
  }
}

spec fn is_sorted_end(output: [Placed], held: [Placed]) -> Bool {
  order.is_in_order(held) and is_causal(output + held) and is_numbered(output + held)
}

// Sorting the events that are still held keeps the rules for all of them.
proof fn sorting_the_end(output: [Placed], unsorted: [Placed], sorted: [Placed]) {
  require is_permutation(sorted, unsorted)
  require every j, later in sorted {
    every i in 0..j {
      time_of(sorted[i]) < time_of(later)
        or (time_of(sorted[i]) == time_of(later) and appears_before(unsorted, sorted[i], later))
    }
  }

  spec before = output + unsorted
  spec after = output + sorted

  require is_causal(before), is_numbered(before)

  claim is_sorted_end(output, sorted)

  prove is_causal(after)
  prove every i, placed in before {
    placed.index == count_below(placed.core, placed.index, before)
  } by {
    order.positions_follow_indexes(before, i)
  }

  prove every i, placed in after { placed.index == count_on(placed.core, after[..i]) }
}

spec fn may_hold_until(earlier: Placed, next: Placed, time: Int) -> Bool {
  (earlier.core == next.core and time == time_of(earlier))
    or (has_to_follow(next, earlier) and time == time_of(earlier) + 1)
}

// Without a clash, nothing holds an event back past its own step.
proof fn only_clashes_put_off(stepping: Stepper, next: Placed, earliest: Int, time: Int) {
  spec all = stepping.output + stepping.held
  spec step = stepping.step
  spec own = rounded(time_of(next), step)

  require step > 1,
    is_timeline(stepping.added),
    is_timeline(stepping.added + [next]),
    has_no_clash(stepping.added + [next], step)
  require earliest == time_of(next)
    or any earlier in all { may_hold_until(earlier, next, earliest) }
  require is_on_step(time, step), time_of(next) <= earliest <= time < earliest + step

  claim has_no_clash(stepping.added, step) and time == own
}

proof fn adding_moves_as_needed(
  all: [Placed],
  added: [Placed],
  moved: Placed,
  next: Placed,
  earliest: Int,
  step: Step,
) {
  require are_moves_needed(all, added, step), is_causal(all + [moved]), is_moved_from(moved, next)
  require every placed in all { is_on_step(time_of(placed), step) }
  require earliest == time_of(next)
    or any earlier in all { may_hold_until(earlier, next, earliest) }
  require is_on_step(time_of(moved), step), earliest <= time_of(moved) < earliest + step
  claim are_moves_needed(all + [moved], added + [next], step)
}

proof fn sorting_keeps_moves_needed(
  before: [Placed],
  after: [Placed],
  added: [Placed],
  step: Step,
) {
  require are_moves_needed(before, added, step), is_permutation(after, before)
  claim are_moves_needed(after, added, step)
}
