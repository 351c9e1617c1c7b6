// What the merge keeps true from one event to the next.
part of merge

spec fn Merge.is_sound(self) -> Bool {
  @is_consistent() and every index in 0..@sends.size { @needs_wait(index) }
}

spec fn Merge.is_consistent(self) -> Bool {
  @has_valid_heads()
    and @has_turns()
    and @has_valid_timeline()
    and @has_summed_sends()
    and @has_later_heads()
}

spec fn Merge.has_later_heads(self) -> Bool {
  every head in @heads {
    if head is some(next) { @is_next_of_core(next) }
  }
}

// A receiver only waits for a send that hasn't been placed.
spec fn Merge.needs_wait(self, index: Int) -> Bool {
  sends = @sends.get(index) else return false
  link = @census.links.get(index) else return false
  if sends.is_receiver_waiting {
    @heads.get(link.receiver) is some(some(head)) and sends.highest < head.event.value
  }
}

spec fn Merge.has_valid_heads(self) -> Bool {
  @heads.size == @census.tallies.size
    and @sends.size == @census.links.size
    and every core, head in @heads {
      if head is some(next) {
        next.core == core
          and @is_valid(next)
          and Int.min_value() <= time_of(next) <= Int.max_value()
      }
    }
}

spec fn Merge.is_valid(self, placed: Placed) -> Bool {
  if not is_recorded(placed, @census, @corrections) { return false }
  index = placed.link else return true
  link = @census.links.get(index) else return false
  match placed.event.kind {
    :mark => false
    :send => placed.core == link.sender and placed.event.value <= link.sent.last
    :receive => placed.core == link.receiver
  }
}

proof fn recorded_events_are_valid(merge: Merge, placed: Placed) {
  require is_recorded(placed, merge.census, merge.corrections)
  claim merge.is_valid(placed)
}

spec fn Merge.has_valid_timeline(self) -> Bool {
  order.is_timeline(@timeline) and every placed in @timeline { @is_valid(placed) }
}

spec fn Merge.is_waiting(self, head: Placed) -> Bool {
  head.event.kind is :receive
    and head.link is some(link)
    and @sends.get(link) is some(sends)
    and sends.is_receiver_waiting
}

// Each head that isn't waiting has one turn, at its time, and there are no other turns.
spec fn Merge.has_turns(self) -> Bool {
  is_heap(@turns.items(), comes_first) and every turn: Turn {
    has_turn = @heads.get(turn.core) is some(some(head))
      and time_of(head) == turn.time
      and not @is_waiting(head)
    @turns.items().count_of(turn) == Int(has_turn)
  }
}

spec fn Merge.is_next_of_core(self, head: Placed) -> Bool {
  head.index == count_on(head.core, @timeline) and every placed in @timeline {
    is_recorded_before(placed, head) and (@is_waiting(head) or time_of(placed) <= time_of(head))
  }
}

spec fn Merge.has_summed_sends(self) -> Bool {
  @sends.size == @census.links.size and every index, sends in @sends {
    link = @census.links[index]
    is_summary(sends, index, @timeline)
      and if sends.is_receiver_waiting {
        @heads.get(link.receiver) is some(some(head)) and is_on_link(head, :receive, index)
      }
  }
}

spec fn is_summary(sends: Sends, index: Int, timeline: [Placed]) -> Bool {
  has_latest = (sends.highest == -1
      and sends.latest_time == Int.min_value()
      and sends.first_at_latest_time == 0)
    or any placed in timeline {
      is_on_link(placed, :send, index)
        and placed.event.value == sends.highest
        and time_of(placed) == sends.latest_time
        and sends.first_at_latest_time <= sends.highest
    }

  has_latest and every placed in timeline {
    number = placed.event.value
    (if is_on_link(placed, :send, index) {
      number <= sends.highest
        and time_of(placed) <= sends.latest_time
        and (time_of(placed) < sends.latest_time or number >= sends.first_at_latest_time)
    }) and (if is_on_link(placed, :receive, index) { number <= sends.highest })
  }
}

// Whether this head has the first turn.
spec fn Merge.is_earliest(self, head: Placed) -> Bool {
  @heads.get(head.core) == some(some(head))
    and not @is_waiting(head)
    and @turns.items().first() is some(turn)
    and turn.core == head.core
    and turn.time == time_of(head)
    and every other in @heads {
      if other is some(later) { @is_waiting(later) or time_of(head) <= time_of(later) }
    }
}

proof fn first_turn_is_earliest(merge: Merge) {
  require merge.is_sound(), merge.turns.items().size > 0
  claim merge.heads.get(merge.turns.items()[0].core) is some(some(head)) and merge.is_earliest(head)

  spec turns = merge.turns.items()
  prove every head in merge.heads {
    if head is some(later) and not merge.is_waiting(later) {
      turns.has(Turn { time: time_of(later), core: later.core })
    }
  }
}

// Whether nothing holds the earliest head back.
spec fn Merge.is_ready(self, head: Placed) -> Bool {
  @is_earliest(head)
    and may_come_next(@timeline, head)
    and if head.event.kind is :receive and head.link is some(index) {
      @sends.get(index) is some(sends) and head.event.value <= sends.highest
    }
}

spec fn Merge.can_pass(self, head: Placed, following: Placed?) -> Bool {
  @is_sound()
    and @is_ready(head)
    and if following is some(next) {
      next.core == head.core
        and next.index == head.index + 1
        and is_recorded(next, @census, @corrections)
    }
}

spec fn Merge.has_passed(self, earlier: Merge, head: Placed, following: Placed?) -> Bool {
  @heads.size == earlier.heads.size and every core, each in @heads {
    (each is none)
      == if core == head.core { following is none } else { earlier.heads[core] is none }
  }
}

spec fn Merge.can_wake(self, link: Size, now: Int) -> Bool {
  @is_consistent()
    and link < @sends.size
    and @sends[link].is_receiver_waiting
    and (every index in 0..@sends.size { index == link or @needs_wait(index) })
    and every placed in @timeline { time_of(placed) <= now }
}

// Whether the same events are at the heads, though some may have been put off.
spec fn Merge.has_heads_of(self, earlier: Merge) -> Bool {
  @heads.size == earlier.heads.size
    and every core, head in @heads { (head is none) == (earlier.heads[core] is none) }
}

spec fn Merge.has_inputs_of(self, earlier: Merge) -> Bool {
  identical(@census, earlier.census) and @corrections == earlier.corrections
}

// Whether the first few cores' heads are the latest events that their traces gave.
spec fn Merge.has_heads_from(self, traces: [TraceFile], cores: Int) -> Bool {
  cores <= min(traces.size, @heads.size) and every core in 0..cores {
    unplaced = traces[core].passed.size - count_on(core, @timeline)
    if @heads[core] is none { unplaced == 0 and traces[core].is_at_end() } else { unplaced == 1 }
  }
}

// With no turns left, the cores are at a standstill.
proof fn ends_with_every_event(merge: Merge, traces: [TraceFile]) {
  spec census = merge.census

  require merge.is_sound(), merge.has_heads_from(traces, traces.size), merge.turns.items().size == 0
  require census.has_ends_of(traces), census.has_no_deadlock()

  claim every core, own in census.recorded { count_on(core, merge.timeline) == own.size }

  spec done = range_list(0, traces.size).map(core => count_on(core, merge.timeline))
  prove every head in merge.heads {
    if head is some(next) { merge.is_waiting(next) }
  } by {
    if head is some(next) {
      prove merge.turns.items().count_of(Turn { time: time_of(next), core: next.core }) == 0
    }
  }

  prove every index, link in census.links {
    every at, event in census.recorded[link.sender] {
      if at < done[link.sender]
          and event.kind is :send
          and census.link_of(link.sender, event) == index {
        event.value <= merge.sends[index].highest
      }
    }
  } by {
    order.indexes_are_all_there(merge.timeline, link.sender, at)
  }

  prove every core, head in merge.heads { head is none or census.is_blocked(core, done) }
  prove census.is_standstill(done)
}

proof fn passing_keeps_the_traces_order(merge: Merge, head: Placed, following: Placed?) {
  claim if merge.can_pass(head, following) and following is some(next) {
    merge.is_valid(next)
      and head.fitted <= next.fitted
      and every placed in merge.timeline + [head] { is_recorded_before(placed, next) }
  }

  claim every other in merge.heads {
    if merge.can_pass(head, following) and other is some(later) and later.core != head.core {
      is_recorded_before(head, later)
    }
  }

  if merge.can_pass(head, following) and following is some(next) {
    recorded_events_are_valid(merge, next)
    order.indexes_give_the_order(head, next, merge.census, merge.corrections)
  }
}
