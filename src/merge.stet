// The third pass. It puts every event on its fitted clock, and takes them in order of time.
//
// A receive that would still come too soon is held until just after its send. The core's later
// events move with it, by a shift that fades, so that the intervals between them hardly change.
part proofs/merge

import ./census { Census }
import ./correction { Correction }
import ./events { Event }
import ./order { count_on, is_on_link, is_recorded, is_recorded_before, may_come_next, time_of }
import ./trace_file { TraceFile }

// An event on the timeline. `shift` is how far it was moved from `fitted`, and is never negative.
pub data Placed { fitted: Int, shift: Int, core: u8, link: u16?, index: Int, event: Event }

pub inline fn Placed.time(self) -> Int { @fitted + @shift }

// How much a shift may change between two fitted times: 1 ns in 128. Dividing the times, and not
// their difference, lets it fade even if no two events are 128 ns apart.
pub inline fn fade(earlier: Int, later: Int) -> Int { (later >> 7) - (earlier >> 7) }

data Turn { time: Int, core: u8 }

fn comes_first(a: Turn, b: Turn) -> Bool {
  (a.time < b.time) | ((a.time == b.time) & (a.core < b.core))
}

// What's been placed of a link's sends. Those from `first_at_latest_time` on share the latest time.
data Sends {
  highest: Int = -1,
  latest_time: Int = Int.min_value(),
  first_at_latest_time: Int = 0,
  is_receiver_waiting: Bool = false,
}

// Each core that has events left has the next in `heads`, and has a turn unless it's waiting.
pub type Merge {
  pub readonly census: read Census,
  pub readonly corrections: [Correction],
  heads: List<Placed?>,
  turns: Heap<Turn>,
  sends: List<Sends>,
  pub readonly timeline: ProofOnly<List<Placed>> = proof_only([]),  // what `next` has returned
}

// Whether the merge has kept step with these traces. Like all that's claimed of it, that depends on
// their having given the events that the census read.
pub spec fn Merge.is_in_step(self, traces: [TraceFile]) -> Bool {
  traces.size == @heads.size
    and if @census.is_replayed_by(traces) { @is_sound() and @has_heads_from(traces, traces.size) }
}

pub proof fn merging_keeps_the_rules(merge: Merge, traces: [TraceFile]) {
  require merge.is_in_step(traces), merge.census.is_replayed_by(traces)
  claim order.is_timeline(merge.timeline)
  claim every placed in merge.timeline { is_recorded(placed, merge.census, merge.corrections) }
}

// The traces must have got through the survey, which shows that no receive will wait forever.
pub fn Merge.start(edit traces: [TraceFile], census: Census, corrections: [Correction]) -> Merge {
  claim traces.size == old traces.size
  claim if succeeds {
    result.is_in_step(traces)
      and result.timeline.size == 0
      and identical(result.census, census)
      and result.corrections == corrections
  }

  var merge = Merge {
    census,
    corrections,
    heads: List.filled(traces.size, none),
    turns: Heap(),
    sends: List.filled(census.links.size, Sends {}),
  }

  for core, edit trace in traces {
    invariant traces.size == old traces.size
      and merge.heads.size == traces.size
      and merge.timeline.size == 0
    invariant identical(merge.census, census) and merge.corrections == corrections
    invariant every later in core..traces.size { merge.heads[later] is none }
    invariant if traces.size == census.recorded.size
        and every done in 0..core { traces[done].passed.is_prefix_of(census.recorded[done]) } {
      merge.is_sound() and merge.has_heads_from(traces, core)
    }

    trace.rewind()
    if next_event(edit trace, u8(core), census, corrections[core]) is some(head) {
      prove if is_recorded(head, census, corrections) { merge.is_valid(head) } by {
        recorded_events_are_valid(merge, head)
      }

      merge.enter(head)
    }
  }

  merge
}

// Returns the next event in order of time, or none at the end.
pub inline fn Merge.next(edit self, edit traces: [TraceFile]) -> Placed? {
  proved require @is_in_step(traces)
  claim identical(@census, old @census)
    and @corrections == old @corrections
    and traces.size == old traces.size
  claim if @census.is_replayed_by(traces) { @census.is_replayed_by(old traces) }
  claim if succeeds {
    @is_in_step(traces)
      and @timeline == if result is some(placed) { old @timeline + [placed] } else { old @timeline }
  }

  // It's the next event of its core, and it keeps the timeline in order.
  claim if succeeds and @census.is_replayed_by(traces) and result is some(placed) {
    is_recorded(placed, @census, @corrections)
      and placed.index == count_on(placed.core, old @timeline)
      and may_come_next(old @timeline, placed)
  }

  // It doesn't end until it has returned every event.
  claim if succeeds
      and result is none
      and @census.is_replayed_by(traces)
      and @census.has_ends_of(traces)
      and @census.has_no_deadlock() {
    every core, own in @census.recorded { count_on(core, @timeline) == own.size }
  } by {
    ends_with_every_event(self, traces)
  }

  head = try @first_ready()
  following = next_event(edit traces[head.core], head.core, @census, @corrections[head.core])
  @pass(head, following)
  head
}

// Returns the earliest head, once any receives that would come too soon have been put off.
inline fn Merge.first_ready(edit self) -> Placed? {
  claim @has_inputs_of(old self) and @timeline == old @timeline
  claim if (old self).is_sound() {
    @is_sound()
      and @has_heads_of(old self)
      and if result is some(head) { @is_ready(head) } else { @turns.is_empty() }
  }

  while @turns.peek() is some(Turn { core, .. }) {
    invariant @has_inputs_of(old self) and @timeline == old @timeline
    invariant if (old self).is_sound() { @is_sound() and @has_heads_of(old self) }

    head = @heads[core] else panic("a core with a turn has an event")
    prove if @is_sound() { @is_earliest(head) } by { first_turn_is_earliest(self) }
    (:receive, some(link)) = (head.event.kind, head.link) else return head
    awaited = head.event.value
    sends = @sends[link]
    if sends.highest < awaited {
      @sends[link].is_receiver_waiting = true
      @turns.pop(comes_first)
    } else if awaited >= sends.first_at_latest_time and head.time() <= sends.latest_time {
      // Only a send at the latest time can be too late, since the others are before this turn.
      @replace_first(head.held_past(sends.latest_time))
    } else {
      return head
    }
  }

  none
}

// Puts the earliest head on the timeline, and moves on to its core's following event.
inline fn Merge.pass(edit self, head: Placed, following: Placed?) {
  claim @has_inputs_of(old self) and @timeline == old @timeline + [head]
  claim if (old self).can_pass(head, following) {
    @is_sound() and @has_passed(old self, head, following)
  }

  @step_past(head, following)
  if head.event.kind is :send and head.link is some(link) and @sends[link].is_receiver_waiting {
    @wake_receiver(link, head.time())
  }
}

inline fn Merge.step_past(edit self, head: Placed, following: Placed?) {
  claim @has_inputs_of(old self) and @timeline == old @timeline + [head]
  claim if (old self).can_pass(head, following) {
    @is_consistent()
      and @has_passed(old self, head, following)
      and (every index in 0..@sends.size { @needs_wait(index) or is_on_link(head, :send, index) })
      and every placed in @timeline { time_of(placed) <= time_of(head) }
  }

  proof passing_keeps_the_traces_order(self, head, following)
  @timeline = proof_only(@timeline + [head])
  if following is some(next) {
    @replace_first(Placed { ..next, shift: max(head.shift - fade(head.fitted, next.fitted), 0) })
  } else {
    @heads[head.core] = none
    @turns.pop(comes_first)
  }

  if head.event.kind is :send and head.link is some(link) { @sends[link].add(head) }
}

// The receive has to follow the send that has just been placed, even if it's waiting for a later
// one.
inline fn Merge.wake_receiver(edit self, link: Size, now: Int) {
  claim @has_inputs_of(old self) and @timeline == old @timeline
  claim if (old self).can_wake(link, now) { @is_sound() and @has_heads_of(old self) }

  receive = @heads[@census.links[link].receiver] else panic("a core that's waiting has an event")
  @sends[link].is_receiver_waiting = false
  @enter(receive.held_past(now))
}

inline fn Merge.enter(edit self, head: Placed) {
  @heads[head.core] = head
  @turns.push(head.turn(), comes_first)
}

inline fn Merge.replace_first(edit self, head: Placed) {
  @heads[head.core] = head
  @turns.replace_first(head.turn(), comes_first)
}

inline fn Placed.held_past(self, time: Int) -> Placed {
  Placed { ..self, shift: max(@shift, time + 1 - @fitted) }
}

inline fn next_event(
  edit trace: TraceFile,
  core: u8,
  census: Census,
  clock: Correction,
) -> Placed? {
  claim (old trace.passed).is_prefix_of(trace.passed)
  claim if succeeds {
    if result is some(placed) {
      trace.passed == old trace.passed + [placed.event]
        and placed.core == core
        and placed.index == old trace.passed.size
        and placed.shift == 0
        and placed.fitted == clock.converted(placed.event.time)
        and placed.link.map(link => Int(link)) == census.link_of(core, placed.event)
    } else {
      trace.passed == old trace.passed and trace.is_at_end()
    }
  }

  event = try trace.peek()
  index = trace.index
  trace.advance()
  link = census.link_of(core, event).map(found => u16(found))
  Placed { fitted: clock.convert(event.time), shift: 0, core, link, index, event }
}

inline fn Placed.turn(self) -> Turn { Turn { time: @time(), core: @core } }

inline fn Sends.add(edit self, send: Placed) {
  @highest = send.event.value
  if send.time() > @latest_time {
    @latest_time = send.time()
    @first_at_latest_time = send.event.value
  }
}
