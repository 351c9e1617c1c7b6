// The third pass. It puts every event on its fitted clock, and takes them in order of time.
//
// A receive that would still come too soon is held until just after its send. The core's later
// events move with it, by a shift that fades, so that the intervals between them hardly change.
import ./census { Census, Link }
import ./corridor { Line }
import ./events { Event }
import ./trace_file { TraceFile }

// An event on the timeline. `shift` is how far it was moved from `fitted`, and is never negative.
pub data Placed { fitted: Int, shift: Int, core: u8, link: u16?, index: Int, event: Event }

pub inline fn Placed.time(self) -> Int { @fitted + @shift }

// How much a shift may change between two fitted times: 1 ns in 128. Dividing the times, and not
// their difference, lets it fade even if no two events are 128 ns apart.
pub inline fn fade(earlier: Int, later: Int) -> Int { (later >> 7) - (earlier >> 7) }

data Turn { time: Int, core: u8 }

fn comes_first(a: Turn, b: Turn) -> Bool {
  (a.time < b.time) | ((a.time == b.time) & (a.core < b.core))
}

// What's been placed of a link's sends. Those from `first_at_latest_time` on share the latest time.
data Sends {
  highest: Int = -1,
  latest_time: Int = Int.min_value(),
  first_at_latest_time: Int = 0,
  is_receiver_waiting: Bool = false,
}

// Each core that has events left has the next in `heads`, and has a turn unless it's waiting.
pub type Merge { heads: List<Placed?>, turns: Heap<Turn>, sends: List<Sends> }

// The traces must have got through the survey, which shows that no receive will wait forever.
pub fn Merge.start(edit traces: [TraceFile], census: Census, lines: [Line]) -> Merge {
  var merge = Merge {
    heads: List.filled(traces.size, none),
    turns: Heap(),
    sends: List.filled(census.links.size, Sends {}),
  }

  for core, edit trace in traces {
    trace.rewind()
    if next_event(edit trace, u8(core), census, lines[core]) is some(head) { merge.enter(head) }
  }

  merge
}

// Returns the next event in order of time, or none at the end.
pub inline fn Merge.next(
  edit self,
  edit traces: [TraceFile],
  census: Census,
  lines: [Line],
) -> Placed? {
  head = try @first_ready(census.links)
  following = next_event(edit traces[head.core], head.core, census, lines[head.core])
  @pass(head, following, census.links)
  head
}

// Returns the earliest head, once any receives that would come too soon have been put off.
inline fn Merge.first_ready(edit self, links: [Link]) -> Placed? {
  while @turns.peek() is some(Turn { core, .. }) {
    head = @heads[core] else panic("a core with a turn has an event")
    (:receive, some(link)) = (head.event.kind, head.link) else return head
    awaited = links[link].awaited_send(head.event.value)
    sends = @sends[link]
    if sends.highest < awaited {
      @sends[link].is_receiver_waiting = true
      @turns.pop(comes_first)
    } else if awaited >= sends.first_at_latest_time and head.time() <= sends.latest_time {
      // Only a send at the latest time can be too late, since the others are before this turn.
      @replace_first(head.held_past(sends.latest_time))
    } else {
      return head
    }
  }

  none
}

// Moves on from the earliest head to its core's following event.
inline fn Merge.pass(edit self, head: Placed, following: Placed?, links: [Link]) {
  if following is some(next) {
    @replace_first(Placed { ..next, shift: max(head.shift - fade(head.fitted, next.fitted), 0) })
  } else {
    @heads[head.core] = none
    @turns.pop(comes_first)
  }

  if head.event.kind is :send and head.link is some(link) and @sends[link].add(head) {
    receive = @heads[links[link].receiver] else panic("a core that's waiting has an event")
    @enter(receive.held_past(head.time()))
  }
}

inline fn Merge.enter(edit self, head: Placed) {
  @heads[head.core] = head
  @turns.push(head.turn(), comes_first)
}

inline fn Merge.replace_first(edit self, head: Placed) {
  @heads[head.core] = head
  @turns.replace_first(head.turn(), comes_first)
}

inline fn Placed.held_past(self, time: Int) -> Placed {
  Placed { ..self, shift: time + 1 - @fitted }
}

inline fn next_event(edit trace: TraceFile, core: u8, census: Census, line: Line) -> Placed? {
  event = try trace.peek()
  index = trace.index
  trace.advance()
  link = census.link_of(core, event).map(found => u16(found))
  Placed { fitted: line.convert(event.time), shift: 0, core, link, index, event }
}

inline fn Placed.turn(self) -> Turn { Turn { time: @time(), core: @core } }

// Returns true if the receiver was waiting, and so needs a turn in which to look again.
inline fn Sends.add(edit self, send: Placed) -> Bool {
  @highest = send.event.value
  if send.time() > @latest_time {
    @latest_time = send.time()
    @first_at_latest_time = send.event.value
  }

  replace(edit @is_receiver_waiting, false)
}
