// The third pass. It puts every event on its fitted clock, and takes them in order of time.
//
// A receive that would still come too soon is held until just after its send. The core's later
// events move with it, by a shift that fades, so that the intervals between them hardly change.
import ./census { Census }
import ./corridor { Line }
import ./events { Event }
import ./trace_file { TraceFile }

// An event on the timeline. `shift` is how far it was moved from `fitted`, and is never negative.
pub data Placed { fitted: Int, shift: Int, core: u8, link: u16?, index: Int, event: Event }

pub inline fn Placed.time(self) -> Int { @fitted + @shift }

// How much a shift may change between two fitted times: 1 ns in 128. Dividing the times, and not
// their difference, lets it fade even if no two events are 128 ns apart.
pub inline fn fade(earlier: Int, later: Int) -> Int { (later >> 7) - (earlier >> 7) }

data Turn { time: Int, core: u8 }

fn comes_first(a: Turn, b: Turn) -> Bool {
  (a.time < b.time) | ((a.time == b.time) & (a.core < b.core))
}

// What's been placed of a link's sends. Those from `first_at_latest_time` on share the latest time.
data Sends {
  highest: Int = -1,
  latest_time: Int = Int.min_value(),
  first_at_latest_time: Int = 0,
  is_receiver_waiting: Bool = false,
}

// Passes each event to `place`, in order. The traces must have got through the survey, which shows
// that no receive will wait forever.
pub fn merge_traces<E>(
  edit traces: [TraceFile],
  census: Census,
  lines: [Line],
  place: fn(Placed) fails E,
) {
  // Each core that has events left has the next in `heads`, and has a turn unless it's waiting.
  var heads: List<Placed?> = List.filled(traces.size, none), turns = Heap<Turn>()
  var sends = List.filled(census.links.size, Sends {})
  for core, edit trace in traces {
    trace.rewind()
    heads[core] = next_event(edit trace, u8(core), census, lines[core])
    if heads[core] is some(head) { turns.push(head.turn(), comes_first) }
  }

  while turns.peek() is some(Turn { core, .. }) {
    var head = heads[core] else panic("a core with a turn has an event")
    if head.event.kind is :receive and head.link is some(link) {
      awaited = census.links[link].awaited_send(head.event.value)
      if sends[link].highest < awaited {
        sends[link].is_receiver_waiting = true
        turns.pop(comes_first)
        continue
      }

      // Only a send at the latest time can be too late, since the others are before this turn.
      if awaited >= sends[link].first_at_latest_time and head.time() <= sends[link].latest_time {
        head.shift = sends[link].latest_time + 1 - head.fitted
        heads[core] = head
        turns.replace_first(head.turn(), comes_first)
        continue
      }
    }

    place(head)
    if next_event(edit traces[core], core, census, lines[core]) is some(next) {
      shifted = Placed { ..next, shift: max(head.shift - fade(head.fitted, next.fitted), 0) }
      heads[core] = shifted
      turns.replace_first(shifted.turn(), comes_first)
    } else {
      turns.pop(comes_first)
    }

    if head.event.kind is :send and head.link is some(link) and sends[link].add(head) {
      turns.push(Turn { time: head.time(), core: u8(census.links[link].receiver) }, comes_first)
    }
  }
}

inline fn next_event(edit trace: TraceFile, core: u8, census: Census, line: Line) -> Placed? {
  event = try trace.peek()
  index = trace.index
  trace.advance()
  link = census.link_of(core, event).map(found => u16(found))
  Placed { fitted: line.convert(event.time), shift: 0, core, link, index, event }
}

inline fn Placed.turn(self) -> Turn { Turn { time: @time(), core: @core } }

// Returns true if the receiver was waiting, and so needs a turn in which to look again.
inline fn Sends.add(edit self, send: Placed) -> Bool {
  @highest = send.event.value
  if send.time() > @latest_time {
    @latest_time = send.time()
    @first_at_latest_time = send.event.value
  }

  replace(edit @is_receiver_waiting, false)
}
