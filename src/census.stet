// The first pass. It checks each trace by itself, and finds which message numbers each end of a
// link has. The later passes can then tell, without looking ahead, whether a receive has a send.
//
// From here on, a core is known by its position in the list of traces.
import ./counter { Tick }
import ./events { Core, Event, Kind, LocalTime, Value }
import ./trace_file { TraceFile }

const possible_cores = 256

// Sends to a peer have to be numbered one after another. Receives may skip the numbers of lost
// messages, but can't go back.
pub data Misnumbered { name: Text, index: Int, kind: Kind, number: Value, previous: Value }

pub data Numbers { first: Value, last: Value }

// The messages from one core to another, or to itself.
pub data Link { sender: Size, receiver: Size, sent: Numbers, received: Numbers }

// A receive has to wait for this send. That's its own, unless the sender's trace ended earlier.
pub fn Link.awaited_send(self, received: Value) -> Value { min(received, @sent.last) }

pub data Tally {
  core: Core,
  resolution: Int,
  events: Int = 0,
  sends: Int = 0,
  receives: Int = 0,
  first_time: LocalTime = 0,
  last_time: LocalTime = 0,
}

// What a core has for each peer, in each direction.
data ByPeer<T> { outgoing: [T?; possible_cores], incoming: [T?; possible_cores] }

pub type Census {
  pub readonly tallies: List<Tally>,
  pub readonly links: List<Link>,
  link_indexes: List<ByPeer<u16>>,
}

pub fn take_census(edit traces: [TraceFile]) -> Census {
  var tallies = List<Tally>(), numbers = List<ByPeer<Numbers>>()
  for edit trace in traces {
    var seen = nothing_by_peer<Numbers>()
    tallies.push(count_events(edit trace, edit seen))
    numbers.push(seen)
  }

  var links = List<Link>(), link_indexes = List.filled(traces.size, nothing_by_peer<u16>())
  for sender, from in tallies {
    for receiver, to in tallies {
      sent = numbers[sender].outgoing[to.core] else continue
      received = numbers[receiver].incoming[from.core] else continue
      link_indexes[sender].outgoing[to.core] = u16(links.size)
      link_indexes[receiver].incoming[from.core] = u16(links.size)
      links.push(Link { sender, receiver, sent, received })
    }
  }

  Census { tallies, links, link_indexes }
}

fn nothing_by_peer<T: Plain>() -> ByPeer<T> {
  ByPeer { outgoing: [none; possible_cores], incoming: [none; possible_cores] }
}

fn count_events(edit trace: TraceFile, edit seen: ByPeer<Numbers>) -> Tally {
  header = trace.header()
  var tally = Tally { core: header.core, resolution: Tick(header.hertz).resolution() }
  trace.rewind()
  if trace.peek() is some(first) { tally.first_time = first.time }
  while trace.peek() is some(event) {
    match event.kind {
      :mark => {}
      :send => {
        tally.sends += 1
        note_number(edit seen.outgoing[event.peer], event, trace)
      }
      :receive => {
        tally.receives += 1
        note_number(edit seen.incoming[event.peer], event, trace)
      }
    }

    tally.last_time = event.time
    trace.advance()
  }

  tally.events = trace.index
  tally
}

inline fn note_number(edit seen: Numbers?, event: Event, trace: TraceFile) {
  number = event.value
  Numbers { first, last } = seen else {
    seen = Numbers { first: number, last: number }
    return
  }

  follows = if event.kind is :send { number == last + 1 } else { number > last }
  if not follows {
    fail Misnumbered {
      name: trace.name(),
      index: trace.index,
      kind: event.kind,
      number,
      previous: last,
    }
  }

  seen = Numbers { first, last: number }
}

// Returns the index of the event's link. That's none if the event puts no limit on the order: for a
// mark, a receive from before the sender's trace began, or a send after the last that arrived.
pub inline fn Census.link_of(self, core: Size, event: Event) -> Size? {
  match event.kind {
    :mark => none
    :send => {
      index = try @link_indexes[core].outgoing[event.peer]
      if event.value <= @links[index].received.last { Int(index) } else { none }
    }
    :receive => {
      index = try @link_indexes[core].incoming[event.peer]
      if event.value >= @links[index].sent.first { Int(index) } else { none }
    }
  }
}
