// The first pass. It checks each trace by itself, and finds which message numbers each end of a
// link has. The later passes can then tell, without looking ahead, whether a receive has a send.
//
// From here on, a core is known by its position in the list of traces.
part proofs/census

import ./counter { Tick }
import ./events {
  Core, Event, Kind, LocalTime, Value, has_message, is_in_number_order, is_in_time_order,
}
import ./trace_file { TraceFile }

const possible_cores = 256

// Sends to a peer have to be numbered one after another. Receives may skip the numbers of lost
// messages, but can't go back.
pub data Misnumbered { name: Text, index: Int, kind: Kind, number: Value, previous: Value }

// `skipped` is how many numbers are missing between the first and the last, as lost messages' are.
pub data Numbers { first: Value, last: Value, skipped: Int = 0 }

// The messages from one core to another, or to itself.
pub data Link { sender: Size, receiver: Size, sent: Numbers, received: Numbers }

pub data Tally {
  core: Core,
  resolution: Int,
  events: Int = 0,
  sends: Int = 0,
  receives: Int = 0,
  first_time: LocalTime = 0,
  last_time: LocalTime = 0,
}

pub fn Tally.span(self) -> Int { @last_time - @first_time }

// What a core has for each peer, in each direction.
data ByPeer<T> { outgoing: [T?; possible_cores], incoming: [T?; possible_cores] }

pub type Census {
  pub readonly tallies: List<Tally>,
  pub readonly links: List<Link>,
  link_indexes: List<ByPeer<u16>>,
  pub readonly recorded: ProofOnly<List<List<Event>>>,  // each core's events, as read here
}
  claim @recorded.size == @tallies.size and is_indexed(@links, @link_indexes, @tallies)
  claim every own in @recorded { is_in_time_order(own) and is_in_number_order(own) }
  claim every core, tally in @tallies { tally.events == @recorded[core].size }

  // A link's ranges are those of the messages between its cores.
  claim every link in @links {
    covers(link.sent, @recorded[link.sender], :send, @tallies[link.receiver].core)
      and covers(link.received, @recorded[link.receiver], :receive, @tallies[link.sender].core)
  }

  // Two cores have a link if one has a send to the other, and that has a receive from it.
  claim every sender, from in @tallies {
    every receiver, to in @tallies {
      @link_indexes[sender].outgoing[to.core] is not none
        or covers(none, @recorded[sender], :send, to.core)
        or covers(none, @recorded[receiver], :receive, from.core)
    }
  }

// Whether the range has every number that was sent to the peer, or received from it. A range of
// sends has no others.
spec fn covers(range: Numbers?, events: [Event], kind: Kind, peer: Core) -> Bool {
  every number: Value {
    is_inside = range is some(numbers) and numbers.first <= number <= numbers.last
    if has_message(events, kind, peer, number) {
      is_inside
    } else {
      kind is :receive or not is_inside
    }
  } and (range is none or (range is some(all) and all.first <= all.last))
}

pub fn take_census(edit traces: [TraceFile]) -> Census {
  proved require trace_file.has_distinct_cores(traces)
  claim traces.size == old traces.size
  claim if succeeds {
    result.tallies.size == traces.size
      and result.recorded.size == traces.size
      and every core, trace in traces {
        trace.is_at_end()
          and result.recorded[core] == trace.passed
          and result.tallies[core].core == trace.header().core
          and result.tallies[core].events == trace.passed.size
          and trace.header() == (old traces)[core].header()
      }
  }

  var tallies = List<Tally>(), numbers = List<ByPeer<Numbers>>()
  for done, edit trace in traces {
    invariant every core in 0..done {
      traces[core].is_at_end()
        and tallies[core].core == traces[core].header().core
        and tallies[core].events == traces[core].passed.size
        and covers_all(numbers[core], traces[core].passed)
    }

    var seen = nothing_by_peer<Numbers>()
    tallies.push(count_events(edit trace, edit seen))
    numbers.push(seen)
  }

  (links, link_indexes) = find_links(tallies, numbers)
  Census { tallies, links, link_indexes, recorded: proof_only(traces.map(trace => trace.passed)) }
}

fn find_links(tallies: [Tally], numbers: [ByPeer<Numbers>]) -> (List<Link>, List<ByPeer<u16>>) {
  proved require are_distinct(tallies), numbers.size == tallies.size
  claim has_links_before(tallies.size, 0, result.0, result.1, tallies, numbers)

  var links = List<Link>(), link_indexes = List.filled(tallies.size, nothing_by_peer<u16>())
  for sender, from in tallies {
    invariant has_links_before(sender, 0, links, link_indexes, tallies, numbers)

    for receiver, to in tallies {
      invariant has_links_before(sender, receiver, links, link_indexes, tallies, numbers)

      sent = numbers[sender].outgoing[to.core] else continue
      received = numbers[receiver].incoming[from.core] else continue
      link_indexes[sender].outgoing[to.core] = u16(links.size)
      link_indexes[receiver].incoming[from.core] = u16(links.size)
      links.push(Link { sender, receiver, sent, received })
    }
  }

  (links, link_indexes)
}

fn nothing_by_peer<T: Plain>() -> ByPeer<T> {
  ByPeer { outgoing: [none; possible_cores], incoming: [none; possible_cores] }
}

fn count_events(edit trace: TraceFile, edit seen: ByPeer<Numbers>) -> Tally {
  proved require covers_all(seen, [])
  claim trace.header() == (old trace).header()
  claim if succeeds {
    trace.is_at_end()
      and covers_all(seen, trace.passed)
      and result.core == trace.header().core
      and result.events == trace.passed.size
  }

  header = trace.header()
  var tally = Tally { core: header.core, resolution: Tick(header.hertz).resolution() }
  trace.rewind()
  if trace.peek() is some(first) { tally.first_time = first.time }
  while trace.peek() is some(event) {
    invariant covers_all(seen, trace.passed)
      and trace.header() == header
      and tally.core == header.core

    match event.kind {
      :mark => {}
      :send => {
        tally.sends += 1
        note_number(edit seen.outgoing[event.peer], event, trace)
      }
      :receive => {
        tally.receives += 1
        note_number(edit seen.incoming[event.peer], event, trace)
      }
    }

    tally.last_time = event.time
    trace.advance()
  }

  tally.events = trace.index
  tally
}

inline fn note_number(edit seen: Numbers?, event: Event, trace: TraceFile) {
  number = event.value
  Numbers { first, last, skipped } = seen else {
    seen = Numbers { first: number, last: number }
    return
  }

  follows = if event.kind is :send { number == last + 1 } else { number > last }
  if not follows {
    fail Misnumbered {
      name: trace.name(),
      index: trace.index,
      kind: event.kind,
      number,
      previous: last,
    }
  }

  seen = Numbers { first, last: number, skipped: skipped + (number - last - 1) }
}

// Returns the index of the event's link. That's none if the event puts no limit on the order: for a
// mark, a receive whose send isn't in a trace, or a send after the last that arrived.
pub inline fn Census.link_of(self, core: Size, event: Event) -> Size? {
  claim if result is some(index) {
    index < @links.size
      and event.kind is not :mark
      and core == if event.kind is :send { @links[index].sender } else { @links[index].receiver }
  }

  match event.kind {
    :mark => none
    :send => {
      index = try @link_indexes[core].outgoing[event.peer]
      if event.value <= @links[index].received.last { Int(index) } else { none }
    }
    :receive => {
      index = try @link_indexes[core].incoming[event.peer]
      sent = @links[index].sent
      if sent.first <= event.value <= sent.last { Int(index) } else { none }
    }
  }
}

// Whether this is a receive on that link, whose own send is in the sender's trace.
pub spec fn Census.is_matched(self, index: Size, event: Event) -> Bool {
  link = @links.get(index) else return false
  event.kind is :receive and @link_of(link.receiver, event) == index
}

// Whether a message that the first core recorded sending was recorded as received by the second.
pub spec fn Census.has_delivery(self, sender: Size, receiver: Size) -> Bool {
  sender < @tallies.size and receiver < @tallies.size and any event in @recorded[receiver] {
    event.kind is :receive
      and event.peer == @tallies[sender].core
      and has_message(@recorded[sender], :send, @tallies[receiver].core, event.value)
  }
}

// Going by the ranges finds just the messages that both cores recorded.
pub proof fn matches_are_deliveries(census: Census, sender: Size, receiver: Size) {
  claim census.has_delivery(sender, receiver) == any index, link in census.links {
    link.sender == sender
      and link.receiver == receiver
      and any event in census.recorded[receiver] { census.is_matched(index, event) }
  }
}

// The clocks are only aligned by messages that both cores recorded, so no other receive may wait.
pub proof fn only_deliveries_wait(census: Census, receiver: Size, event: Event) {
  require receiver < census.recorded.size, census.recorded[receiver].has(event)
  require event.kind is :receive
  claim (census.link_of(receiver, event) is not none) == any sender, from in census.tallies {
    from.core == event.peer
      and has_message(census.recorded[sender], :send, census.tallies[receiver].core, event.value)
  }
}

// Whether a later pass has found, so far, the events that this one did.
pub spec fn Census.is_replayed_by(self, traces: [TraceFile]) -> Bool {
  traces.size == @recorded.size
    and every core, trace in traces { trace.passed.is_prefix_of(@recorded[core]) }
}

// Whether one of the sender's first few events is a send on this link, of this number or more.
pub spec fn Census.has_sent(self, index: Int, number: Int, events_done: Int) -> Bool {
  link = @links.get(index) else return false
  any at, event in @recorded[link.sender] {
    at < events_done
      and event.kind is :send
      and @link_of(link.sender, event) is some(own)
      and own == index
      and event.value >= number
  }
}

// Whether no core could go on, once each had got through this many events. Each has either
// finished, or come to a receive whose send hasn't been made.
pub spec fn Census.is_standstill(self, done: [Int]) -> Bool {
  done.size == @recorded.size and every core in 0..done.size {
    done[core] == @recorded[core].size or @is_blocked(core, done)
  }
}

pub spec fn Census.is_blocked(self, core: Size, done: [Int]) -> Bool {
  if core >= done.size or done.size != @recorded.size { return false }
  event = @recorded[core].get(done[core]) else return false
  index = @link_of(core, event) else return false
  link = @links.get(index) else return false
  event.kind is :receive and not @has_sent(index, event.value, done[link.sender])
}

// Whether the cores can only come to a standstill when they've all finished.
pub spec fn Census.has_no_deadlock(self) -> Bool {
  every done: List<Int> {
    if @is_standstill(done) {
      every core, count in done { count >= @recorded[core].size }
    }
  }
}

// Whether no trace has ended sooner than it did for the census.
pub spec fn Census.has_ends_of(self, traces: [TraceFile]) -> Bool {
  traces.size == @recorded.size and every core, trace in traces {
    not trace.is_at_end() or trace.passed.size == @recorded[core].size
  }
}
