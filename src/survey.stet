// The second pass. It pairs each receive with its send, and keeps a hull of their times for each
// link.
//
// The clocks aren't aligned yet, so the traces can't be read in step by time. Instead each is read
// until it needs a send that hasn't been seen, or has got too far ahead of one of its receivers.
part proofs/survey

import ./census { Census, Link }
import ./events { Event, LocalTime, Value }
import ./hull { Hull, Point }
import ./trace_file { TraceFile }
import ./trail { Trail }

pub const max_backlog_per_link = 4096
const max_backlog_in_all = 1 << 20

// How many send times a link may keep. Tests lower it, so that a short run forgets some.
pub type BacklogLimit = Int where 2 <= it <= max_backlog_per_link

// This receive can only come after a send that can only come after it.
pub data Deadlock { name: Text, index: Int }

// A link's matched messages. Each is a point whose x is its send time, and whose y is how long it
// seems to take, going by the two cores' own clocks. There's a trail if the clocks' rates may
// change.
pub data Traffic {
  sender: Size,
  receiver: Size,
  messages: Int = 0,
  delays: Hull = Hull.of([]),
  trail: Trail? = none,
}

data Sent { number: Value, time: LocalTime }

// The sends that have been read, from the latest one that a receive has used.
type Backlog { sends: Deque<Sent> = Deque(), highest: Int = -1 }

// Cores that each wait for the next, and the last for the first. `lead_in` is how many waits were
// followed to get to the first.
data Cycle { cores: List<Size>, lead_in: Size }

type Survey {
  traffic: List<Traffic>,
  backlogs: List<Backlog>,
  max_backlog: Int,
  ready: List<Size>,
  awaited_links: List<Size?>,  // for each core
}
  // However far a receiver falls behind, the send times that are kept have a limit.
  claim 0 <= @max_backlog <= max_backlog_per_link
    and @max_backlog * @backlogs.size <= max_backlog_in_all
  claim every backlog in @backlogs { backlog.sends.size <= @max_backlog }

// Whether each link's count is that of the matched receives that have been read.
pub spec fn has_counted(traffic: [Traffic], traces: [TraceFile], census: Census) -> Bool {
  traffic.size == census.links.size
    and traces.size == census.tallies.size
    and every index, link in census.links {
      traffic[index].sender == link.sender
        and traffic[index].receiver == link.receiver
        and traffic[index].messages == matches_in(traces[link.receiver].passed, index, census)
    }
}

pub spec fn are_within(traces: [TraceFile], done: [Int]) -> Bool {
  traces.size == done.size and every core, trace in traces { trace.passed.size <= done[core] }
}

pub spec fn matches_in(passed: [Event], index: Size, census: Census) -> Int {
  passed.count(event => census.is_matched(index, event))
}

// Returns the traffic of each of the census's links. With a `stretch`, each has a trail.
pub fn survey_traffic(
  edit traces: [TraceFile],
  census: Census,
  backlog_limit: BacklogLimit = max_backlog_per_link,
  stretch: Int? = none,
) -> List<Traffic> {
  proved require traces.size == census.tallies.size
  claim traces.size == old traces.size
  claim if succeeds {
    has_counted(result, traces, census) and every trace in traces { trace.is_at_end() }
  }

  // It reads no core past a standstill.
  claim every done: List<Int> {
    if succeeds and census.is_standstill(done) and census.is_replayed_by(traces) {
      are_within(traces, done)
    }
  }

  max_backlog = min(backlog_limit, max_backlog_in_all / max(census.links.size, 1))
  for done, edit trace in traces {
    invariant traces.size == old traces.size
      and every rewound in traces[..done] { rewound.passed.size == 0 }

    trace.rewind()
  }

  capacity = trail.capacity_for(census.links, traces.size)
  var survey = Survey {
    traffic: List.filled_by(census.links.size, index => {
      Link { sender, receiver, .. } = census.links[index]
      Traffic { sender, receiver, trail: stretch.map(length => Trail(length, capacity, index)) }
    }),
    backlogs: List.filled(census.links.size, Backlog {}),
    max_backlog,
    ready: List.filled_by(traces.size, core => core),
    awaited_links: List.filled(traces.size, none),
  }

  loop {
    invariant has_counted(survey.traffic, traces, census)
      and survey.awaited_links.size == traces.size
    invariant every core, trace in traces { trace.is_at_end() or survey.is_pending(core) }
    invariant survey.respects_standstills(traces, census)

    while survey.ready.pop() is some(core) {
      invariant has_counted(survey.traffic, traces, census)
        and survey.awaited_links.size == traces.size
      invariant every other, trace in traces { trace.is_at_end() or survey.is_pending(other) }
      invariant survey.respects_standstills(traces, census)

      survey.read_until_blocked(core, edit traces[core], census)
    }

    stuck = survey.awaited_links.find_where(link => link is not none) else break
    cycle = survey.cycle_behind(stuck, census)
    links = survey.links_to_thin(cycle, census)
    if links.is_empty() {
      trace = traces[cycle.core_to_name(traces.size)]
      fail Deadlock { name: trace.name(), index: trace.index }
    }

    survey.thin_backlogs(links, census)
  }

  take survey.traffic
}

fn Survey.read_until_blocked(edit self, core: Size, edit trace: TraceFile, census: Census) {
  proved require @traffic.size == census.links.size, core < @awaited_links.size
  claim @keeps_pending(old self) and (fails or trace.is_at_end() or @is_pending(core))
  claim @has_counted_since(old self, core, trace.passed, old trace.passed, census)
  claim (old trace.passed).is_prefix_of(trace.passed)
  claim @keeps_within(old self, core, trace.passed, old trace.passed, census)

  while trace.peek() is some(event) {
    invariant @keeps_within(old self, core, trace.passed, old trace.passed, census)
    invariant @keeps_pending(old self)
      and @has_counted_since(old self, core, trace.passed, old trace.passed, census)

    if census.link_of(core, event) is some(index) {
      link = census.links[index]
      is_done = if event.kind is :send {
        @try_send(index, link, event)
      } else {
        @try_receive(index, link, event)
      }

      if not is_done {
        @awaited_links[core] = index
        return
      }
    }

    trace.advance()
  }
}

fn Survey.try_send(edit self, index: Size, link: Link, event: Event) -> Bool {
  claim @keeps_pending(old self) and @traffic == old @traffic
  claim @backlogs.size == old @backlogs.size and every other, backlog in @backlogs {
    backlog.highest == (old @backlogs)[other].highest
      or (result and other == index and backlog.highest == event.value)
  }

  // Sends from before the receiver's trace began would only fill the backlog.
  if event.value < link.received.first { return true }

  edit backlog = @backlogs[index]
  if backlog.sends.size >= @max_backlog { return false }
  backlog.sends.push_back(Sent { number: event.value, time: event.time })
  backlog.highest = event.value
  @wake(link.receiver, index)
  true
}

fn Survey.try_receive(edit self, index: Size, link: Link, event: Event) -> Bool {
  claim @keeps_pending(old self) and @traffic.size == old @traffic.size
  claim @has_highests_of(old self)
    and if result {
      index < @backlogs.size and @backlogs[index].highest >= event.value
    }

  claim every other, traffic in @traffic {
    was = (old @traffic)[other]
    traffic.sender == was.sender
      and traffic.receiver == was.receiver
      and traffic.messages == was.messages + Int(result and other == index)
  }

  edit backlog = @backlogs[index]
  if backlog.highest < event.value { return false }
  while backlog.sends.get(1) is some(next) and next.number <= event.value {
    backlog.sends.pop_front()
  }

  // If the send was thinned out, an earlier one stands in for it. The receive came after that too.
  sent_at = backlog.sends[0].time
  delay = Point { x: sent_at, y: event.time - sent_at }
  @traffic[index].delays.add(delay)
  if edit @traffic[index].trail is some(quickest) { quickest.add(delay) }
  @traffic[index].messages += 1
  @wake(link.sender, index)
  true
}

fn Survey.wake(edit self, core: Size, link_index: Size) {
  claim @keeps_pending(old self) and @traffic == old @traffic and @backlogs == old @backlogs

  if @awaited_links[core] == link_index {
    @awaited_links[core] = none
    @ready.push(core)
  }
}

// The cycle of waits that holds up this blocked core, which may only be downstream of it.
fn Survey.cycle_behind(self, blocked: Size, census: Census) -> Cycle {
  var path = List<Size>(), positions: [u8?; 256] = [none; 256], core = blocked
  loop {
    if positions[core] is some(start) {
      return Cycle { cores: path.split_off(start), lead_in: start }
    }

    positions[core] = u8(path.size)
    path.push(core)
    core = @awaited_core(core, census)
  }
}

// A sender whose receiver has finished can only make room for itself.
fn Survey.awaited_core(self, core: Size, census: Census) -> Size {
  index = @awaited_links[core] else panic("a core that owes a send is blocked too")
  Link { sender, receiver, .. } = census.links[index]
  if core == sender and @awaited_links[receiver] is not none { receiver } else { sender }
}

// Every core of a deadlock is at a receive that can't be ordered. A refusal names the one that's
// reached by following a wait for each trace, which is always enough to get inside.
fn Cycle.core_to_name(self, trace_count: Size) -> Size {
  @cores[(trace_count - @lead_in) % @cores.size]
}

// The links whose full backlogs hold up the cycle. If there are none, all its cores are waiting to
// receive, and it's a deadlock. A backlog elsewhere is only full because its sender was read ahead.
fn Survey.links_to_thin(self, cycle: Cycle, census: Census) -> List<Size> {
  full = cycle.cores.filter_map(core => {
    index = try @awaited_links[core]
    is_full = census.links[index].sender == core and @backlogs[index].sends.size >= @max_backlog
    if is_full { some(index) } else { none }
  })

  // Thinning frees half of a backlog, so a link has to lose that many messages to fill it again by
  // losses alone. If any has, the rest are spared, since they may only have been read ahead too.
  freed_by_thinning = @max_backlog / 2
  lossy = full.filter(index => census.links[index].received.skipped >= freed_by_thinning)
  if lossy.is_empty() { full } else { lossy }
}

// Forgets every other send on these links, so that their senders can go on.
fn Survey.thin_backlogs(edit self, links: [Size], census: Census) {
  claim @keeps_pending(old self) and @traffic == old @traffic and @has_highests_of(old self)

  for index in links {
    sends = @backlogs[index].sends
    @backlogs[index].sends = Deque.of(List.filled_by(sends.size.ceil_div(2), i => sends[2 * i]))
    @wake(census.links[index].sender, index)
  }
}
