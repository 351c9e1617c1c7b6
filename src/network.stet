// Who exchanged messages with whom.
import ./survey { Traffic }

// `outgoing` and `incoming` have each core's indexes into `traffic`.
pub type Network {
  pub readonly traffic: List<Traffic>,
  pub readonly outgoing: List<List<Size>>,
  pub readonly incoming: List<List<Size>>,
}

// A core's messages to itself say nothing about its clock, so they're left out.
pub fn Network.new(core_count: Size, all_traffic: [Traffic]) -> Network {
  traffic = all_traffic.filter(link => link.messages > 0 and link.sender != link.receiver)
  var outgoing = List.filled(core_count, List<Size>()), incoming = outgoing
  for index, link in traffic {
    outgoing[link.sender].push(index)
    incoming[link.receiver].push(index)
  }

  Network { traffic, outgoing, incoming }
}

pub fn Network.is_isolated(self, core: Size) -> Bool {
  @outgoing[core].is_empty() and @incoming[core].is_empty()
}

// The cores that this one can reach by a chain of messages, and hear back from. Each list begins
// with the core itself, and has the nearest first.
pub type Circle {
  pub readonly outward: List<Size>,
  pub readonly inward: List<Size>,
  hops_out: Map<Size, Int>,
  hops_back: Map<Size, Int>,
}

pub fn Network.circle(self, core: Size) -> Circle {
  hops_out = reach(core, @outgoing, link => @traffic[link].receiver)
  hops_back = reach(core, @incoming, link => @traffic[link].sender)
  Circle {
    outward: hops_out.keys().filter(other => hops_back.has(other)),
    inward: hops_back.keys().filter(other => hops_out.has(other)),
    hops_out,
    hops_back,
  }
}

// Returns the distance to each core that can be reached, nearest first.
fn reach(start: Size, links: [List<Size>], far_end: fn(Size) -> Size) -> Map<Size, Int> {
  var found = Map<Size, Int>()
  var queue = Deque<(Size, Int)>()
  var is_seen = List.filled(links.size, false)
  queue.push_back((start, 0))
  is_seen[start] = true
  while queue.pop_front() is some((core, hops)) {
    found[core] = hops
    for link in links[core] {
      next = far_end(link)
      if not replace(edit is_seen[next], true) { queue.push_back((next, hops + 1)) }
    }
  }

  found
}

// How many of the links on the shortest round trip through this member are on the way out to it,
// and how many on the way back.
pub fn Circle.hops(self, member: Size) -> (Int, Int) {
  (
    @hops_out.get(member) else panic("it's a member"),
    @hops_back.get(member) else panic("it's a member"),
  )
}

// How many messages the core exchanged with those that pass the test.
pub fn Network.messages_with(self, core: Size, counts: fn(Size) -> Bool) -> Int {
  var total = 0
  for index in @outgoing[core] {
    if counts(@traffic[index].receiver) { total += @traffic[index].messages }
  }

  for index in @incoming[core] {
    if counts(@traffic[index].sender) { total += @traffic[index].messages }
  }

  total
}
