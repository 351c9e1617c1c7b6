// Who exchanged messages with whom.
import ./survey { Traffic }

// `outgoing` and `incoming` have each core's indexes into `traffic`.
pub type Network {
  pub readonly traffic: List<Traffic>,
  pub readonly outgoing: List<List<Size>>,
  pub readonly incoming: List<List<Size>>,
}

// A core's messages to itself say nothing about its clock, so they're left out.
pub fn Network.new(core_count: Size, all_traffic: [Traffic]) -> Network {
  traffic = all_traffic.filter(link => link.messages > 0 and link.sender != link.receiver)
  var outgoing = List.filled(core_count, List<Size>()), incoming = outgoing
  for index, link in traffic {
    outgoing[link.sender].push(index)
    incoming[link.receiver].push(index)
  }

  Network { traffic, outgoing, incoming }
}

pub fn Network.is_isolated(self, core: Size) -> Bool {
  @outgoing[core].is_empty() and @incoming[core].is_empty()
}

// The cores that this one can reach by a chain of messages, and hear back from. Each list begins
// with the core itself, and has the nearest first.
pub data Circle { outward: List<Size>, inward: List<Size> }

pub fn Network.circle(self, core: Size) -> Circle {
  outward = reach(core, @outgoing, link => @traffic[link].receiver)
  inward = reach(core, @incoming, link => @traffic[link].sender)
  both = Set.of(outward).intersection(Set.of(inward))
  Circle {
    outward: outward.filter(other => both.has(other)),
    inward: inward.filter(other => both.has(other)),
  }
}

fn reach(start: Size, links: [List<Size>], far_end: fn(Size) -> Size) -> List<Size> {
  var found: List<Size> = [start], is_found = List.filled(links.size, false), at = 0
  is_found[start] = true
  while at < found.size {
    for link in links[found[at]] {
      next = far_end(link)
      if not replace(edit is_found[next], true) { found.push(next) }
    }

    at += 1
  }

  found
}

// How many messages the core exchanged with those that pass the test.
pub fn Network.messages_with(self, core: Size, counts: fn(Size) -> Bool) -> Int {
  var total = 0
  for index in @outgoing[core] {
    if counts(@traffic[index].receiver) { total += @traffic[index].messages }
  }

  for index in @incoming[core] {
    if counts(@traffic[index].sender) { total += @traffic[index].messages }
  }

  total
}
