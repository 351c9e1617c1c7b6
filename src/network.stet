// Who exchanged messages with whom.
import ./census { Tally }
import ./hull { Point }
import ./survey { Traffic }

// `outgoing` and `incoming` have each core's indexes into `traffic`.
pub type Network {
  pub readonly traffic: List<Traffic>,
  pub readonly outgoing: List<List<Size>>,
  pub readonly incoming: List<List<Size>>,
}
  claim @outgoing.size == @incoming.size
  claim every own in @outgoing {
    every index in own { index < @traffic.size }
  }
  claim every link in @traffic {
    link.sender < @outgoing.size and link.receiver < @outgoing.size
  }
  claim every link in @traffic {
    @outgoing[link.sender].size > 0 and @incoming[link.receiver].size > 0
  }

// Whether the core sent a message that another core received, or received one that another sent.
pub spec fn has_exchanged(core: Int, traffic: [Traffic]) -> Bool {
  any link in traffic {
    link.messages > 0 and (link.sender == core) != (link.receiver == core)
  }
}

// A core's messages to itself say nothing about its clock, so they're left out.
pub fn Network.new(core_count: Size, take traffic: List<Traffic>) -> Network {
  claim result.outgoing.size == core_count
  claim every core in 0..core_count {
    result.is_isolated(core) == not has_exchanged(core, old traffic)
  }

  traffic.retain(link => link.messages > 0 and link.sender != link.receiver)
  var outgoing = List.filled(core_count, List<Size>()), incoming = outgoing
  for index, link in traffic {
    invariant every done in traffic[..index] {
      done.sender < core_count
        and done.receiver < core_count
        and outgoing[done.sender].size > 0
        and incoming[done.receiver].size > 0
    }

    outgoing[link.sender].push(index)
    incoming[link.receiver].push(index)
  }

  Network { traffic, outgoing, incoming }
}

pub fn Network.is_isolated(self, core: Size) -> Bool {
  @outgoing[core].is_empty() and @incoming[core].is_empty()
}

// The cores that this one can reach by a chain of messages, and hear back from. Each list begins
// with the core itself, and has the nearest first.
pub type Cluster {
  pub readonly outward: List<Size>,
  pub readonly inward: List<Size>,
  hops_out: Map<Size, Int>,
  hops_back: Map<Size, Int>,
}

pub fn Network.cluster(self, core: Size) -> Cluster {
  claim every member in result.outward {
    member == core or (member < @outgoing.size and not @is_isolated(member))
  }

  hops_out = reach(core, @outgoing, link => @traffic[link].receiver)
  hops_back = reach(core, @incoming, link => @traffic[link].sender)
  Cluster {
    outward: hops_out.keys().filter(other => hops_back.has(other)),
    inward: hops_back.keys().filter(other => hops_out.has(other)),
    hops_out,
    hops_back,
  }
}

spec fn is_far_end(core: Int, links: [List<Size>], far_end: fn(Size) -> Size) -> Bool {
  any own in links {
    any link in own { far_end(link) == core }
  }
}

// Returns the distance to each core that can be reached, nearest first.
fn reach(start: Size, links: [List<Size>], far_end: fn(Size) -> Size) -> Map<Size, Int> {
  claim every core, _ in result { core == start or is_far_end(core, links, far_end) }

  var found = Map<Size, Int>()
  var queue = Deque<(Size, Int)>()
  var is_seen = List.filled(links.size, false)
  queue.push_back((start, 0))
  is_seen[start] = true
  while queue.pop_front() is some((core, hops)) {
    invariant every seen, _ in found { seen == start or is_far_end(seen, links, far_end) }
    invariant every entry in queue { entry.0 == start or is_far_end(entry.0, links, far_end) }

    found[core] = hops
    for link in links[core] {
      invariant every entry in queue { entry.0 == start or is_far_end(entry.0, links, far_end) }

      next = far_end(link)
      if not replace(edit is_seen[next], true) { queue.push_back((next, hops + 1)) }
    }
  }

  found
}

// How many of the links on the shortest round trip through this member are on the way out to it,
// and how many on the way back.
pub fn Cluster.hops(self, member: Size) -> (Int, Int) {
  (
    @hops_out.get(member) else panic("it's a member"),
    @hops_back.get(member) else panic("it's a member"),
  )
}

// Whether a chain of messages leads from the cluster to this core.
pub fn Cluster.reaches(self, core: Size) -> Bool { @hops_out.has(core) }

pub fn Cluster.has(self, core: Size) -> Bool { @reaches(core) and @hops_back.has(core) }

// How many cores it reaches. That's more than for any other cluster that it writes to.
pub fn Cluster.reach_count(self) -> Int { @hops_out.size }

// Of the cores that aren't placed, the one that exchanged the most messages with those that are.
pub fn Network.best_known(self, is_placed: fn(Size) -> Bool) -> Size? {
  claim if result is some(core) { core < @outgoing.size and not @is_isolated(core) }

  evidence = List.filled_by(@outgoing.size, core => if is_placed(core) {
    0
  } else {
    @messages_with(core, is_placed)
  })

  best = try evidence.find_max_by(messages => messages)
  if evidence[best] > 0 { best } else { none }
}

// How many messages the core exchanged with those that pass the test.
pub fn Network.messages_with(self, core: Size, counts: fn(Size) -> Bool) -> Int {
  claim result == 0 or not @is_isolated(core)

  var total = 0
  for index in @outgoing[core] {
    if counts(@traffic[index].receiver) { total += @traffic[index].messages }
  }

  for index in @incoming[core] {
    if counts(@traffic[index].sender) { total += @traffic[index].messages }
  }

  total
}

// The messages to a core set a floor under its offset, and those from it set a ceiling. Multiplying
// by `sign` turns either into a ceiling.
pub table Side | sign: Int {
  floor        | -1
  ceiling      | 1
}

pub fn Side.opposite(self) -> Side {
  if self is :floor { :ceiling } else { :floor }
}

// Which of a link's messages to go by. Its hull has those that limit a straight line, and its trail
// those that limit a curve.
pub type Evidence = hull | trail

// Visits the core's messages on this side, with the core at the other end, and the times that this
// core and that one recorded.
pub inline fn Network.each_message(
  self,
  core: Size,
  side: Side,
  evidence: Evidence,
  visit: fn(Size, Int, Int),
) {
  for index in if side is :floor { @incoming[core] } else { @outgoing[core] } {
    link = @traffic[index]
    delays: [Point] = match evidence {
      :hull => link.delays.corners
      :trail => link.trail?.points else panic("the survey was asked for trails")
    }

    for Point { x: sent, y: delay } in delays {
      match side {
        :floor => visit(link.sender, sent + delay, sent)
        :ceiling => visit(link.receiver, sent, sent + delay)
      }
    }
  }
}

// Passes the bounds of a core's peers on to it, as points that its offset can't be beyond on this
// side. `bound_at` gives a peer's at one of its times, if it has one. A floor is upside down in
// both.
pub inline fn Network.bounding_points(
  self,
  core: Size,
  side: Side,
  evidence: Evidence,
  tallies: [Tally],
  bound_at: fn(Size, Int) -> Int?,
) -> List<Point> {
  var points = List<Point>()
  @each_message(core, side, evidence, (peer, own_time, peer_time) => {
    // The receive may have been at the end of its tick, and 1 more covers the rounding of times.
    x = own_time + if side is :floor { tallies[core].resolution } else { 0 }
    theirs = peer_time + if side is :ceiling { tallies[peer].resolution } else { 0 }
    if bound_at(peer, theirs) is some(bound) {
      points.push(Point { x, y: side.sign * (theirs - x) + bound + 1 })
    }
  })

  points
}

// How far inside its limits a correction is kept, so that rounding can't make a message arrive too
// soon.
pub const clearance = 3

// The offset that would leave a message just enough time, given its peer's corrected time. It's
// upside down for a floor.
pub inline fn Side.clearing_point(self, own_time: Int, corrected_peer_time: Int) -> Point {
  Point { x: own_time, y: @sign * (corrected_peer_time - own_time) - clearance }
}

// How much too soon a message arrives, given the corrected times of this side's core and its peer.
pub inline fn Side.shortfall(self, own: Int, peer: Int) -> Int { @sign * (own - peer) + clearance }

// An order in which to pass one side on from the cluster's first core to the others. Every other
// round goes backward, since the shortest routes may not have lasted for the whole capture.
pub fn Cluster.route(self, side: Side, round: Int) -> List<Size> {
  others = if side is :floor { @outward[1..] } else { @inward[1..] }
  if round % 2 == 0 { copy others } else { others.reversed() }
}
