// Bounds the curve that each clock in the reference's cluster can have, if its rate may change. As
// in `line_bounds`, floors and ceilings are passed from core to core, but here each is an envelope
// and not a set of lines.
import ./census { Tally }
import ./envelope { Envelope }
import ./hull { Point }
import ./network { Cluster, Network, Side }
import ./steadiness { SteadyFor, Steadiness }
import ./tolerance { Tolerance }

// The bounds are true after every round. Later rounds carry them into silences, and along routes
// that only exist for part of the capture.
const rounds = 3

// Each core in the cluster but the reference has both sides. `wander` is what had to be allowed.
pub type CurveBounds {
  pub readonly wander: Int,
  pub readonly steadiness: Steadiness,
  reference: Size,
  sides: List<[Envelope?; 2]>,
}

type Contradiction {}

// If no such clocks can explain the messages, this allows more and more wander until some can.
pub fn find(
  network: Network,
  tallies: [Tally],
  cluster: Cluster,
  tolerance: Tolerance,
  steady_for: SteadyFor,
) -> CurveBounds {
  // Unlike a corridor, envelopes that cross give no overlap to go by. And each try can take a pass
  // over every trail, so the increases grow faster than those for lines.
  var increase = tolerance.wander / 2 + 1
  tolerance.strain_until_bounded(
    tried => propagate(network, tallies, cluster, tried, steady_for),
    (_, _) => replace(edit increase, 4 * increase),
  )
}

fn propagate(
  network: Network,
  tallies: [Tally],
  cluster: Cluster,
  tolerance: Tolerance,
  steady_for: SteadyFor,
) -> CurveBounds {
  var bounds = CurveBounds {
    wander: tolerance.wander,
    steadiness: Steadiness(tolerance, steady_for),
    reference: cluster.outward[0],
    sides: List.filled(tallies.size, [none, none]),
  }

  for round in 0..rounds {
    // The sides take turns, so that a contradiction is met early.
    inward = cluster.route(:ceiling, round)
    for i, core in cluster.route(:floor, round) {
      bounds.narrow(core, :floor, network, tallies)
      bounds.narrow(inward[i], :ceiling, network, tallies)
    }
  }

  bounds
}

fn CurveBounds.narrow(edit self, core: Size, side: Side, network: Network, tallies: [Tally]) {
  points = network.bounding_points(
    core,
    side,
    :trail,
    tallies,
    (peer, time) => @bound_at(peer, side, time),
  )
  var found = Envelope(points, @steadiness)
  if @sides[core][Int(side.opposite())] is some(opposite) {
    Tally { first_time, last_time, resolution, .. } = tallies[core]
    found = found.extended(opposite, first_time, last_time + resolution)
    if found.crosses(opposite) { fail Contradiction {} }
  }

  @sides[core][Int(side)] = found
}

inline fn CurveBounds.bound_at(self, core: Size, side: Side, time: Int) -> Int? {
  if core == @reference { return 0 }
  envelope = try @sides[core][Int(side)]
  envelope.highest(time)
}

// The most that a piece of this core's correction can misplace an event.
pub fn CurveBounds.worst_error(self, core: Size, from: Point, to: Point, resolution: Int) -> Int {
  [some(floor), some(ceiling)] = @sides[core] else panic("a core in the cluster has both sides")
  too_late = floor.most_above(Point { ..from, y: -from.y }, Point { ..to, y: -to.y })
  too_early = ceiling.most_above(
    Point { ..from, x: from.x + resolution },
    Point { ..to, x: to.x + resolution },
  )

  // The event may have been at the end of its tick, and 3 more covers rounding.
  max(too_late, too_early + resolution) + 3
}
