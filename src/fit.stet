// Chooses a straight line for each core's clock, and says how far it can be trusted.
part proofs/fit

import ./census { Tally }
import ./correction { Correction }
import ./corridor { Corridor, Line }
import ./hull { Point, Slope, Slopes, slope_bits }
import ./line_bounds
import ./network { Cluster, Network, Side }
import ./one_way
import ./tolerance { Tolerance }

const settling_rounds = 4

pub type Standing =
  | unaligned                 // it exchanged no messages, and keeps its own clock
  | reference                 // the others in its group are put on its clock
  | one_way(reference: Size)  // messages don't go both to the reference and back
  | bounded(Bound)

// `errors` limits how far each piece of the correction puts any event from its true time, in
// nanoseconds. That holds if no clock strays from a steady rate by more than `wander`. A bound is
// strained if the wander that the user allowed wasn't enough, and then it's only an estimate. A
// clock whose rate may change has no `slopes`.
pub data Bound {
  reference: Size,
  errors: List<Int>,
  slopes: Slopes?,
  wander: Int,
  is_strained: Bool,
}

// A clock is never given a rate that its bounds rule out.
pub data Fit { correction: Correction, standing: Standing } where allows(standing, correction)

fn allows(standing: Standing, correction: Correction) -> Bool {
  :bounded(Bound { slopes: some(slopes), .. }) = standing else return true
  correction is :straight(line) and slopes.low <= line.slope <= slopes.high
}

// A straight part of a core's correction. Each end is a time on the core's own clock, and the
// offset there. `uncertainty` is that of its events before smoothing, and is none if there's no
// limit.
pub data Piece { from: Point, to: Point, uncertainty: Int? }

// They run from the core's first event to its last.
pub fn Fit.pieces(self, tally: Tally) -> List<Piece> {
  claim result.is_empty() == (tally.events == 0)
  claim every i in 1..result.size { result[i].from == result[i - 1].to }
  claim if result.first() is some(first) { first.from.x == tally.first_time }
  claim if result.last() is some(last) { last.to.x == tally.last_time }

  if tally.events == 0 { return [] }
  ends = @correction.joins(tally.first_time, tally.last_time)
  List.filled_by(ends.size - 1, i => {
    uncertainty: Int? = match @standing {
      :reference => tally.resolution
      :bounded(bound) => bound.errors[i]
      :one_way(_) | :unaligned => none
    }

    Piece { from: ends[i], to: ends[i + 1], uncertainty }
  })
}

pub type Ppm = Int where 0 <= it <= 100_000

// A clock that's slow by some fraction needs a slightly larger correction than one that's fast.
pub fn slope_for_drift(ppm: Ppm) -> Slope { Int((i128(ppm) << slope_bits) / (1_000_000 - ppm)) + 1 }

type Fitter {
  network: read Network,
  tallies: [Tally],
  tolerance: Tolerance,
  allowed_slopes: List<Slopes>,
  lines: List<Line?>,
  standings: List<Standing>,
}

pub fn fit_clocks(network: Network, tallies: [Tally], tolerance: Tolerance) -> List<Fit> {
  require network.outgoing.size == tallies.size
  claim result.size == tallies.size
  claim every core, fit in result { (fit.standing is :unaligned) == network.is_isolated(core) }

  claim every fit in result {
    if fit.standing is :unaligned { fit.correction == :straight(Line {}) }
  }

  // Cores that are joined by messages make a group. The lowest core of its largest cluster is its
  // reference, since only the cores in that cluster can be bounded.
  cluster_sizes = List.filled_by(tallies.size, core => network.cluster(core).outward.size)
  candidates = List.filled_by(tallies.size, core => core).sorted_by(core => -cluster_sizes[core])

  var fitter = Fitter {
    network,
    tallies,
    tolerance,
    allowed_slopes: List.filled(tallies.size, Slopes.within(tolerance.max_slope)),
    lines: List.filled(tallies.size, none),
    standings: List.filled(tallies.size, :unaligned),
  }

  for done, core in candidates {
    invariant every tried in candidates[..done] {
      tried < tallies.size
        and (fitter.lines[tried] is not none or fitter.network.is_isolated(tried))
    }

    if fitter.lines[core] is none and not fitter.network.is_isolated(core) {
      fitter.fit_cluster(core)
      fitter.fit_rest_of_group(core)
    }
  }

  // Only an unaligned core has no line, and it keeps its own clock.
  List.filled_by(tallies.size, core => {
    Fit { correction: :straight(fitter.lines[core] else Line {}), standing: fitter.standings[core] }
  })
}

fn Fitter.fit_cluster(edit self, reference: Size) {
  proved require @is_settled(), reference < @lines.size, not @network.is_isolated(reference)
  claim @is_settled() and @keeps_lines_of(old self) and @lines[reference] is not none

  cluster = @network.cluster(reference)
  found = line_bounds.find(@network, @tallies, cluster, @tolerance)
  others = cluster.outward[1..]
  corridors = others.map(core => found.corridors[core] else panic("the cluster is bounded"))

  @lines[reference] = Line {}
  for i, core in others {
    invariant @keeps_lines_of(old self)
      and @lines[reference] is not none
      and @standings == old @standings
    invariant every other, line in @lines {
      line is none or (old @lines)[other] is not none or other == reference or others.has(other)
    }

    // Each link's latency loosens a bound, so the truth is likely nearer the one with fewer links.
    (hops_out, hops_back) = cluster.hops(core)
    @lines[core] = corridors[i].dividing_line(hops_out, hops_back)
    @allowed_slopes[core] = corridors[i].slopes
  }

  @settle(others)

  mutual_wander = Tolerance { ..@tolerance, wander: found.wander }.mutual_wander()
  @standings[reference] = :reference
  for i, core in others {
    invariant every other, standing in @standings {
      (standing is :unaligned)
        == ((old @standings)[other] is :unaligned
          and other != reference
          and not others[..i].has(other))
    }

    @standings[core] = :bounded(Bound {
      reference,
      errors: [worst_error(@line_of(core), corridors[i], @tallies[core]) + mutual_wander],
      slopes: corridors[i].slopes,
      wander: found.wander,
      is_strained: found.wander > @tolerance.wander,
    })
  }
}

// Two lines are furthest apart at an end, so only the first and last events need to be tried.
fn worst_error(line: Line, corridor: Corridor, tally: Tally) -> Int {
  var worst = 0
  for time in [tally.first_time, tally.last_time] {
    lowest = corridor.lowest(time) else panic("a core in the cluster has a floor")
    highest = corridor.highest(time) else panic("a core in the cluster has a ceiling")
    worst = max(worst, max(line.offset_at(time) - lowest, highest - line.offset_at(time)))
  }

  // The event may have been at the end of its tick, and 2 more covers rounding.
  worst + Line { slope: corridor.slopes.high }.convert(tally.resolution) + 2
}

fn Fitter.fit_rest_of_group(edit self, reference: Size) {
  proved require @is_settled()
  claim @is_settled() and @keeps_lines_of(old self)

  clusters = one_way.clusters_to_place(@network, reference)
  for cluster in clusters {
    invariant @is_settled() and @keeps_lines_of(old self)

    @settle(cluster.outward)
    for core in cluster.outward { @standings[core] = :one_way(reference) }
  }

  one_way.make_room(clusters, reference, (cluster, side) => {
    invariant @is_settled() and @keeps_lines_of(old self)

    @push(cluster, side)
  })
}

// Moves all of a cluster's lines by one distance, which is as far as its messages on this side
// need.
fn Fitter.push(edit self, cluster: Cluster, side: Side) {
  proved require @is_settled()
  claim @is_settled() and @keeps_lines_of(old self)

  change = -side.sign * @shortfall(cluster, side)
  for core in cluster.outward {
    line = @line_of(core)
    @lines[core] = Line { ..line, offset: line.offset + change }
  }
}

// The most by which one of the cluster's messages with another arrives too soon, on this side.
fn Fitter.shortfall(self, cluster: Cluster, side: Side) -> Int {
  var most = 0
  for core in cluster.outward {
    @network.each_message(core, side, :hull, (peer, own_time, peer_time) => {
      (own, theirs) = (@line_of(core).convert(own_time), @line_of(peer).convert(peer_time))
      shortfall = side.shortfall(own, theirs)
      if shortfall > most and not cluster.has(peer) { most = shortfall }
    })
  }

  most
}

fn Fitter.line_of(self, core: Size) -> Line { @lines[core] else panic("it has been placed") }

// Moves each core in turn to the middle of the room that its placed neighbors leave it.
fn Fitter.settle(edit self, cores: [Size]) {
  claim @keeps_lines_of(old self) and @standings == old @standings
  claim every core, line in @lines {
    (line is not none) == (cores.has(core) or (old @lines)[core] is not none)
  }

  for _ in 0..settling_rounds {
    for core in cores { @lines[core] = @room_among_neighbors(core).middle() }
  }
}

fn Fitter.room_among_neighbors(self, core: Size) -> Corridor {
  Corridor(@points(:floor, core), @points(:ceiling, core), @allowed_slopes[core])
}

fn Fitter.points(self, side: Side, core: Size) -> List<Point> {
  var points = List<Point>()
  @network.each_message(core, side, :hull, (peer, own_time, peer_time) => {
    if @lines[peer] is some(line) {
      points.push(side.clearing_point(own_time, line.convert(peer_time)))
    }
  })

  points
}
