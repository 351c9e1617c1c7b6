// Replaces each core's straight line with a curve, for clocks whose rates may change.
import ./census { Tally }
import ./correction { Correction }
import ./curve { Curve, Grid }
import ./curve_bounds { CurveBounds }
import ./events
import ./fit { Bound, Fit }
import ./guess { Guess, doubt_at }
import ./hull { Point, slope_bits }
import ./network { Cluster, Network, Side }
import ./one_way
import ./steadiness { SteadyFor, Steadiness }
import ./tolerance { Tolerance }

const placing_rounds = 3
const settling_rounds = 3
const clearing_rounds = 2

// How long a piece may be, and the stretch that each hull of a trail covers.
pub fn longest_piece(steady_for: SteadyFor) -> Int { steady_for.ceil_div(4) }

// How far a one-way core's curve may be from its straight line. That's about how far the tolerance
// lets two corrections of one clock part, over the longest trace.
fn leeway_for(tallies: [Tally], tolerance: Tolerance, steady_for: SteadyFor) -> Size {
  longest = tallies.map(tally => tally.span()).max() else panic("there's a reference")
  drift = i128(longest) * tolerance.max_slope / ((1 << slope_bits) + tolerance.max_slope)
  wander = i128(tolerance.wander) * longest.ceil_div(steady_for)
  Int(min(2 * drift + 4 * wander, events.max_local_time))
}

type Follower {
  network: read Network,
  tallies: [Tally],
  straight_fits: [Fit],
  grids: [Grid],
  steadiness: Steadiness,
  leeway: Size,
  guesses: List<Guess?>,
}
  // No guess takes a one-way core further from its straight line than the leeway.
  claim @guesses.size == @straight_fits.size and every core, straight in @straight_fits {
    if straight is Fit { standing: :one_way(_), correction: :straight(line) }
        and @guesses[core] is some(guessed) {
      guessed.curve.is_within(@leeway, line)
    }
  }

// The straight fits give the groups, their references, and which cores can be bounded.
pub fn follow_clocks(
  network: Network,
  tallies: [Tally],
  straight_fits: [Fit],
  tolerance: Tolerance,
  steady_for: SteadyFor,
) -> List<Fit> {
  claim result.size == straight_fits.size and every core, found in result {
    was = straight_fits[core]
    if was.standing is :unaligned | :reference {
      found == was
    } else {
      found.standing is :bounded(_) | :one_way(_)
    }
  }

  grids = tallies.map(
    tally => Grid.covering(tally.first_time, tally.last_time, longest_piece(steady_for))
  )
  var fits = copy straight_fits
  for reference, straight in straight_fits {
    if straight.standing is not :reference { continue }
    cluster = network.cluster(reference)
    found = curve_bounds.find(network, tallies, cluster, tolerance, steady_for)
    var follower = Follower {
      network,
      tallies,
      straight_fits,
      grids,
      steadiness: found.steadiness,
      leeway: leeway_for(tallies, Tolerance { ..tolerance, wander: found.wander }, steady_for),
      guesses: List.filled(straight_fits.size, none),
    }

    follower.follow_cluster(cluster)
    follower.follow_rest_of_group(reference)
    for core, guessed in follower.guesses {
      correction = Correction.curved(guessed?.curve else continue)
      standing = match straight_fits[core].standing {
        :unaligned | :reference => continue
        :one_way(_) => fit.Standing.one_way(reference)
        :bounded(_) => :bounded(Bound {
          reference,
          errors: errors_of(correction, core, tallies[core], found),
          slopes: none,
          wander: found.wander,
          is_strained: found.wander > tolerance.wander,
        })
      }

      fits[core] = Fit { correction, standing }
    }
  }

  fits
}

fn errors_of(correction: Correction, core: Size, tally: Tally, found: CurveBounds) -> List<Int> {
  joins = correction.joins(tally.first_time, tally.last_time)
  List.filled_by(
    joins.size - 1,
    i => found.worst_error(core, joins[i], joins[i + 1], tally.resolution),
  )
}

// Going by floors alone makes each clock too early, by the latency of each link on its route. Going
// by ceilings makes it too late. So the truth is likely nearer the one with fewer links.
fn Follower.follow_cluster(edit self, cluster: Cluster) {
  (reference, others) = (cluster.outward[0], cluster.outward[1..])
  @place(reference, Guess.trusted(Curve(Grid { start: 0, spacing: 1, pieces: 1 }, [0, 0])))
  (earliest, latest) = (@one_sided_guesses(cluster, :floor), @one_sided_guesses(cluster, :ceiling))
  for core in others {
    (some(floor), some(ceiling)) = (earliest[core], latest[core]) else panic("it's in the cluster")
    (hops_out, hops_back) = cluster.hops(core)
    @place(
      core,
      Guess.trusted(guess.between(floor, ceiling, hops_out, hops_back, @steadiness).curve),
    )
  }

  @settle(others)
}

fn Follower.one_sided_guesses(self, cluster: Cluster, side: Side) -> List<Guess?> {
  var guesses = @guesses
  for round in 0..placing_rounds {
    for core in cluster.route(side, round) { guesses[core] = @guess_from(side, core, guesses) }
  }

  guesses
}

fn Follower.follow_rest_of_group(edit self, reference: Size) {
  clusters = one_way.clusters_to_place(@network, reference)
  for cluster in clusters {
    for _ in 0..placing_rounds {
      for core in cluster.outward { @place(core, @guess_among_neighbors(core)) }
    }

    @settle(cluster.outward)
  }

  one_way.make_room(clusters, reference, (cluster, side) => @push(cluster, side))
}

// Moves each core in turn to the middle of the room that its placed neighbors leave it.
fn Follower.settle(edit self, cores: [Size]) {
  for _ in 0..settling_rounds {
    for core in cores {
      @place(core, Guess.trusted(@guess_among_neighbors(core).curve))
    }
  }

  for _ in 0..clearing_rounds {
    for core in cores {
      (floor, ceiling) = (@points(:floor, core), @points(:ceiling, core))
      @place(core, Guess.trusted(guess.clear_of_both(floor, ceiling, @curve_of(core), @steadiness)))
    }
  }
}

// Moves a cluster clear of its messages with other clusters on this side, as far as its leeway
// allows. Unlike a line, a lone core's curve need only move where those messages are. Several cores
// go by one distance at all times, since moving each by itself would make them contradict each
// other.
fn Follower.push(edit self, cluster: Cluster, side: Side) {
  cores = cluster.outward
  if cores is [core] {
    @place(
      core,
      Guess.trusted(guess.clear_of(@points(side, core), side, @curve_of(core), @steadiness)),
    )
    return
  }

  shortfalls = cores.filter_map(core => @shortfall(core, side, peer => not cluster.has(peer)))
  var distance = i128(shortfalls.max() else return)

  // Smoothing only moves events later, so it mustn't get out of a cluster toward the reference.
  if side is :ceiling { distance += @most_smoothing_within(cluster) }
  if distance <= 0 { return }

  // No core can go further than from one edge of its leeway to the other.
  change = -side.sign * Int(min(distance, 2 * @leeway))
  for core in cores {
    @place(core, Guess.trusted(@curve_of(core).moved_by(change)))
  }
}

// A shift can grow at each core that it's passed through.
fn Follower.most_smoothing_within(self, cluster: Cluster) -> i128 {
  cluster.outward
    .filter_map(core => @shortfall(core, :ceiling, peer => cluster.has(peer)))
    .sum(shortfall => i128(max(shortfall, 0)))
}

// The most by which one of the core's messages with these peers arrives too soon, on this side.
// It's negative if they all have time to spare, and none if there are no such messages.
fn Follower.shortfall(self, core: Size, side: Side, counts: fn(Size) -> Bool) -> Int? {
  own = @curve_of(core)
  var most: Int? = none
  @network.each_message(core, side, :trail, (peer, own_time, peer_time) => {
    if not counts(peer) { return }
    shortfall = side.shortfall(own.convert(own_time), @curve_of(peer).convert(peer_time))
    most = max(most else shortfall, shortfall)
  })

  most
}

// Each guess is made from others, so the leeway is applied to all of them and not just the last.
fn Follower.place(edit self, core: Size, take guessed: Guess) {
  if @straight_fits[core] is Fit { standing: :one_way(_), correction: :straight(line) } {
    guessed.curve = guessed.curve.held_within(@leeway, line)
  }

  @guesses[core] = guessed
}

fn Follower.curve_of(self, core: Size) -> read Curve {
  @guesses[core]?.curve else panic("it has been placed")
}

fn Follower.guess_among_neighbors(self, core: Size) -> Guess {
  match take (@guess_from(:floor, core, @guesses), @guess_from(:ceiling, core, @guesses)) {
    (some(floor), some(ceiling)) => guess.between(floor, ceiling, 1, 1, @steadiness)
    (some(only), none) | (none, some(only)) => only
    (none, none) => panic("it has a placed neighbor")
  }
}

// A neighbor that's in a long silence is only a guess, so it's ignored wherever a surer one is
// near.
fn Follower.guess_from(self, side: Side, core: Size, guesses: [Guess?]) -> Guess? {
  grid = @grids[core]
  doubts = try @doubts_from(side, core, guesses)
  var points = List<Point>()
  @network.each_message(core, side, :trail, (peer, own_time, peer_time) => {
    neighbor = guesses[peer] else return
    if doubt_at(neighbor.curve.grid, neighbor.doubts, peer_time)
        <= doubt_at(grid, doubts, own_time) + 2 * grid.spacing {
      points.push(side.clearing_point(own_time, neighbor.curve.convert(peer_time)))
    }
  })

  Tally { first_time, last_time, .. } = @tallies[core]
  usual_slope = @straight_fits[core].correction.slope_between(first_time, last_time)
  Guess { curve: guess.along(points, side, grid, @steadiness, usual_slope), doubts }
}

// It's none if the core has no placed neighbor on this side.
fn Follower.doubts_from(self, side: Side, core: Size, guesses: [Guess?]) -> List<Int>? {
  (grid, unknown) = (@grids[core], 1 << 62)
  var doubts = List.filled(grid.pieces + 1, unknown)
  @network.each_message(core, side, :trail, (peer, own_time, peer_time) => {
    neighbor = guesses[peer] else return
    doubt = doubt_at(neighbor.curve.grid, neighbor.doubts, peer_time)
    (piece, into) = grid.locate(own_time)
    doubts[piece] = min(doubts[piece], doubt + into)
    doubts[piece + 1] = min(doubts[piece + 1], doubt + grid.spacing - into)
  })

  for i in 0..grid.pieces { doubts[i + 1] = min(doubts[i + 1], doubts[i] + grid.spacing) }
  for i in reverse 0..grid.pieces { doubts[i] = min(doubts[i], doubts[i + 1] + grid.spacing) }
  if doubts[0] == unknown { none } else { doubts }
}

fn Follower.points(self, side: Side, core: Size) -> List<Point> {
  var points = List<Point>()
  @network.each_message(core, side, :trail, (peer, own_time, peer_time) => {
    if @guesses[peer] is some(neighbor) {
      points.push(side.clearing_point(own_time, neighbor.curve.convert(peer_time)))
    }
  })

  points
}
