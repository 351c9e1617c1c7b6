// Bounds the straight line that each clock in the reference's cluster can have, if its rate is
// steady.
//
// A message can't arrive before it's sent, so the earliest that its send can be is a floor for the
// receiver's clock, and the latest that its receive can be is a ceiling for the sender's. Passing
// these from core to core uses every route, so even a ring of one-way links gets both bounds.
import ./census { Tally }
import ./corridor { Corridor }
import ./hull { Point, Slope, Slopes, slope_bits }
import ./network { Cluster, Network }
import ./tolerance { Tolerance }

// The bounds are true after every round. Later rounds only tighten them, and by less each time.
const max_rounds = 4

// There's a corridor for each core in the cluster. `wander` is what had to be allowed to get them.
pub data LineBounds { corridors: List<Corridor?>, wander: Int }

type Contradiction { overlap: Int }

// If no steady clocks can explain the messages, this allows more and more wander until some can.
pub fn find(
  network: Network,
  tallies: [Tally],
  cluster: Cluster,
  tolerance: Tolerance,
) -> LineBounds {
  tolerance.strain_until_bounded(
    tried => propagate(network, tallies, cluster, tried),
    (wander, contradiction) => {
      // Each link of a round trip takes up some of the overlap, so start low.
      max(wander / 2, contradiction.overlap.ceil_div(4 * cluster.outward.size))
    },
  )
}

fn propagate(
  network: Network,
  tallies: [Tally],
  cluster: Cluster,
  tolerance: Tolerance,
) -> LineBounds {
  var corridors: List<Corridor?> = List.filled(tallies.size, none)
  origin = Point { x: 0, y: 0 }
  corridors[cluster.outward[0]] = Corridor([origin], [origin], Slopes.within(0))

  // Going outward gives every core a floor, and going inward gives it a ceiling.
  order = cluster.outward[1..] + cluster.inward[1..]
  for _ in 0..max_rounds {
    for core in order {
      narrowed = corridor_of(core, network, tallies, corridors, tolerance)
      if narrowed.overlap > 0 { fail Contradiction { overlap: narrowed.overlap } }
      corridors[core] = narrowed
    }
  }

  LineBounds { corridors, wander: tolerance.wander }
}

fn corridor_of(
  core: Size,
  network: Network,
  tallies: [Tally],
  corridors: [Corridor?],
  tolerance: Tolerance,
) -> Corridor {
  // Both clocks may have strayed from their lines.
  stray = tolerance.mutual_wander()
  floor = network.bounding_points(core, :floor, :hull, tallies, (peer, time) => {
    sender = try corridors[peer]
    stray - try sender.lowest(time)
  })

  ceiling = network.bounding_points(core, :ceiling, :hull, tallies, (peer, time) => {
    receiver = try corridors[peer]
    stray + try receiver.highest(time)
  })

  Corridor(floor, ceiling, Slopes.within(tolerance.max_slope))
}
