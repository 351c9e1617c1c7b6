// The order in which a group's one-way clusters are placed, and then moved apart. It's the same for
// lines and for curves, though `fit` and `follow` each have their own way to place or move one.
import ./network { Cluster, Network, Side }

// The group's clusters, other than the reference's own. Each has the best evidence of those that
// are left, once the ones before it have been placed.
pub fn clusters_to_place(network: Network, reference: Size) -> List<Cluster> {
  claim every cluster in result {
    every core in cluster.outward {
      core < network.outgoing.size and not network.is_isolated(core)
    }
  }

  var clusters = List<Cluster>(), is_placed = List.filled(network.outgoing.size, false)
  for core in network.cluster(reference).outward { is_placed[core] = true }
  while network.best_known(core => is_placed[core]) is some(next) {
    cluster = network.cluster(next)
    for core in cluster.outward { is_placed[core] = true }
    clusters.push(cluster)
  }

  clusters
}

// A cluster that was placed between two others may have had no room. So this works away from the
// reference, moving the clusters that lead to it earlier, and then the rest later. `push` moves one
// clear of its messages with other clusters on that side.
pub fn make_room(take clusters: List<Cluster>, reference: Size, push: fn(Cluster, Side)) {
  clusters.sort_by_int(cluster => cluster.reach_count())
  for cluster in clusters {
    if cluster.reaches(reference) { push(cluster, :ceiling) }
  }

  // A line that leads to the reference is clear on both sides by now, since all its senders have
  // moved. A curve may not be, if their leeway stopped them. But moving it later would only pass
  // the contradiction on toward the reference.
  for cluster in reverse clusters {
    if not cluster.reaches(reference) { push(cluster, :floor) }
  }
}
