import ./network { network_of }

// Core 1 leads to core 0 through core 2. Core 0 leads to core 3, and that to the cluster of 4
// and 5.
test "clusters are placed by their evidence, and pushed away from the reference" {
  links = network_of([(1, 2, 1), (2, 0, 2), (0, 3, 4), (3, 5, 3), (4, 5, 1), (5, 4, 1)])
  clusters = clusters_to_place(links, 0)
  expect clusters.map(cluster => cluster.outward) == [[3], [5, 4], [2], [1]]

  var pushes = List<(Size, Side)>()
  make_room(clusters, 0, (cluster, side) => pushes.push((cluster.outward[0], side)))
  expect pushes == [(2, :ceiling), (1, :ceiling), (3, :floor), (5, :floor)]
}
