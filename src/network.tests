// Each link is a sender, a receiver and a count of messages.
pub fn network_of(links: [(Size, Size, Int)]) -> Network {
  Network(6, links.map(((sender, receiver, messages)) => Traffic { sender, receiver, messages }))
}

test "a cluster has the cores that messages reach and return from" {
  network = network_of([(0, 1, 1), (1, 2, 1), (2, 3, 1), (3, 1, 1), (3, 4, 1)])
  cluster = network.cluster(1)
  expect cluster.outward == [1, 2, 3] and cluster.inward == [1, 3, 2]
  expect cluster.hops(2) == (1, 2)
  expect network.cluster(0).outward == [0] and network.cluster(0).inward == [0]
}

test "messages to itself, or that were never matched, leave a core isolated" {
  network = network_of([(0, 0, 9), (0, 1, 0), (2, 3, 5), (3, 2, 7), (4, 3, 1)])
  expect List.filled_by(6, core => network.is_isolated(core))
    == [true, true, false, false, false, true]
  expect network.messages_with(3, other => other == 2) == 12
}
