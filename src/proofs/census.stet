// What the census's loops keep true.
part of census

spec fn covers_all(seen: ByPeer<Numbers>, events: [Event]) -> Bool {
  is_in_number_order(events) and every peer: Core {
    covers(seen.outgoing[peer], events, :send, peer)
      and covers(seen.incoming[peer], events, :receive, peer)
  }
}

spec fn are_distinct(tallies: [Tally]) -> Bool {
  every i, a in tallies {
    every j, b in tallies { i == j or a.core != b.core }
  }
}

// Whether each link can be found from both of its ends, and from nowhere else.
spec fn is_indexed(links: [Link], indexes: [ByPeer<u16>], tallies: [Tally]) -> Bool {
  if indexes.size != tallies.size or not are_distinct(tallies) { return false }
  is_found = every index, link in links {
    link.sender < tallies.size
      and link.receiver < tallies.size
      and indexes[link.sender].outgoing[tallies[link.receiver].core] is some(a)
      and a == index
      and indexes[link.receiver].incoming[tallies[link.sender].core] is some(b)
      and b == index
  }

  is_found and every core, own in indexes {
    every peer: Core {
      (if own.outgoing[peer] is some(index) {
        index < links.size
          and links[index].sender == core
          and tallies[links[index].receiver].core == peer
      })
        and (if own.incoming[peer] is some(index) {
          index < links.size
            and links[index].receiver == core
            and tallies[links[index].sender].core == peer
        })
    }
  }
}

// Whether these are the links of all the pairs of cores that come before the given pair.
spec fn has_links_before(
  sender: Int,
  receiver: Int,
  links: [Link],
  indexes: [ByPeer<u16>],
  tallies: [Tally],
  numbers: [ByPeer<Numbers>],
) -> Bool {
  if numbers.size != tallies.size or not is_indexed(links, indexes, tallies) { return false }
  are_right = every link in links {
    (link.sender < sender or (link.sender == sender and link.receiver < receiver))
      and numbers[link.sender].outgoing[tallies[link.receiver].core] == link.sent
      and numbers[link.receiver].incoming[tallies[link.sender].core] == link.received
  }

  are_right and every i, from in tallies {
    every j, to in tallies {
      if (i < sender or (i == sender and j < receiver))
          and numbers[i].outgoing[to.core] is not none
          and numbers[j].incoming[from.core] is not none {
        indexes[i].outgoing[to.core] is not none
      }
    }
  }
}
