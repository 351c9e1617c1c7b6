// What a core records, once its timestamps have been extended.

// A time on a core's own clock is at most this many nanoseconds, which is 13 days. That leaves room
// in an Int for offsets that add up along a chain of 256 cores.
pub const max_local_time = 1 << 50
pub const max_value = 1 << 62

pub type Core = u8
pub type LocalTime = Int where 0 <= it <= max_local_time
pub type Value = Int where 0 <= it <= max_value
pub type Kind = mark | send | receive

// A mark's value is a label, and it has no peer. A message's value is its number: each core counts
// the messages that it sends to each peer.
pub data Event { time: LocalTime, value: Value, kind: Kind, peer: Core = 0 }

// Whether these events include the send of this number to the peer, or its receive from the peer.
pub spec fn has_message(events: [Event], kind: Kind, peer: Core, number: Int) -> Bool {
  any event in events {
    event.kind == kind and event.peer == peer and event.value == number
  }
}

// Whether none of these events has an earlier time than one before it.
pub spec fn is_in_time_order(events: [Event]) -> Bool {
  every j, later in events {
    every i in 0..j { events[i].time <= later.time }
  }
}

// Whether the numbers of the sends to each peer go up, and so do those of the receives from it.
pub spec fn is_in_number_order(events: [Event]) -> Bool {
  every j, later in events {
    every i in 0..j {
      earlier = events[i]
      if earlier.kind is not :mark and earlier.kind == later.kind and earlier.peer == later.peer {
        earlier.value < later.value
      }
    }
  }
}
