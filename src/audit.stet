// Checks each entry of the timeline just before it's written. It shares nothing with the code that
// orders events, so a mistake there stops the run and can't produce a wrong order.
import ./events { Core, Event }

// A line of the timeline. `index` is the event's position in its core's trace, and `shift` is how
// far smoothing moved it.
pub data Entry { time: Int, core: Core, index: Int, event: Event, shift: Int }

// What's been seen of the messages from one core to another.
data Channel {
  highest_received: Int = -1,
  latest_send_time: Int = Int.min_value(),
  lowest_sent_then: Int = Int.max_value(),
}

spec fn is_same_message(send: Entry, receive: Entry) -> Bool {
  has_to_follow(receive, send) and send.event.value == receive.event.value
}

// Messages don't overtake each other, so a receive follows the earlier sends to it as well.
pub spec fn has_to_follow(receive: Entry, send: Entry) -> Bool {
  send.event.kind is :send
    and receive.event.kind is :receive
    and send.event.peer == receive.core
    and receive.event.peer == send.core
    and send.event.value <= receive.event.value
}

pub spec fn may_come_next(entries: [Entry], next: Entry) -> Bool {
  next.index == count_on(next.core, entries) and every entry in entries {
    entry.time <= next.time
      and not has_to_follow(entry, next)
      and (entry.time < next.time or not has_to_follow(next, entry))
  }
}

pub type Audit {
  counts: [Int; 256] = [0; 256],
  now: Int = Int.min_value(),
  channels: List<Channel>,
  pub readonly accepted: ProofOnly<List<Entry>> = proof_only([]),
} where channels.size == 256 * 256
  // Every receive is later than its send.
  claim every send in @accepted {
    every receive in @accepted {
      if is_same_message(send, receive) { send.time < receive.time }
    }
  }

  // The timeline never runs backward.
  claim every i in 1..@accepted.size { @accepted[i - 1].time <= @accepted[i].time }

  // Each core's events are numbered 0, 1, 2 and so on, with none skipped or repeated.
  claim every i, entry in @accepted { entry.index == count_on(entry.core, @accepted[..i]) }
  claim every core: Core { @counts[core] == count_on(core, @accepted) }

  // The summaries cover everything that's been accepted.
  claim every entry in @accepted { entry.time <= @now and is_covered(entry, @channels) }
  claim every channel in @channels { channel.latest_send_time <= @now }

  // And they cover nothing else.
  claim @now == Int.min_value() or any entry in @accepted { entry.time == @now }
  claim every index, channel in @channels { is_witnessed(channel, index, @accepted) }

spec fn is_witnessed(channel: Channel, index: Int, entries: [Entry]) -> Bool {
  has_receive = channel.highest_received == -1 or any entry in entries {
    entry.event.kind is :receive
      and channel_of(entry) == index
      and entry.event.value == channel.highest_received
  }

  has_send = (channel.lowest_sent_then == Int.max_value()
      and channel.latest_send_time == Int.min_value())
    or any entry in entries {
      entry.event.kind is :send
        and channel_of(entry) == index
        and entry.time == channel.latest_send_time
        and entry.event.value == channel.lowest_sent_then
    }

  has_receive and has_send
}

pub spec fn count_on(core: Core, entries: [Entry]) -> Int {
  entries.count(entry => entry.core == core)
}

spec fn is_covered(entry: Entry, channels: [Channel]) -> Bool {
  channel = channels.get(channel_of(entry)) else return false
  match entry.event.kind {
    :mark => true
    :send => entry.time < channel.latest_send_time
      or (entry.time == channel.latest_send_time and entry.event.value >= channel.lowest_sent_then)
    :receive => entry.event.value <= channel.highest_received
  }
}

fn channel_of(entry: Entry) -> Size {
  (core, peer) = (Int(entry.core), Int(entry.event.peer))
  if entry.event.kind is :send { 256 * core + peer } else { 256 * peer + core }
}

pub fn Audit.new() -> Audit {
  claim result.accepted.size == 0

  Audit { channels: List.filled(256 * 256, Channel {}) }
}

// Returns false if the entry can't come next.
pub fn Audit.accept(edit self, entry: Entry) -> Bool {
  claim @accepted == if result { old @accepted + [entry] } else { old @accepted }
  claim result == may_come_next(old @accepted, entry)

  if entry.time < @now or entry.index != @counts[entry.core] { return false }
  number = entry.event.value
  edit channel = @channels[channel_of(entry)]
  match entry.event.kind {
    :mark => {}
    :send => {
      if number <= channel.highest_received { return false }
      if entry.time > channel.latest_send_time or number < channel.lowest_sent_then {
        channel.lowest_sent_then = number
      }

      channel.latest_send_time = entry.time
    }
    :receive => {
      if entry.time == channel.latest_send_time and number >= channel.lowest_sent_then {
        return false
      }

      channel.highest_received = max(channel.highest_received, number)
    }
  }

  @now = entry.time
  @counts[entry.core] += 1
  @accepted = proof_only(@accepted + [entry])
  true
}

pub fn Audit.count(self, core: Core) -> Int {
  claim result == count_on(core, @accepted)

  @counts[core]
}
