// Checks each entry of the timeline just before it's written. It shares nothing with the code that
// orders events, so a mistake there stops the run and can't produce a wrong order.
import ./events { Core, Event }

// A line of the timeline. `index` is the event's position in its core's trace, and `shift` is how
// far smoothing and the step moved it.
pub data Entry { time: Int, core: Core, index: Int, event: Event, shift: Int }

pub const channel_count = 256 * 256

// What's been seen of the messages from one core to another.
data Channel {
  highest_received: Int = -1,
  latest_send_time: Int = Int.min_value(),
  lowest_sent_then: Int = Int.max_value(),
}

spec fn is_same_message(send: Entry, receive: Entry) -> Bool {
  are_opposite_ends(send, receive) and send.event.value == receive.event.value
}

spec fn are_opposite_ends(send: Entry, receive: Entry) -> Bool {
  send.event.kind is :send
    and receive.event.kind is :receive
    and send.event.peer == receive.core
    and receive.event.peer == send.core
}

// Whether this message was sent after its sender's trace ended.
spec fn is_past_the_end(entry: Entry, last_sends: [Int]) -> Bool {
  last_sends.get(channel_of(entry)) is some(last) and entry.event.value > last
}

// Messages don't overtake each other, so a receive follows the earlier sends to it as well.
pub spec fn has_to_follow(receive: Entry, send: Entry, last_sends: [Int]) -> Bool {
  are_opposite_ends(send, receive)
    and send.event.value <= receive.event.value
    and not is_past_the_end(receive, last_sends)
}

pub spec fn may_come_next(entries: [Entry], next: Entry, last_sends: [Int]) -> Bool {
  if next.event.kind is :send and is_past_the_end(next, last_sends) { return false }
  next.index == count_on(next.core, entries) and every entry in entries {
    entry.time <= next.time
      and not has_to_follow(entry, next, last_sends)
      and (entry.time < next.time or not has_to_follow(next, entry, last_sends))
  }
}

pub type Audit {
  counts: [Int; 256] = [0; 256],
  now: Int = Int.min_value(),
  channels: List<Channel>,
  pub readonly last_sends: List<Int>,
  pub readonly accepted: ProofOnly<List<Entry>> = proof_only([]),
} where channels.size == channel_count and last_sends.size == channel_count
  // Every receive is later than its send.
  claim every send in @accepted {
    every receive in @accepted {
      if is_same_message(send, receive) { send.time < receive.time }
    }
  }

  // The timeline never runs backward.
  claim every i in 1..@accepted.size { @accepted[i - 1].time <= @accepted[i].time }

  // Each core's events are numbered 0, 1, 2 and so on, with none skipped or repeated.
  claim every i, entry in @accepted { entry.index == count_on(entry.core, @accepted[..i]) }
  claim every core: Core { @counts[core] == count_on(core, @accepted) }

  // The summaries cover everything that's been accepted.
  claim every entry in @accepted {
    entry.time <= @now and is_covered(entry, @channels, @last_sends)
  }
  claim every channel in @channels { channel.latest_send_time <= @now }

  // And they cover nothing else.
  claim @now == Int.min_value() or any entry in @accepted { entry.time == @now }
  claim every index, channel in @channels { is_witnessed(channel, index, @accepted) }
  claim every index, channel in @channels {
    channel.highest_received <= max(@last_sends[index], -1)
  }

spec fn is_witnessed(channel: Channel, index: Int, entries: [Entry]) -> Bool {
  has_receive = channel.highest_received == -1 or any entry in entries {
    entry.event.kind is :receive
      and channel_of(entry) == index
      and entry.event.value == channel.highest_received
  }

  has_send = (channel.lowest_sent_then == Int.max_value()
      and channel.latest_send_time == Int.min_value())
    or any entry in entries {
      entry.event.kind is :send
        and channel_of(entry) == index
        and entry.time == channel.latest_send_time
        and entry.event.value == channel.lowest_sent_then
    }

  has_receive and has_send
}

pub spec fn count_on(core: Core, entries: [Entry]) -> Int {
  entries.count(entry => entry.core == core)
}

spec fn is_covered(entry: Entry, channels: [Channel], last_sends: [Int]) -> Bool {
  if is_past_the_end(entry, last_sends) { return entry.event.kind is not :send }
  channel = channels.get(channel_of(entry)) else return false
  match entry.event.kind {
    :mark => true
    :send => entry.time < channel.latest_send_time
      or (entry.time == channel.latest_send_time and entry.event.value >= channel.lowest_sent_then)
    :receive => entry.event.value <= channel.highest_received
  }
}

pub fn channel_between(sender: Core, receiver: Core) -> Size { 256 * Int(sender) + receiver }

fn channel_of(entry: Entry) -> Size {
  (core, peer) = (entry.core, entry.event.peer)
  if entry.event.kind is :send { channel_between(core, peer) } else { channel_between(peer, core) }
}

// `last_sends` has the highest number that may be sent on each channel. A higher send is refused,
// so a wrong limit can't let a receive come too soon.
pub fn Audit.new(take last_sends: List<Int>) -> Audit {
  require last_sends.size == channel_count
  claim result.accepted.size == 0 and result.last_sends == old last_sends

  Audit { channels: List.filled(channel_count, Channel {}), last_sends }
}

// Returns false if the entry can't come next.
pub fn Audit.accept(edit self, entry: Entry) -> Bool {
  claim @accepted == if result { old @accepted + [entry] } else { old @accepted }
  claim result == may_come_next(old @accepted, entry, @last_sends)
  claim @last_sends == old @last_sends

  if entry.time < @now or entry.index != @counts[entry.core] { return false }
  number = entry.event.value
  edit channel = @channels[channel_of(entry)]
  last_send = @last_sends[channel_of(entry)]
  match entry.event.kind {
    :mark => {}
    :receive if number > last_send => {}
    :send => {
      if number <= channel.highest_received or number > last_send { return false }
      if entry.time > channel.latest_send_time or number < channel.lowest_sent_then {
        channel.lowest_sent_then = number
      }

      channel.latest_send_time = entry.time
    }
    :receive => {
      if entry.time == channel.latest_send_time and number >= channel.lowest_sent_then {
        return false
      }

      channel.highest_received = max(channel.highest_received, number)
    }
  }

  @now = entry.time
  @counts[entry.core] += 1
  @accepted = proof_only(@accepted + [entry])
  true
}

pub fn Audit.count(self, core: Core) -> Int {
  claim result == count_on(core, @accepted)

  @counts[core]
}
