// How the claims of each pass fit together.
part of mend

proof fn traffic_shows_exchanges(
  traffic: [survey.Traffic],
  traces: [TraceFile],
  counted: Census,
  core: Size,
) {
  require survey.has_counted(traffic, traces, counted),
    is_read_alike(traces, counted),
    core < traces.size
  claim network.has_exchanged(core, traffic) == has_exchanged(core, counted)

  prove every index, link in counted.links {
    (traffic[index].messages > 0)
      == any event in counted.recorded[link.receiver] { counted.is_matched(index, event) }
  }

  prove every sender in 0..traces.size {
    every receiver in 0..traces.size {
      counted.has_delivery(sender, receiver) == any link in traffic {
        link.messages > 0 and link.sender == sender and link.receiver == receiver
      }
    }
  } by {
    census.matches_are_deliveries(counted, sender, receiver)
  }
}

spec fn is_timeline_of(timeline: [Placed], counted: Census) -> Bool {
  order.is_timeline(timeline) and every placed in timeline { order.is_in_trace(placed, counted) }
}

spec fn is_entry_of(entry: Entry, placed: Placed, counted: Census) -> Bool {
  counted.tallies.get(placed.core) is some(tally)
    and entry.core == tally.core
    and entry.time == order.time_of(placed)
    and entry.index == placed.index
    and entry.event == placed.event
    and entry.shift == placed.shift
}

spec fn are_entries_of(entries: [Entry], timeline: [Placed], counted: Census) -> Bool {
  entries.size == timeline.size
    and every i, entry in entries { is_entry_of(entry, timeline[i], counted) }
}

spec fn is_channel_of(channel: Int, link: census.Link, counted: Census) -> Bool {
  counted.tallies.get(link.sender) is some(from)
    and counted.tallies.get(link.receiver) is some(to)
    and channel == audit.channel_between(from.core, to.core)
}

// Whether the first few links' channels end at their last sends, and no other channel has an end.
spec fn are_last_sends(last_sends: [Int], link_count: Int, counted: Census) -> Bool {
  if last_sends.size != audit.channel_count or link_count > counted.links.size { return false }
  every channel, last in last_sends {
    (every i in 0..link_count {
      if is_channel_of(channel, counted.links[i], counted) { last == counted.links[i].sent.last }
    })
      and (last == events.max_value
        or any i in 0..link_count { is_channel_of(channel, counted.links[i], counted) })
  }
}

spec fn Outlet.has_written(self, timeline: [Placed]) -> Bool {
  @written == timeline
    and are_entries_of(@audit.accepted, timeline, @census)
    and are_last_sends(@audit.last_sends, @census.links.size, @census)
}

spec fn Outlet.has_every_event(self) -> Bool {
  every tally in @census.tallies { audit.count_on(tally.core, @audit.accepted) == tally.events }
}

// Whether all three passes over the traces have found the same events.
spec fn Plan.has_same_events(self, traces: [TraceFile]) -> Bool {
  @was_read_alike and @census.is_replayed_by(traces) and @census.has_ends_of(traces)
}

// Whether the merge follows this plan, and each later stage has taken all that the last released.
spec fn Plan.has_stages(
  self,
  traces: [TraceFile],
  merging: Merge,
  smoothing: Window,
  stepping: Stepper,
) -> Bool {
  merging.is_in_step(traces)
    and identical(merging.census, @census)
    and merging.corrections == @fits.map(each_fit => each_fit.correction)
    and smoothing.added == merging.timeline
    and stepping.added == smoothing.output()
}

spec fn Plan.has_outlet(self, outlet: Outlet, stepping: Stepper) -> Bool {
  identical(outlet.census, @census) and outlet.has_written(stepping.output)
}

proof fn stages_keep_the_rules(
  plan: Plan,
  traces: [TraceFile],
  merging: Merge,
  smoothing: Window,
  stepping: Stepper,
) {
  require plan.has_stages(traces, merging, smoothing, stepping)
  claim if plan.census.is_replayed_by(traces) { is_timeline_of(stepping.output, plan.census) }
  claim if plan.census.is_replayed_by(traces) {
    every placed in stepping.output {
      stepper.is_on_step(order.time_of(placed), stepping.step)
        and order.is_recorded(placed, plan.census, merging.corrections)
    }
  }

  if plan.census.is_replayed_by(traces) {
    merge.merging_keeps_the_rules(merging, traces)
    window.smoothing_keeps_the_rules(smoothing)
    stepper.stepping_keeps_the_rules(stepping)
  }
}

proof fn entries_match_the_stages(
  plan: Plan,
  traces: [TraceFile],
  merging: Merge,
  smoothing: Window,
  stepping: Stepper,
  outlet: Outlet,
) {
  require plan.has_stages(traces, merging, smoothing, stepping), plan.has_outlet(outlet, stepping)

  // Each stage has come to its end.
  require if plan.has_same_events(traces) {
    every core, own in plan.census.recorded { order.count_on(core, merging.timeline) == own.size }
  }

  require smoothing.is_finished
  require if order.is_timeline(stepping.added) {
    every core: u8 {
      order.count_on(core, stepping.output) == order.count_on(core, stepping.added)
    }
  }

  claim if plan.census.is_replayed_by(traces) {
    every entry in outlet.audit.accepted {
      stepper.is_on_step(entry.time, stepping.step) and is_shifted_from_fit(entry, plan)
    }
  } by {
    stages_keep_the_rules(plan, traces, merging, smoothing, stepping)
    entries_keep_their_fits(outlet.audit.accepted, stepping.output, plan, merging.corrections)
  }

  claim if plan.has_same_events(traces) { outlet.has_every_event() } by {
    merge.merging_keeps_the_rules(merging, traces)
    window.smoothing_keeps_the_rules(smoothing)
    prove every core, tally in plan.census.tallies {
      audit.count_on(tally.core, outlet.audit.accepted) == tally.events
    } by {
      counts_agree(outlet.audit.accepted, stepping.output, plan.census, core)
    }
  }
}

proof fn entries_keep_their_fits(
  entries: [Entry],
  timeline: [Placed],
  plan: Plan,
  corrections: [correction.Correction],
) {
  require are_entries_of(entries, timeline, plan.census)
  require corrections == plan.fits.map(each_fit => each_fit.correction)
  require every placed in timeline { order.is_recorded(placed, plan.census, corrections) }
  claim every entry in entries { is_shifted_from_fit(entry, plan) }
}

// The audit knows a core by its number, and the merge by its position.
proof fn counts_agree(entries: [Entry], timeline: [Placed], counted: Census, core: Int) {
  require are_entries_of(entries, timeline, counted), 0 <= core < counted.tallies.size
  claim audit.count_on(counted.tallies[core].core, entries) == order.count_on(core, timeline)

  if entries.size > 0 {
    counts_agree(entries[..entries.size - 1], timeline[..entries.size - 1], counted, core)
  }
}

// The audit pairs two events by their cores and peers, and the merge by the link that each is on.
proof fn pairings_agree(
  send: Entry,
  receive: Entry,
  placed_send: Placed,
  placed_receive: Placed,
  counted: Census,
  last_sends: [Int],
) {
  require are_last_sends(last_sends, counted.links.size, counted)
  require is_entry_of(send, placed_send, counted), is_entry_of(receive, placed_receive, counted)
  require order.is_in_trace(placed_send, counted), order.is_in_trace(placed_receive, counted)
  claim if audit.has_to_follow(receive, send, last_sends) {
    order.has_to_follow(placed_receive, placed_send)
  }
}

proof fn timelines_pass_the_audit(
  timeline: [Placed],
  entries: [Entry],
  next: Entry,
  counted: Census,
  last_sends: [Int],
) {
  require are_last_sends(last_sends, counted.links.size, counted)
  require is_timeline_of(timeline, counted), entries.size < timeline.size
  require are_entries_of(entries, timeline[..entries.size], counted),
    is_entry_of(next, timeline[entries.size], counted)
  claim audit.may_come_next(entries, next, last_sends)

  spec placed = timeline[entries.size]
  prove every i, entry in entries {
    entry.time <= next.time
      and not audit.has_to_follow(entry, next, last_sends)
      and (entry.time < next.time or not audit.has_to_follow(next, entry, last_sends))
  } by {
    pairings_agree(entry, next, timeline[i], placed, counted, last_sends)
  }
}
