// The whole job: a census, a survey and a fit, and then a merge that's smoothed and audited.
part proofs/mend

import ./audit { Audit, Entry }
import ./bounds { Tolerance }
import ./census { Census, Tally }
import ./fit { Fit }
import ./merge { Merge, Placed }
import ./network { Network }
import ./survey
import ./trace_file { TraceFile }
import ./window { Capacity, Window }

// Once there's a plan, nothing in the traces can stop the timeline from being written.
pub type Plan { census: Census, fits: List<Fit>, matched_messages: Int }

// What smoothing did to a core's events.
pub data Smoothing { moved_events: Int = 0, largest_shift: Int = 0 }

pub data CoreSummary { tally: Tally, fit: Fit, smoothing: Smoothing }
pub data Summary { cores: List<CoreSummary>, matched_messages: Int }

// Whether the latest pass over the traces found the events that the census did.
spec fn is_read_alike(traces: [TraceFile], counted: Census) -> Bool {
  traces.size == counted.recorded.size
    and every core, trace in traces { trace.passed == counted.recorded[core] }
}

spec fn has_exchanged(core: Size, counted: Census) -> Bool {
  any other in 0..counted.tallies.size {
    other != core and (counted.has_delivery(core, other) or counted.has_delivery(other, core))
  }
}

pub fn make_plan(
  edit traces: [TraceFile],
  tolerance: Tolerance,
  backlog_limit: survey.BacklogLimit = survey.max_backlog_per_link,
) -> Plan {
  proved require trace_file.has_distinct_cores(traces)
  claim if succeeds {
    result.fits.size == traces.size
      and result.census.tallies.size == traces.size
      and every trace in traces { trace.is_at_end() }
  }

  // A core is unaligned exactly when no message passed between it and another core.
  claim if succeeds and is_read_alike(traces, result.census) {
    every core, fit in result.fits {
      (fit.standing is :unaligned) == not has_exchanged(core, result.census)
    }
  }

  // No traces are accepted whose receives wait on each other.
  claim if succeeds and is_read_alike(traces, result.census) { result.census.has_no_deadlock() }

  counted = census.take_census(edit traces)
  traffic = survey.survey_traffic(edit traces, counted, backlog_limit)
  prove every core in 0..traces.size {
    if is_read_alike(traces, counted) {
      network.has_exchanged(core, traffic) == has_exchanged(core, counted)
    }
  } by {
    traffic_shows_exchanges(traffic, traces, counted, core)
  }

  fits = fit.fit_clocks(Network(traces.size, traffic), counted.tallies, tolerance)
  Plan { census: counted, fits, matched_messages: traffic.sum(link => link.messages) }
}

// Passes each entry of the timeline to `write`, in order.
pub fn Plan.write_timeline<E>(
  self,
  edit traces: [TraceFile],
  capacity: Capacity,
  write: fn(Entry) fails E,
) -> Summary {
  tallies = @census.tallies
  var window = Window(capacity, @census.links.size)
  var outlet = Outlet {
    tallies,
    audit: Audit(),
    smoothings: List.filled(tallies.size, Smoothing {}),
  }

  lines = @fits.map(each_fit => each_fit.line)
  var merging = Merge.start(edit traces, @census, lines)
  while merging.next(edit traces) is some(placed) {
    window.add(placed)
    outlet.release(window.released(), write)
  }

  window.finish()
  outlet.release(window.released(), write)
  if tallies.any(tally => outlet.audit.count(tally.core) != tally.events) {
    panic("the timeline is missing some events")
  }

  cores = List.filled_by(tallies.size, i => {
    CoreSummary { tally: tallies[i], fit: @fits[i], smoothing: outlet.smoothings[i] }
  })

  Summary { cores, matched_messages: @matched_messages }
}

type Outlet { tallies: [Tally], audit: Audit, smoothings: List<Smoothing> }

inline fn Outlet.release<E>(edit self, released: [Placed], write: fn(Entry) fails E) {
  for placed in released {
    Placed { index, event, shift, .. } = placed
    entry = Entry { time: placed.time(), core: @tallies[placed.core].core, index, event, shift }
    if not @audit.accept(entry) { panic("an event was about to be written out of order") }
    write(entry)

    edit smoothing = @smoothings[placed.core]
    smoothing.moved_events += Int(shift > 0)
    smoothing.largest_shift = max(smoothing.largest_shift, shift)
  }
}

// The most that any of the core's times on the timeline can differ from what its reference's clock
// really showed. It's none if the messages set no such limit.
pub fn CoreSummary.uncertainty(self) -> Int? {
  match @fit.standing {
    :reference => @tally.resolution + @smoothing.largest_shift
    :bounded(bound) => bound.error + @smoothing.largest_shift
    :one_way(_) | :unaligned => none
  }
}
