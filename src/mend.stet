// The whole job: a census, a survey and a fit, and then a merge that's smoothed, put on steps and
// audited.
part proofs/mend

import ./audit { Audit, Entry }
import ./census { Census, Tally }
import ./correction
import ./events
import ./fit { Fit, Piece }
import ./follow
import ./merge { Merge, Placed }
import ./network { Network }
import ./order
import ./steadiness { SteadyFor }
import ./stepper { Stepper }
import ./survey
import ./tolerance { Tolerance }
import ./trace_file { TraceFile }
import ./window { Capacity, Window }

// A trace may span this many times --steady-for, which limits how many pieces a correction has.
const max_stretches = 4096

// This many events can wait for a later step without stopping the run, however small the window is.
const least_reserve = 65_536

// This is the longest trace.
pub data TooLong { name: Text, least_steady_for: Int }

// Once there's a plan, the traces are known to be whole, and to have an order. The timeline can
// still be stopped by a file that fails or changes, or by too many events waiting for a later step.
pub type Plan {
  census: Census,
  fits: List<Fit>,
  matched_messages: Int,
  was_read_alike: ProofOnly<Bool>,  // by the census and the survey
}
  // No traces are accepted whose receives wait on each other.
  claim if @was_read_alike { @census.has_no_deadlock() }

// What smoothing and the step did to a core's events.
pub data Smoothing { moved_events: Int = 0, largest_shift: Int = 0 }

pub data CoreSummary { tally: Tally, fit: Fit, smoothing: Smoothing }

pub data Summary {
  cores: List<CoreSummary>,
  matched_messages: Int,
  longest_step_delay: Int,  // the most that the step put an event off, beyond rounding it
  audit: ProofOnly<Audit>,  // which has accepted each entry of the timeline
}

// Whether the latest pass over the traces found the events that the census did.
spec fn is_read_alike(traces: [TraceFile], counted: Census) -> Bool {
  traces.size == counted.recorded.size
    and every core, trace in traces { trace.passed == counted.recorded[core] }
}

spec fn has_exchanged(core: Size, counted: Census) -> Bool {
  any other in 0..counted.tallies.size {
    other != core and (counted.has_delivery(core, other) or counted.has_delivery(other, core))
  }
}

spec fn is_in_a_trace(entry: Entry, counted: Census) -> Bool {
  any core, tally in counted.tallies {
    tally.core == entry.core and counted.recorded[core].get(entry.index) == entry.event
  }
}

spec fn is_shifted_from_fit(entry: Entry, plan: Plan) -> Bool {
  any core, tally in plan.census.tallies {
    tally.core == entry.core
      and plan.fits.get(core) is some(own)
      and entry.shift >= 0
      and entry.time - entry.shift == own.correction.converted(entry.event.time)
  }
}

pub fn make_plan(
  edit traces: [TraceFile],
  tolerance: Tolerance,
  backlog_limit: survey.BacklogLimit = survey.max_backlog_per_link,
  steady_for: SteadyFor? = none,
) -> Plan {
  proved require trace_file.has_distinct_cores(traces)
  claim if succeeds {
    result.fits.size == traces.size
      and result.was_read_alike == is_read_alike(traces, result.census)
      and every trace in traces { trace.is_at_end() }
  }

  // A core is unaligned exactly when no message passed between it and another core.
  claim if succeeds and result.was_read_alike {
    every core, fit in result.fits {
      (fit.standing is :unaligned) == not has_exchanged(core, result.census)
    }
  }

  counted = census.take_census(edit traces)
  if steady_for is some(length) { check_spans(traces, counted.tallies, length) }
  stretch = steady_for.map(length => follow.longest_piece(length))
  traffic = survey.survey_traffic(edit traces, counted, backlog_limit, stretch)
  prove every core in 0..traces.size {
    if is_read_alike(traces, counted) {
      network.has_exchanged(core, traffic) == has_exchanged(core, counted)
    }
  } by {
    traffic_shows_exchanges(traffic, traces, counted, core)
  }

  matched_messages = traffic.sum(link => link.messages)
  links = Network(traces.size, traffic)
  var fits = fit.fit_clocks(links, counted.tallies, tolerance)
  if steady_for is some(length) {
    fits = follow.follow_clocks(links, counted.tallies, fits, tolerance, length)
  }

  Plan {
    census: counted,
    fits,
    matched_messages,
    was_read_alike: proof_only(is_read_alike(traces, counted)),
  }
}

fn check_spans(traces: [TraceFile], tallies: [Tally], steady_for: SteadyFor) {
  claim succeeds == every tally in tallies { tally.span() <= max_stretches * steady_for }

  longest = tallies.find_max_by(tally => tally.span()) else return
  least_steady_for = tallies[longest].span().ceil_div(max_stretches)
  if steady_for < least_steady_for {
    fail TooLong { name: traces[longest].name(), least_steady_for }
  }
}

pub fn Plan.pieces(self, core: Size) -> List<Piece> { @fits[core].pieces(@census.tallies[core]) }

// Passes each entry of the timeline to `write`, in order. Events go through four stages: they're
// merged, smoothed, put on steps, and audited on their way out.
pub fn Plan.write_timeline<E>(
  self,
  edit traces: [TraceFile],
  capacity: Capacity,
  step: stepper.Step,
  write: fn(Entry) fails E,
) -> Summary {
  // Each core has as many entries as the census counted events, and keeps its fit.
  claim if succeeds {
    result.cores.size == @census.tallies.size and every core, found in result.cores {
      found.tally == @census.tallies[core]
        and found.fit == @fits[core]
        and audit.count_on(found.tally.core, result.audit.accepted) == found.tally.events
    }
  }

  // Each entry shows the event that its core recorded at that index.
  claim if succeeds and @census.is_replayed_by(traces) {
    every entry in result.audit.accepted { is_in_a_trace(entry, @census) }
  }

  // Each time is on a step. Less its shift, it's what the core's correction gives, whatever the
  // step.
  claim if succeeds and @census.is_replayed_by(traces) {
    every entry in result.audit.accepted {
      stepper.is_on_step(entry.time, step) and is_shifted_from_fit(entry, self)
    }
  }

  corrections = @fits.map(each_fit => each_fit.correction)
  var merging = Merge.start(edit traces, @census, corrections)
  var window = Window(capacity, @census.links.size)
  var stepping = Stepper(step, max(capacity, least_reserve), @census.links.size)
  var outlet = Outlet(@census)
  loop {
    invariant @has_stages(traces, merging, window, stepping) and @has_outlet(outlet, stepping)

    next = merging.next(edit traces)
    if next is some(placed) { window.add(placed) } else { window.finish() }
    smoothed = window.released()
    stepping.pass(smoothed, are_last: next is none)

    proof stages_keep_the_rules(self, traces, merging, window, stepping)
    if not outlet.release(stepping.ready(smoothed), write) {
      stop(
        "an event was about to be written out of order",
        proof_only(@census.is_replayed_by(traces)),
      )
    }

    if next is none { break }
  }

  proof entries_match_the_stages(self, traces, merging, window, stepping, outlet)
  outlet.check_counts(proof_only(@has_same_events(traces)))
  @summary(outlet, stepping.longest_delay)
}

fn Plan.summary(self, outlet: Outlet, longest_step_delay: Int) -> Summary {
  cores = List.filled_by(@census.tallies.size, core => {
    CoreSummary {
      tally: @census.tallies[core],
      fit: @fits[core],
      smoothing: outlet.smoothings[core],
    }
  })

  Summary {
    cores,
    matched_messages: @matched_messages,
    longest_step_delay,
    audit: proof_only(outlet.audit),
  }
}

// Ends a run that has failed its audit. That's proved to happen only if a trace has given different
// events in different passes.
fn stop(reason: Str, are_traces_unchanged: ProofOnly<Bool>) -> never {
  proved require not are_traces_unchanged

  panic("{reason}")
}

// The last stage, which audits each event and counts its core's shifts.
type Outlet {
  census: read Census,
  audit: Audit,
  smoothings: List<Smoothing>,
  written: ProofOnly<List<Placed>> = proof_only([]),
}

fn Outlet.new(census: Census) -> Outlet {
  smoothings = List.filled(census.tallies.size, Smoothing {})
  Outlet { census, audit: Audit(last_sends_in(census)), smoothings }
}

// A channel that has no link needs no limit, since it's missing one of its ends.
fn last_sends_in(counted: Census) -> List<Int> {
  claim are_last_sends(result, counted.links.size, counted)

  var last_sends = List.filled(audit.channel_count, events.max_value)
  for link in counted.links {
    (from, to) = (counted.tallies[link.sender], counted.tallies[link.receiver])
    last_sends[audit.channel_between(from.core, to.core)] = link.sent.last
  }

  last_sends
}

// Returns false, without writing it, at an event that fails the audit.
inline fn Outlet.release<E>(edit self, released: [Placed], write: fn(Entry) fails E) -> Bool {
  proved require @has_written(@written)
  claim identical(@census, old @census)
  claim if succeeds and result { @has_written(old @written + released) }
  claim if succeeds and is_timeline_of(old @written + released, @census) { result }

  for done, placed in released {
    invariant identical(@census, old @census) and @has_written(old @written + released[..done])

    Placed { index, event, shift, .. } = placed
    entry = Entry {
      time: placed.time(),
      core: @census.tallies[placed.core].core,
      index,
      event,
      shift,
    }

    prove if is_timeline_of(old @written + released, @census) {
      audit.may_come_next(@audit.accepted, entry, @audit.last_sends)
    } by {
      timelines_pass_the_audit(
        old @written + released,
        @audit.accepted,
        entry,
        @census,
        @audit.last_sends,
      )
    }

    if not @audit.accept(entry) { return false }
    write(entry)
    @written = proof_only(@written + [placed])

    edit smoothing = @smoothings[placed.core]
    smoothing.moved_events += Int(shift > 0)
    smoothing.largest_shift = max(smoothing.largest_shift, shift)
  }

  true
}

// The audit's last check: each core has as many entries as its trace has events.
fn Outlet.check_counts(self, are_traces_unchanged: ProofOnly<Bool>) {
  proved require if are_traces_unchanged { @has_every_event() }
  claim @has_every_event()

  if @census.tallies.any(tally => @audit.count(tally.core) != tally.events) {
    stop("the timeline is missing some events", are_traces_unchanged)
  }
}

// The most that any of the core's times on the timeline can differ from what its reference's clock
// really showed. It's none if the messages set no such limit.
pub fn CoreSummary.uncertainty(self) -> Int? {
  worst = try @fit.pieces(@tally).filter_map(piece => piece.uncertainty).max()
  worst + @smoothing.largest_shift
}
