// The text that the commands print. An event's columns are separated by tabs.
import unicode
import ./audit { Entry }
import ./events { Core, Event }
import ./fit { Bound, Piece }
import ./hull { Slope, slope_bits }
import ./machine
import ./mend { CoreSummary, Summary }
import ./packed { Header }

pub const timeline_heading = "# time_ns\tcore\tindex\tevent\tpeer\tvalue\tshift_ns\n"

pub const clocks_heading = "# core\tfrom_ns\tto_ns\tfrom_offset_ns\tto_offset_ns\tuncertainty_ns\n"

const summary_columns = "# core status reference events uncertainty_ns offset_ns drift_ppm "
  + "min_ppm max_ppm wander_ns moved max_shift_ns"

pub inline fn add_timeline_line(edit out: List<u8>, entry: Entry) {
  add_column(edit out, entry.time)
  add_column(edit out, entry.core)
  add_column(edit out, entry.index)
  add_event(edit out, entry.event)
  out.push('\t')
  add_number(edit out, entry.shift)
  out.push('\n')
}

pub fn clock_lines(core: Core, pieces: [Piece]) -> Text {
  var lines = ""
  for Piece { from, to, uncertainty } in pieces {
    lines.add("{core}\t{from.x}\t{to.x}\t{from.y}\t{to.y}\t{uncertainty_text(uncertainty)}\n")
  }

  lines
}

fn uncertainty_text(uncertainty: Int?) -> Text {
  uncertainty.map(limit => "{limit}") else "unbounded"
}

// Each line begins with #, so that the summary can end the timeline.
pub fn summary_text(summary: Summary) -> Text {
  var rows: List<List<Text>> = [summary_columns.words().map(word => "{word}")]
  for core in summary.cores { rows.push(summary_row(core, summary)) }
  var alignments = List.filled(rows[0].size, unicode.Align.right)
  alignments[2] = :left

  matched = summary.matched_messages
  events = summary.cores.sum(core => core.tally.events)
  sends = summary.cores.sum(core => core.tally.sends)
  receives = summary.cores.sum(core => core.tally.receives)
  unicode.format_table(rows, alignments)
    + "# events: {events}, matched messages: {matched}, "
    + "unmatched sends: {sends - matched}, unmatched receives: {receives - matched}\n"
}

fn summary_row(core: CoreSummary, summary: Summary) -> List<Text> {
  CoreSummary { tally, fit, smoothing } = core
  (status, reference, bound): (Str, Size?, Bound?) = match fit.standing {
    :unaligned => ("unaligned", none, none)
    :reference => ("reference", none, none)
    :one_way(reference) => ("one-way", reference, none)
    :bounded(bound) =>
      (if bound.is_strained { "strained" } else { "aligned" }, bound.reference, bound)
  }

  slope = fit.correction.slope_between(tally.first_time, tally.last_time)
  slopes = bound?.slopes
  [
    "#",
    "{tally.core}",
    "{status}",
    reference.map(index => "{summary.cores[index].tally.core}") else "-",
    "{tally.events}",
    uncertainty_text(core.uncertainty()),
    reference.map(_ => "{fit.correction.offset_at(tally.first_time)}") else "-",
    reference.map(_ => drift(slope, :half_even)) else "-",
    slopes.map(known => drift(known.high, :floor)) else "-",
    slopes.map(known => drift(known.low, :ceiling)) else "-",
    bound.map(known => "{known.wander}") else "-",
    "{smoothing.moved_events}",
    "{smoothing.largest_shift}",
  ]
}

// How fast a clock runs if it needs this correction. A fast clock's slope is negative.
fn drift(slope: Slope, rounding: Round) -> Text {
  parts_per_billion = (-slope).mul_div(1_000_000_000, (1 << slope_bits) + slope, rounding)
    else panic("a drift is small")
  signed(F64(parts_per_billion) / 1000.0)
}

// It's none unless --step moved some event further than rounding would.
pub fn step_warning(summary: Summary) -> Text? {
  if summary.longest_step_delay == 0 { return none }
  "--step put off events by up to {summary.longest_step_delay} ns; try a smaller step"
}

pub fn dump_heading(header: Header) -> Text {
  "# core {header.core}: {header.stamp_bits}-bit stamps at {header.hertz} Hz\n"
    + "# local_ns\tindex\tevent\tpeer\tvalue\n"
}

pub fn add_dump_line(edit out: List<u8>, index: Int, event: Event) {
  add_column(edit out, event.time)
  add_column(edit out, index)
  add_event(edit out, event)
  out.push('\n')
}

pub fn true_clocks(clocks: [machine.Clock]) -> Text {
  var text = ""
  for core, clock in clocks {
    gain = F64(clock.parts_per_billion - clocks[0].parts_per_billion)
    ppm = 1e6 * gain / (1e9 + F64(clocks[0].parts_per_billion))
    text.add("core {core}: {clock.hertz} Hz, true drift {signed(ppm)} ppm against core 0\n")
  }

  text
}

fn signed(ppm: F64) -> Text { "{if ppm < 0.0 { "-" } else { "+" }}{ppm.abs().to_fixed(3)}" }

// Cores, peers and shifts are often one digit.
inline fn add_number(edit out: List<u8>, number: Int) {
  if 0 <= number <= 9 { out.push('0' + u8(number)) } else { out.extend_number(number, 10) }
}

inline fn add_column(edit out: List<u8>, number: Int) {
  add_number(edit out, number)
  out.push('\t')
}

inline fn add_event(edit out: List<u8>, event: Event) {
  match event.kind {
    :mark => out.extend("mark\t-\t")
    :send => out.extend("send\t")
    :receive => out.extend("receive\t")
  }

  if event.kind is not :mark { add_column(edit out, event.peer) }
  add_number(edit out, event.value)
}
