// With --steady-for, the uncertainties, the rules and the limit on a one-way core all hold.
import random
import system { FakeDisk }
import ../audit { Entry }
import ../events { LocalTime }
import ../fit
import ../mend { CoreSummary }
import ../report
import ../samples { Row, mark, open_rows, receive, send }
import ../stages { mended }
import ../steadiness { SteadyFor }
import ../true_runs { bursty_run, open_run, random_run, sway }
import ../window { Capacity }
import ./boards { CoreCount, FewCores, ShortBacklog, arbitrary_rows, wild_rows }
import ./checks { can_be_ordered, check_rules, check_true_run, piece_at, recorded_in }

with Fs, Disk, FileInfo, FileControl = FakeDisk.new()

type Stretches = Int where 1 <= it <= 200
type FewStretches = Int where 1 <= it <= 12
type TimeBits = Int where 1 <= it <= 50

fn status_of(found: CoreSummary) -> fit.Standing {
  if found.fit.standing is :bounded(bound) {
    :bounded(fit.Bound { ..bound, errors: [], slopes: none, wander: 0, is_strained: false })
  } else {
    found.fit.standing
  }
}

// The --steady-for that cuts the longest of these times into so many stretches.
fn steady_for_cutting(times: [Int], stretches: Int) -> SteadyFor {
  max((times.max() else 0).ceil_div(stretches), 1_000_000)
}

// Checks the rules, and README.md's limit on a one-way core.
fn check_followed(
  rows: [List<Row>],
  capacity: Capacity,
  max_drift: fit.Ppm,
  wander: Int,
  steady_for: SteadyFor,
) {
  (timeline, summary) = mended(open_rows(rows), capacity, max_drift, wander, steady_for: steady_for)
  check_rules(recorded_in(rows), timeline, summary)
  expect report.summary_text(summary).lines().size == rows.size + 2

  var group_wanders = List.filled(rows.size, wander)
  for found in summary.cores {
    if found.fit.standing is :bounded(bound) { group_wanders[bound.reference] = bound.wander }
  }

  (_, plain) = mended(open_rows(rows), capacity, max_drift, wander)
  longest = rows.filter_map(own => own.last().map(last => last.time - own[0].time)).max() else 0
  for Entry { time, core, event, shift, .. } in timeline {
    :one_way(reference) = summary.cores[core].fit.standing else continue
    limit = 2 * i128(max_drift) * longest / 1_000_000
      + 4 * i128(group_wanders[reference]) * longest.ceil_div(steady_for)
    expect (time - shift - plain.cores[core].fit.correction.convert(event.time)).abs() <= limit + 3
  }
}

test "clocks whose rates change are within their uncertainties, and keep their statuses" (
  cores: FewCores,
  backlog_limit: ShortBacklog,
  is_bursty: Bool,
  seed: u64,
) {
  steady_run = if is_bursty {
    bursty_run(cores, 100, seed)
  } else {
    random_run(cores, 60 * cores, 100, seed)
  }

  (run, steady_for, wander) = sway(steady_run, seed)
  followed = check_true_run(run, 1000, backlog_limit, wander, steady_for)
  (_, straight) = mended(open_run(run), 64, 1000)
  expect followed.cores.map(found => status_of(found))
    == straight.cores.map(found => status_of(found))
}

test "steady clocks at the limit of their drift are within their pieces' uncertainties" (
  cores: FewCores,
  max_drift: fit.Ppm,
  stretches: Stretches,
  seed: u64,
) {
  run = random_run(cores, 60 * cores, max_drift, seed)
  _ = check_true_run(
    run,
    max_drift,
    steady_for: steady_for_cutting(run.map(trace => trace.true_times.last() else 0), stretches),
  )
}

// Each clock's rate changes suddenly, by as much as the options allow, a stretch apart.
// The cores are in a chain, and now and then a message goes along it and back in an instant.
test "the uncertainty holds when rates change as sharply as they may" (
  rarity: FewCores,
  seed: u64,
) {
  var rng = random.new(seed)
  (cores, steady_for, tick, wander) = (each(2, 3, 4), 1_600_000, 100_000, 320)
  readings = List.filled_by(cores, _ => {
    var reading = 0, gain = 0
    phase = rng.below(16)
    List.filled_by(200, i => {
      // A turn of 160 ns a tick is 640 ns from the chord across 16 ticks, and half that from a
      // line.
      if i % 16 == phase {
        gain += if gain.abs() == 800 { -gain / 5 } else { [-160, 160][rng.below(2)] }
      }

      reading += tick + gain
      reading
    })
  })

  var rows = List.filled(cores, List<Row>()), number = 0
  for i in 0..200 {
    for core in 0..cores { rows[core].push(mark(readings[core][i], i)) }
    if i != 100 and rng.below(rarity * rarity) > 0 { continue }
    for hop in 0..2 * (cores - 1) {
      (from, to) = if hop < cores - 1 {
        (hop, hop + 1)
      } else {
        (2 * cores - 2 - hop, 2 * cores - 3 - hop)
      }

      rows[from].push(send(readings[from][i], u8(to), number))
      rows[to].push(receive(readings[to][i], u8(from), number))
    }

    number += 1
  }

  (timeline, summary) = mended(open_rows(rows), 16, 17_000, wander, steady_for: steady_for)
  check_rules(recorded_in(rows), timeline, summary)
  expect summary.cores[1..].all(
    core => core.fit.standing is :bounded(bound) and not bound.is_strained
  )
  pieces = summary.cores.map(found => found.fit.pieces(found.tally))
  for Entry { time, core, event, shift, .. } in timeline {
    if event.kind is not :mark { continue }
    uncertainty = piece_at(pieces[core], event.time).uncertainty else panic("it's bounded")
    expect (time - shift - readings[0][event.value]).abs() <= uncertainty
  }
}

test "with --steady-for, any traces that can be put in order are mended" (
  cores: CoreCount,
  max_drift: fit.Ppm,
  wander: LocalTime,
  stretches: Stretches,
  seed: u64,
) {
  rows = arbitrary_rows(cores, seed)
  if not can_be_ordered(rows) { return }
  steady_for = steady_for_cutting(rows.map(own => own.last()?.time else 0), stretches)
  check_followed(rows, 4, max_drift, wander, steady_for)
}

test "with --steady-for, a large board is mended however wild its clocks are" (
  last_core: u8,
  bits: TimeBits,
  max_drift: fit.Ppm,
  wander: LocalTime,
  stretches: FewStretches,
  seed: u64,
) {
  rows = wild_rows(1 + Int(last_core), bits, seed)
  steady_for = steady_for_cutting([1 << bits], stretches)
  check_followed(rows, 64, max_drift, wander, steady_for)
}

test "with --steady-for, traces that last only a few nanoseconds are mended" {
  check_followed(
    wild_rows(16, each(1, 2), each(1, 2, 3)),
    64,
    each(0, 100_000),
    each(0, 200),
    1_000_000,
  )
}
