// With --step, the rules and the uncertainties hold, and only times and shifts change.
import system { FakeDisk }
import ../audit { Entry }
import ../mend { CoreSummary, Smoothing }
import ../samples { Who, act_out, busy_actions, rows_by_core }
import ../stages { mended }
import ../steadiness { SteadyFor }
import ../stepper
import ../true_runs { random_run }
import ../window { Capacity }
import ./boards { CoreCount, FewCores, arbitrary_rows }
import ./checks { Recorded, can_be_ordered, check_rules, check_true_run, recorded_in }

with Fs, Disk, FileInfo, FileControl = FakeDisk.new()

fn by_core(timeline: [Entry]) -> List<Entry> { timeline.sorted_by(entry => entry.core) }

// Mends the traces with and without the step, and checks all that the two have to share.
fn check_step(
  files: [List<u8>],
  recorded: Recorded,
  capacity: Capacity,
  step: stepper.Step,
  steady_for: SteadyFor? = none,
) {
  (plain, plain_summary) = mended(samples.open_files(files), capacity, 1000, steady_for: steady_for)
  (timeline, summary) =
    mended(samples.open_files(files), capacity, 1000, steady_for: steady_for, step: step)
  check_rules(recorded, timeline, summary)

  originals = by_core(plain)
  for i, entry in by_core(timeline) {
    expect entry.time % step == 0 and entry.time >= originals[i].time
    expect entry.time - entry.shift == originals[i].time - originals[i].shift
  }

  for core, found in summary.cores {
    shifts = timeline.filter(entry => entry.core == core).map(entry => entry.shift)
    smoothing = Smoothing {
      moved_events: shifts.count(shift => shift > 0),
      largest_shift: shifts.max() else 0,
    }

    expect found == CoreSummary { ..plain_summary.cores[core], smoothing }
  }
}

test "a step keeps the rules, and changes only times and shifts" (
  seed: u64,
  late: Who,
  early: Who,
  spare: u8,
  step: stepper.Step,
  is_followed: Bool,
) {
  rows = rows_by_core(act_out(busy_actions([], seed), late, early))
  files = List.filled_by(3, core => samples.trace_of(u8(core), rows[core]))
  check_step(files, recorded_in(rows), 2 + spare, step, if is_followed { 1_000_000 } else { none })
}

test "a step keeps the rules at extreme times" (cores: CoreCount, step: stepper.Step, seed: u64) {
  rows = arbitrary_rows(cores, seed)
  if not can_be_ordered(rows) { return }
  files = List.filled_by(cores, core => samples.trace_of(u8(core), rows[core]))
  check_step(files, recorded_in(rows), 4, step)
}

test "the uncertainty holds with any step" (cores: FewCores, step: stepper.Step, seed: u64) {
  _ = check_true_run(random_run(cores, 60 * cores, 200, seed), 200, step: step)
}
