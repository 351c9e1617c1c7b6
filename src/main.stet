import cli
import file_details
import io
import system
import ./census { Misnumbered }
import ./events
import ./fit
import ./machine { Design, Machine }
import ./mend { Plan, Summary, TooLong }
import ./packed { Encoder }
import ./report
import ./steadiness { SteadyFor }
import ./stepper { TooManyWaiting }
import ./survey { Deadlock }
import ./tolerance { Tolerance }
import ./trace_file { BadTrace, SameCore, TraceFile }
import ./window

// Merges per-core traces into one timeline, in which every message is received after it was sent.
type Command =
  | mend(traces: Traces, Mending)  // write one timeline from a trace of each core
  | dump(trace: cli.File)          // list one trace's events, by its own clock
  | simulate(Destination, Design)  // write a simulated board's traces to a new folder

type Traces = List<cli.File> where it.size > 0
type Wander = Int where 0 <= it <= events.max_local_time

data Mending {
  out: cli.File?,                    // save the timeline there, and print only its summary
  clocks: cli.File?,                 // save each core's correction there, piece by piece
  max_drift: fit.Ppm = 1000,         // how far a clock's rate may be from the reference's
  wander: Wander = 0,                // how far a clock may stray from a steady rate
  steady_for: SteadyFor?,            // follow clocks whose drift and wander hold only this long
  step: stepper.Step = 1,            // round each time up to a multiple of this
  window: window.Capacity = 65_536,  // how many events to hold for smoothing
}

data Destination {
  out: cli.File,  // where to put the traces
}

Command is cli.Cli

Mending is cli.Cli {
  out as "-o --out FILE",
  clocks as "--clocks FILE",
  max_drift as "--max-drift PPM",
  wander as "--wander NS",
  steady_for as "--steady-for NS",
  step as "--step NS"
}

Destination is cli.Cli { out as "-o --out FOLDER" }

const write_size = 1 << 16

type WouldReplaceTrace { option: Text }
type SameOutput {}

fn mend_traces(paths: [Path], options: Mending) {
  check_outputs(options)

  var traces = trace_file.open_all(paths)
  tolerance = Tolerance {
    max_slope: fit.slope_for_drift(options.max_drift),
    wander: options.wander,
  }

  plan = mend.make_plan(edit traces, tolerance, steady_for: options.steady_for)
  summary = write_outputs(plan, edit traces, options)
  if report.step_warning(summary) is some(warning) {
    io.print_error("clockmend: warning: {warning}")
  }
}

fn write_outputs(plan: Plan, edit traces: [TraceFile], options: Mending) -> Summary {
  clocks = options.clocks else return write_timeline(plan, edit traces, options)

  // The timeline is written inside this save, so if either can't be begun, neither is written.
  with_output(clocks, add => {
    add(report.clocks_heading)
    for core in 0..traces.size {
      add(report.clock_lines(traces[core].header().core, plan.pieces(core)))
    }

    write_timeline(plan, edit traces, options)
  })
}

fn write_timeline(plan: Plan, edit traces: [TraceFile], options: Mending) -> Summary {
  summary = with_output(options.out, add => add_timeline(plan, edit traces, options, add))
  if options.out is not none { io.print_error(report.summary_text(summary).trim_end()) }
  summary
}

// Passes the timeline's text to `add`, from its heading to its summary.
fn add_timeline(
  plan: Plan,
  edit traces: [TraceFile],
  options: Mending,
  add: fn([u8]) fails io.Error,
) -> Summary {
  var lines = copy report.timeline_heading.bytes
  summary = plan.write_timeline(edit traces, options.window, options.step, entry => {
    report.add_timeline_line(edit lines, entry)
    if lines.size >= write_size {
      add(lines)
      lines.clear()
    }
  })

  add(lines)
  add(report.summary_text(summary))
  summary
}

// Saves what `fill` adds, or prints it if there's no file, and returns what `fill` does.
fn with_output<T, E>(
  file: cli.File?,
  fill: fn(fn([u8]) fails io.Error) -> T fails E | io.Error,
) -> T {
  var outcome: T? = none
  io.save_or_print(file?.path(), add => { outcome = some(fill(add)) })
  outcome else panic("an output that was written has been filled")
}

fn check_outputs(options: Mending) {
  out = options.out?.path()
  if out is some(path) and is_trace(path) { fail WouldReplaceTrace { option: "--out" } }
  clocks = options.clocks?.path() else return
  if is_trace(clocks) { fail WouldReplaceTrace { option: "--clocks" } }
  if out is some(path) and is_same_place(path, clocks) { fail SameOutput {} }
}

// Neither file has to exist yet, even if it's named by a link.
fn is_same_place(first: Path, second: Path) -> Bool {
  if io.stat(first) is not none or io.stat(second) is not none {
    return io.is_same_file(first, second)
  }

  (a, b) = (file_details.resolve_link(first), file_details.resolve_link(second))
  io.is_within(a, b) and io.is_within(b, a)
}

// This catches an output that's also an input, and `-o *.trace`, where the first trace isn't one.
fn is_trace(path: Path) -> Bool {
  if io.stat(path)?.kind != :file { return false }
  io.open(path).read_exact(0, packed.magic.size) is some(start) and start == packed.magic.bytes
}

fn dump(path: Path) {
  var trace = trace_file.open(path)
  io.with_stdout(add => {
    add(report.dump_heading(trace.header()))
    var line = List<u8>()
    while trace.peek() is some(event) {
      line.clear()
      report.add_dump_line(edit line, trace.index, event)
      add(line)
      trace.advance()
    }
  })
}

// A trace gets its end record last, so one that's left by an interrupted run is refused.
fn simulate_board(folder: Path, design: Design) {
  io.make_folders(folder)
  if not io.list_names(folder).is_empty() { fail io.error(folder, :not_empty) }

  var board = Machine(design)
  files = List.filled_by(design.cores, core => io.create_new("{folder}/core{core}.trace", none))
  var buffers = List.filled(design.cores, List<u8>())
  var encoders = List.filled_by(design.cores, core => {
    Encoder.start(board.header(u8(core)), edit buffers[core])
  })

  for _ in 0..design.events {
    next = board.step()
    edit buffer = buffers[next.core]
    encoders[next.core].add(next.ticks, next.kind, next.peer, next.value, edit buffer)
    if buffer.size >= write_size {
      files[next.core].add(buffer)
      buffer.clear()
    }
  }

  for core, file in files {
    encoders[core].finish(edit buffers[core])
    file.add(buffers[core])
  }

  io.write_stdout(report.true_clocks(board.clocks))
}

fn run(command: Command) {
  match command {
    :mend(files, options) => mend_traces(files.map(file => file.path()), options)
    :dump(trace) => dump(trace.path())
    :simulate(destination, design) => simulate_board(destination.out.path(), design)
  }
}

fn complain(exit_code: u8, message: Str) -> u8 {
  io.report(exit_code, "clockmend: {system.unquoted_line(message)}")
}

fn main() -> u8 {
  command = cli.read<Command>("clockmend") catch e { return cli.report(e) }
  run(command) catch failure {
    return match failure {
      BadTrace(bad) => complain(1, "{bad.name}: byte {bad.offset}: {bad.problem.message}")
      SameCore(same) =>
        complain(1, "{same.first} and {same.second} are both traces of core {same.core}")
      Misnumbered(bad) => complain(
        1,
        "{bad.name}: event {bad.index}: a {bad.kind.name} of message {bad.number} can't follow one of message {bad.previous}",
      )
      Deadlock(at) => complain(
        1,
        "{at.name}: event {at.index}: no order is possible, since this receive comes before its own send",
      )
      WouldReplaceTrace(output) =>
        complain(2, "{output.option} names a trace, which won't be replaced")
      TooLong(long) => complain(
        2,
        "{long.name} is too long for this --steady-for, which has to be at least {long.least_steady_for}",
      )
      TooManyWaiting(_) => complain(
        2,
        "too many events are waiting for a later step; try a smaller --step or a larger --window",
      )
      SameOutput(_) => complain(2, "--clocks and --out name the same file")
      io.Error(e) => complain(2, "{e.unquoted()}")
    }
  }

  0
}
