import cli
import io
import system
import ./machine { Design, Machine }
import ./packed { Encoder }
import ./report
import ./trace_file { BadTrace }

// Merges per-core traces into one timeline, in which every message is received after it was sent.
type Command =
  | dump(trace: cli.File)          // list one trace's events, by its own clock
  | simulate(Destination, Design)  // write a simulated board's traces to a new folder

data Destination {
  out: cli.File,  // where to put the traces
}

Command is cli.Cli
Destination is cli.Cli { out as "-o --out FOLDER" }

const write_size = 1 << 16

fn dump(path: Path) {
  var trace = trace_file.open(path)
  io.with_stdout(add => {
    add(report.dump_heading(trace.header()))
    var line = List<u8>()
    while trace.peek() is some(event) {
      line.clear()
      report.add_dump_line(edit line, trace.index, event)
      add(line)
      trace.advance()
    }
  })
}

// A trace gets its end record last, so one that's left by an interrupted run is refused.
fn simulate_board(folder: Path, design: Design) {
  io.make_folders(folder)
  if not io.list_names(folder).is_empty() { fail io.error(folder, :not_empty) }

  var board = Machine(design)
  files = List.filled_by(design.cores, core => io.create_new("{folder}/core{core}.trace", none))
  var buffers = List.filled(design.cores, List<u8>())
  var encoders = List.filled_by(design.cores, core => {
    Encoder.start(board.header(u8(core)), edit buffers[core])
  })

  for _ in 0..design.events {
    next = board.step()
    edit buffer = buffers[next.core]
    encoders[next.core].add(next.ticks, next.kind, next.peer, next.value, edit buffer)
    if buffer.size >= write_size {
      files[next.core].add(buffer)
      buffer.clear()
    }
  }

  for core, file in files {
    encoders[core].finish(edit buffers[core])
    file.add(buffers[core])
  }

  io.write_stdout(report.true_clocks(board.clocks))
}

fn run(command: Command) {
  match command {
    :dump(trace) => dump(trace.path())
    :simulate(destination, design) => simulate_board(destination.out.path(), design)
  }
}

fn complain(exit_code: u8, message: Str) -> u8 {
  io.report(exit_code, "clockmend: {system.unquoted_line(message)}")
}

fn main() -> u8 {
  command = cli.read<Command>("clockmend") catch e { return cli.report(e) }
  run(command) catch failure {
    return match failure {
      BadTrace(bad) => complain(1, "{bad.name}: byte {bad.offset}: {bad.problem.message}")
      io.Error(e) => complain(2, "{e.unquoted()}")
    }
  }

  0
}
