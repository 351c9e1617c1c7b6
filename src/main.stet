import cli
import io
import system
import ./events { Event }
import ./report
import ./trace_file { BadTrace }

// Merges per-core traces into one timeline, in which every message is received after it was sent.
type Command =
  | dump(trace: cli.File)  // list one trace's events, by its own clock

Command is cli.Cli

fn dump(path: Path) {
  var trace = trace_file.open(path)
  io.with_stdout(add => {
    add(report.dump_heading(trace.header()))
    var batch = List<Event>(), lines = List<u8>(), index = 0
    loop {
      trace.read_batch(edit batch)
      if batch.is_empty() { break }
      lines.clear()
      for event in batch {
        report.add_dump_line(edit lines, index, event)
        index += 1
      }

      add(lines)
    }
  })
}

fn run(command: Command) {
  match command {
    :dump(trace) => dump(trace.path())
  }
}

fn complain(exit_code: u8, message: Str) -> u8 {
  io.report(exit_code, "clockmend: {system.unquoted_line(message)}")
}

fn main() -> u8 {
  command = cli.read<Command>("clockmend") catch e { return cli.report(e) }
  run(command) catch failure {
    return match failure {
      BadTrace(bad) => complain(1, "{bad.name}: byte {bad.offset}: {bad.problem.message}")
      io.Error(e) => complain(2, "{e.unquoted()}")
    }
  }

  0
}
