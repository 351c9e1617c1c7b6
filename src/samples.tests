// Traces for other tests to read.
import io
import ./events { Core, Kind }
import ./machine { Clock, Design, Happening, Machine }
import ./packed { Encoder, Header }
import ./trace_file { TraceFile }

// A time, a kind, a peer and a value.
pub type Row = (Int, Kind, Core, Int)

// A trace with 8-bit stamps and a tick of 1 ns.
pub fn trace_of(core: Core, rows: [Row]) -> List<u8> {
  var file = List<u8>()
  var encoder = Encoder.start(Header { core, stamp_bits: 8, hertz: 1_000_000_000 }, edit file)
  for (time, kind, peer, value) in rows { encoder.add(time, kind, peer, value, edit file) }
  encoder.finish(edit file)
  file
}

pub fn open_files(files: [List<u8>]) -> List<TraceFile> {
  var paths = List<Path>()
  for i, file in files {
    io.save("core{i}", file)
    paths.push("core{i}")
  }

  trace_file.open_all(paths)
}

// Saves and opens a trace for each list of rows, as cores 0, 1 and so on.
pub fn open_rows(cores: [List<Row>]) -> List<TraceFile> {
  open_files(List.filled_by(cores.size, core => trace_of(u8(core), cores[core])))
}

// A simulated run, with the truth about it.
pub data Board { clocks: List<Clock>, history: List<Happening>, files: List<List<u8>> }

pub fn run_board(design: Design) -> Board {
  var board = Machine(design), files = List.filled(design.cores, List<u8>())
  var encoders =
    List.filled_by(design.cores, i => Encoder.start(board.header(u8(i)), edit files[i]))
  history = List.filled_by(design.events, _ => board.step())
  for next in history {
    encoders[next.core].add(next.ticks, next.kind, next.peer, next.value, edit files[next.core])
  }

  for core, encoder in encoders { encoder.finish(edit files[core]) }
  Board { clocks: board.clocks, history, files }
}

pub fn Board.open(self) -> List<TraceFile> { open_files(@files) }
