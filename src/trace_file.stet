// Reads a core's trace from disk a batch at a time, as often as it's needed.
import io
import ./events { Event }
import ./packed { Decoder, Header }

const piece_size = 8192

pub data BadTrace { name: Text, offset: Int, problem: packed.Problem }

pub type TraceFile { file: io.File, stat: io.Stat, at_start: Decoder, decoder: Decoder }

pub fn open(path: Path) -> TraceFile {
  file = io.open(path)
  stat = file.stat()
  if stat.kind is not :file { fail file.error(:not_file) }

  var start = [u8(0); packed.header_size]
  size = file.read_at(0, edit start)
  decoder = Decoder(start[..size]) catch damage { fail bad_trace(file, damage) }
  TraceFile { file, stat, at_start: decoder, decoder }
}

fn bad_trace(file: io.File, damage: packed.Damaged) -> BadTrace {
  BadTrace { name: file.name, offset: damage.offset, problem: damage.problem }
}

pub fn TraceFile.name(self) -> Str { @file.name }
pub fn TraceFile.header(self) -> Header { @decoder.header }
pub fn TraceFile.rewind(edit self) { @decoder = @at_start }

// Replaces the batch with the next events. It's left empty only at the end of the trace.
pub fn TraceFile.read_batch(edit self, edit batch: List<Event>) {
  batch.clear()
  var piece = [u8(0); piece_size]
  while batch.is_empty() and not @decoder.is_finished {
    offset = @decoder.offset
    size = @file.read_at(offset, edit piece)

    // Each pass over the trace relies on what the earlier ones found.
    if @file.stat() != @stat { fail @file.error(:changed) }
    @decoder.decode(piece[..size], size < piece_size, edit batch) catch damage {
      fail bad_trace(@file, damage)
    }
  }
}
