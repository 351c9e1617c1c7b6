// Reads a core's trace from disk a chunk at a time, as often as it's needed.
import io
import ./events { Core, Event }
import ./packed { Decoder, Header }

const chunk_size = 8192

pub data BadTrace { name: Text, offset: Int, problem: packed.Problem }

pub data SameCore { core: Core, first: Text, second: Text }

pub type TraceFile {
  pub readonly index: Int = 0,  // of the event that `peek` returns
  file: io.File,
  stat: io.Stat,
  at_start: Decoder,
  decoder: Decoder,
  batch: List<Event> = [],
  at: Size = 0,
  damage: packed.Damaged? = none,                                // just after the batch
  pub readonly passed: ProofOnly<List<Event>> = proof_only([]),  // since the last rewind
}
  claim @index == @passed.size and @at <= @batch.size <= chunk_size
  claim @decoder.header == @at_start.header
  claim events.is_in_time_order(@passed + @batch[@at..])
  claim every event in @passed + @batch[@at..] { event.time <= @decoder.now() }

// The event that `peek` returned, until it's passed.
pub spec fn TraceFile.peeked(self) -> Event? { @batch.get(@at) }

pub spec fn TraceFile.is_at_end(self) -> Bool {
  @at == @batch.size and @decoder.is_finished and @damage is none
}

pub spec fn has_distinct_cores(traces: [TraceFile]) -> Bool {
  every i, a in traces {
    every j, b in traces { i == j or a.header().core != b.header().core }
  }
}

pub fn open(path: Path) -> TraceFile {
  file = io.open(path)
  stat = file.stat()
  if stat.kind is :folder { fail file.error(:is_folder) }
  if stat.kind is not :file { fail file.error(:not_file) }

  var start = [u8(0); packed.header_size]
  size = file.read_at(0, edit start)
  decoder = Decoder(start[..size]) catch damage { fail bad_trace(file, damage) }
  TraceFile { file, stat, at_start: decoder, decoder }
}

// Returns the traces in order of their cores.
pub fn open_all(paths: [Path]) -> List<TraceFile> {
  claim if succeeds { has_distinct_cores(result) }

  var traces = List<TraceFile>()
  for path in paths {
    trace = open(path)
    core = trace.header().core
    if traces.first_where(other => other.header().core == core) is some(other) {
      fail SameCore { core, first: other.name(), second: trace.name() }
    }

    traces.push(trace)
  }

  traces.sort_by(trace => trace.header().core)
  traces
}

fn bad_trace(file: io.File, damage: packed.Damaged) -> BadTrace {
  BadTrace { name: file.name, offset: damage.offset, problem: damage.problem }
}

pub fn TraceFile.name(self) -> Str { @file.name }
pub fn TraceFile.header(self) -> Header { @decoder.header }

pub fn TraceFile.rewind(edit self) {
  claim @passed.size == 0 and @header() == (old self).header()

  @decoder = @at_start
  @batch.clear()
  @at = 0
  @damage = none
  @index = 0
  @passed = proof_only([])
}

// Returns the next event without passing it, or none at the end of the trace.
pub inline fn TraceFile.peek(edit self) -> Event? {
  claim @passed == old @passed and @header() == (old self).header()
  claim if succeeds { result == @peeked() and (result is not none or @is_at_end()) }
  claim if succeeds and (old self).peeked() is some(event) { result == event }

  if @at == @batch.size { @read_batch() }
  @batch.get(@at)
}

// Passes the event that `peek` returned.
pub inline fn TraceFile.advance(edit self) {
  proved require @peeked() is not none
  claim (old self).peeked() is some(event) and @passed == old @passed + [event]
  claim @header() == (old self).header()

  @passed = proof_only(@passed + [@batch[@at]])
  @at += 1
  @index += 1
}

fn TraceFile.read_batch(edit self) {
  claim @passed == old @passed and @header() == (old self).header()
  claim if succeeds { @peeked() is not none or @is_at_end() }

  @batch.clear()
  @at = 0
  var chunk = [u8(0); chunk_size]
  while @batch.is_empty() and not @decoder.is_finished and @damage is none {
    size = @file.read_at(@decoder.offset, edit chunk)

    // Each pass over the trace relies on what the earlier ones found.
    if @file.stat() != @stat { fail @file.error(:changed) }
    @decoder.decode(chunk[..size], size < chunk_size, edit @batch) catch damage { @damage = damage }
  }

  if @batch.is_empty() and @damage is some(damage) { fail bad_trace(@file, damage) }
}
