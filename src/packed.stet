// The packed file that holds one core's events. README.md describes the format.
must only panic explicitly

part proofs/packed

import leb128
import ./counter { Hertz, StampBits, Tick, Ticks }
import ./events { Core, Event, Kind, Value }
import ./layout { Recorded }

pub const magic = "MCT1"
pub const header_size = 14
pub const max_record_size = 2 + 4 + leb128.max_size

const mark_tag = 1
const send_tag = 2
const receive_tag = 3
const turns_tag = 4
const end_tag = 5

pub data Header { core: Core, stamp_bits: StampBits, hertz: Hertz }

pub table Problem | message: Str {
  not_a_trace     | "this isn't a trace file"
  bad_stamp_bits  | "a stamp must have from 1 to 32 bits"
  bad_rate        | "the clock's rate must be from 1 Hz to 100 GHz"
  cut_short       | "the trace is cut short"
  unknown_tag     | "a record has an unknown tag"
  wide_stamp      | "a stamp has more bits than the header says"
  large_number    | "a number is too large"
  too_late        | "the clock has passed 2^50 ns, which is about 13 days"
  wrong_count     | "the end record has the wrong count of events"
  trailing_bytes  | "there's more data after the end record"
}

// The offset is that of the field or record at fault.
pub data Damaged { offset: Int, problem: Problem }

fn stamp_size(bits: StampBits) -> Int { (bits + 7) / 8 }

pub type Encoder { stamp_bits: StampBits, ticks: Ticks = 0, count: u64 = 0 }

pub fn Encoder.start(header: Header, edit out: List<u8>) -> Encoder {
  out.extend(magic)
  out.extend([header.core, u8(header.stamp_bits)])
  out.put_le64(u64(header.hertz))
  Encoder { stamp_bits: header.stamp_bits }
}

pub fn Encoder.add(
  edit self,
  ticks: Ticks,
  kind: Kind,
  peer: Core,
  value: Value,
  edit out: List<u8>,
) {
  require ticks >= @ticks
  claim out
    == old out + layout.records_of(old @ticks, Recorded { ticks, kind, peer, value }, @stamp_bits)
  claim @ticks == ticks and @stamp_bits == old @stamp_bits and @count == old @count + 1

  turns = (ticks - @ticks) >> @stamp_bits
  if turns > 0 {
    out.push(turns_tag)
    leb128.put(edit out, u64(turns))
  }

  out.push(match kind {
    :mark => mark_tag
    :send => send_tag
    :receive => receive_tag
  })

  out.extend(counter.stamp_of(ticks, @stamp_bits).le_bytes()[..stamp_size(@stamp_bits)])
  if kind is not :mark { out.push(peer) }
  leb128.put(edit out, u64(value))
  @ticks = ticks
  @count += 1
}

pub fn Encoder.finish(self, edit out: List<u8>) {
  claim if @count <= events.max_value { out == old out + layout.end_record(Int(@count)) }

  out.push(end_tag)
  leb128.put(edit out, @count)
}

// Decodes a file a chunk at a time. Each chunk has to begin at `offset`.
pub type Decoder {
  pub readonly header: Header,
  pub readonly offset: Int = header_size,
  pub readonly is_finished: Bool = false,
  tick: Tick,
  ticks: Ticks = 0,
  count: Int = 0,
}
  claim @tick == Tick(@header.hertz)

// No event that's still to be decoded is earlier than this.
pub spec fn Decoder.now(self) -> Int { @tick.nanoseconds(@ticks) }

// Whether the events that were added to `before` are in order of time, and between these times.
pub spec fn has_added_in_order(out: [Event], before: [Event], from: Int, to: Int) -> Bool {
  from <= to
    and before.size <= out.size
    and out[..before.size] == before
    and every j in before.size..out.size {
      from <= out[j].time <= to and every i in before.size..j { out[i].time <= out[j].time }
    }
}

spec fn is_decoded(event: Event, recorded: Recorded, tick: Tick) -> Bool {
  tick.time_of(recorded.ticks) == event.time
    and event.kind == recorded.kind
    and event.value == recorded.value
    and (event.kind is :mark or event.peer == recorded.peer)
}

// Whether the file has the events that haven't been decoded yet, from this position on.
spec fn Decoder.is_reading(self, file: [u8], position: Int, recorded: [Recorded]) -> Bool {
  if any event in recorded { @tick.time_of(event.ticks) is none } { return false }
  if @is_finished { return @count == recorded.size and position == file.size }
  0 <= @count <= recorded.size
    and layout.has_records(file, position, @ticks, recorded, @count, @header.stamp_bits)
}

spec fn is_chunk(chunk: [u8], ends_file: Bool, file: [u8], offset: Int) -> Bool {
  appears_at(file, chunk, offset) and (not ends_file or offset + chunk.size == file.size)
}

// Whether `out` is `before` and then the events from `first` up to the latest that was decoded.
spec fn Decoder.has_added(
  self,
  out: [Event],
  before: [Event],
  first: Int,
  recorded: [Recorded],
) -> Bool {
  0 <= first <= @count <= recorded.size
    and out.size == before.size + @count - first
    and out[..before.size] == before
    and every i in before.size..out.size {
      is_decoded(out[i], recorded[first + i - before.size], @tick)
    }
}

pub fn Decoder.new(start: [u8]) -> Decoder {
  claim if succeeds {
    result.offset == 14 and result.ticks == 0 and result.count == 0 and not result.is_finished
  }

  // Just the headers that the format allows are accepted, and each is read as it was written.
  claim every header: Header {
    layout.has_header(start, header.core, header.stamp_bits, header.hertz)
      == (succeeds and result.header == header)
  }

  if not start.starts_with(magic) { fail Damaged { offset: 0, problem: :not_a_trace } }
  if start.size < header_size { fail Damaged { offset: 4, problem: :cut_short } }
  stamp_bits = StampBits.of(start[5]) else fail Damaged { offset: 5, problem: :bad_stamp_bits }
  hertz = Hertz.of(start.load_le64(6)) else fail Damaged { offset: 6, problem: :bad_rate }
  Decoder { header: Header { core: start[4], stamp_bits, hertz }, tick: Tick(hertz) }
}

// Appends the chunk's events. Unless the chunk ends the file, its last few bytes are left for the
// next one.
pub fn Decoder.decode(edit self, chunk: [u8], ends_file: Bool, edit out: List<Event>) {
  require ends_file or chunk.size > max_record_size
  require @offset <= 1 << 62  // No file is read past this.
  claim @header == old @header and @tick == old @tick
  claim out.size - old out.size <= chunk.size
  claim has_added_in_order(out, old out, (old self).now(), @now())

  // A good file is never refused, and each event gets the time of its true count, however many
  // turns its core was quiet for and wherever the chunks are cut.
  claim every file: List<u8> {
    every recorded: List<Recorded> {
      if (old self).is_reading(file, old @offset, recorded)
          and is_chunk(chunk, ends_file, file, old @offset) {
        succeeds
          and @is_reading(file, @offset, recorded)
          and (@is_finished or not ends_file)
          and @has_added(out, old out, old @count, recorded)
      }
    }
  }

  var at: Size = 0
  while not @is_finished and (ends_file or at < chunk.size - max_record_size) {
    // Each event takes at least a byte.
    invariant out.size - old out.size <= at <= chunk.size
    invariant every file: List<u8> {
      every recorded: List<Recorded> {
        if (old self).is_reading(file, @offset, recorded)
            and is_chunk(chunk, ends_file, file, @offset) {
          @is_reading(file, @offset + at, recorded)
            and @has_added(out, old out, old @count, recorded)
            and at <= chunk.size
        }
      }
    }

    prove every file: List<u8> {
      every recorded: List<Recorded> {
        if @is_reading(file, @offset + at, recorded) and is_chunk(chunk, ends_file, file, @offset) {
          @has_next_record(chunk, at, file, recorded)
        }
      }
    } by {
      next_record_is_in_chunk(self, chunk, ends_file, at, file, recorded)
    }

    start = at
    @decode_record(chunk, edit at, edit out) catch problem {
      fail Damaged { offset: @offset + start, problem }
    }
  }

  @offset += at
  if @is_finished and at < chunk.size { fail Damaged { offset: @offset, problem: :trailing_bytes } }
}

inline fn Decoder.decode_record(edit self, chunk: [u8], edit at: Size, edit out: List<Event>) {
  claim @header == old @header and @tick == old @tick and @offset == old @offset
  claim old at <= at
    and at <= max(old at, chunk.size)
    and if succeeds { old at < at } else { out == old out }
  claim (old self).now() <= @now()
  claim out == old out
    or (out.last() is some(added) and out == old out + [added] and added.time == @now())
  claim every turns: Ticks {
    if appears_at(chunk, layout.turns_record(turns), old at)
        and old @ticks + (turns << @header.stamp_bits) <= counter.max_ticks {
      succeeds
        and at == old at + layout.turns_record(turns).size
        and @ticks == old @ticks + (turns << @header.stamp_bits)
        and out == old out
        and @count == old @count
        and @is_finished == old @is_finished
    }
  }

  claim every event: Recorded {
    if appears_at(chunk, layout.event_record(event, @header.stamp_bits), old at)
        and (old self).can_extend_to(event.ticks) {
      succeeds
        and at == old at + layout.event_record(event, @header.stamp_bits).size
        and @ticks == event.ticks
        and out.size == old out.size + 1
        and out[..old out.size] == old out
        and is_decoded(out[old out.size], event, @tick)
        and @count == old @count + 1
        and @is_finished == old @is_finished
    }
  }

  claim if 0 <= old @count <= events.max_value
      and appears_at(chunk, layout.end_record(old @count), old at) {
    succeeds
      and at == old at + layout.end_record(old @count).size
      and @is_finished
      and out == old out
      and @count == old @count
  }

  match read_byte(chunk, edit at) {
    packed.mark_tag => out.push(@decode_event(:mark, chunk, edit at))
    packed.send_tag => out.push(@decode_event(:send, chunk, edit at))
    packed.receive_tag => out.push(@decode_event(:receive, chunk, edit at))
    packed.turns_tag => {
      turns = read_number(chunk, edit at)
      if turns > (counter.max_ticks - @ticks) >> @header.stamp_bits { fail Problem.too_late }
      @ticks += turns << @header.stamp_bits
    }
    packed.end_tag => {
      if read_number(chunk, edit at) != @count { fail Problem.wrong_count }
      @is_finished = true
    }
    else => fail Problem.unknown_tag
  }
}

inline fn Decoder.decode_event(edit self, kind: Kind, chunk: [u8], edit at: Size) -> Event {
  claim @header == old @header
    and @tick == old @tick
    and @offset == old @offset
    and @is_finished == old @is_finished
  claim old at <= at <= max(old at, chunk.size)
  claim old @ticks <= @ticks and if succeeds { result.time == @now() }
  claim every event: Recorded {
    if event.kind == kind
        and appears_at(chunk, layout.fields(event, @header.stamp_bits), old at)
        and (old self).can_extend_to(event.ticks) {
      succeeds
        and at == old at + layout.fields(event, @header.stamp_bits).size
        and @ticks == event.ticks
        and @count == old @count + 1
        and is_decoded(result, event, @tick)
    }
  }

  bits = @header.stamp_bits

  // Any whole turns have been added already, so the event is less than one away.
  prove every ticks: Ticks {
    if @ticks <= ticks < @ticks + (1 << bits) {
      counter.extend(@ticks, counter.stamp_of(ticks, bits), bits) == ticks
    }
  } by {
    // Within one turn, only one count has that stamp.
    counter.extending_recovers_the_count(@ticks, ticks, bits)
  }

  stamp = read_stamp(chunk, bits, edit at)
  peer = if kind is :mark { 0 } else { read_byte(chunk, edit at) }
  value = read_number(chunk, edit at)

  @ticks = Ticks.of(counter.extend(@ticks, stamp, bits)) else fail Problem.too_late
  time = @tick.time_of(@ticks) else fail Problem.too_late
  @count += 1
  Event { time, value, kind, peer }
}

inline fn read_stamp(chunk: [u8], bits: StampBits, edit at: Size) -> u32 {
  claim every ticks: Ticks {
    if appears_at(chunk, layout.stamp_bytes(ticks, bits), old at) {
      succeeds and result == counter.stamp_of(ticks, bits) and at == old at + (bits + 7) / 8
    }
  }

  var stamp = u32(0)
  for i in 0..stamp_size(bits) { stamp |= u32(read_byte(chunk, edit at)) << (8 * i) }
  if Int(stamp) >> bits != 0 { fail Problem.wide_stamp }
  stamp
}

inline fn read_byte(chunk: [u8], edit at: Size) -> u8 {
  byte = chunk.get(at) else fail Problem.cut_short
  at += 1
  byte
}

inline fn read_number(chunk: [u8], edit at: Size) -> Value {
  claim every value: Value {
    if appears_at(chunk, leb128.encoding(value), old at) {
      succeeds and result == value and at == old at + leb128.encoding(value).size
    }
  }

  var end: Int = at
  number = leb128.read(chunk, edit end) else {
    fail if chunk.size - at < leb128.max_size { Problem.cut_short } else { Problem.large_number }
  }

  at = end
  Value.of(number) else fail Problem.large_number
}
