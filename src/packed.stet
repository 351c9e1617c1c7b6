// The packed file that holds one core's events. README.md describes the format.
must only panic explicitly

import leb128
import ./counter { Hertz, StampBits, Tick, Ticks }
import ./events { Core, Event, Kind, Value }

pub const magic = "MCT1"
pub const header_size = 14
pub const max_record_size = 2 + 4 + leb128.max_size

const mark_tag = 1
const send_tag = 2
const receive_tag = 3
const turns_tag = 4
const end_tag = 5

pub data Header { core: Core, stamp_bits: StampBits, hertz: Hertz }

pub table Problem | message: Str {
  not_a_trace     | "this isn't a trace file"
  bad_stamp_bits  | "a stamp must have from 1 to 32 bits"
  bad_rate        | "the clock's rate must be from 1 Hz to 100 GHz"
  cut_short       | "the trace is cut short"
  unknown_tag     | "a record has an unknown tag"
  wide_stamp      | "a stamp has more bits than the header says"
  large_number    | "a number is too large"
  too_late        | "the clock has passed 2^50 ns, which is about 13 days"
  wrong_count     | "the end record has the wrong count of events"
  trailing_bytes  | "there's more data after the end record"
}

// The offset is that of the field or record at fault.
pub data Damaged { offset: Int, problem: Problem }

fn stamp_size(bits: StampBits) -> Int { (bits + 7) / 8 }

pub type Encoder { stamp_bits: StampBits, ticks: Ticks = 0, count: u64 = 0 }

pub fn Encoder.start(header: Header, edit out: List<u8>) -> Encoder {
  out.extend(magic)
  out.extend([header.core, u8(header.stamp_bits)])
  out.put_le64(u64(header.hertz))
  Encoder { stamp_bits: header.stamp_bits }
}

pub fn Encoder.add(
  edit self,
  ticks: Ticks,
  kind: Kind,
  peer: Core,
  value: Value,
  edit out: List<u8>,
) {
  require ticks >= @ticks

  turns = (ticks - @ticks) >> @stamp_bits
  if turns > 0 {
    out.push(turns_tag)
    leb128.put(edit out, u64(turns))
  }

  out.push(match kind {
    :mark => mark_tag
    :send => send_tag
    :receive => receive_tag
  })

  out.extend(counter.stamp_of(ticks, @stamp_bits).le_bytes()[..stamp_size(@stamp_bits)])
  if kind is not :mark { out.push(peer) }
  leb128.put(edit out, u64(value))
  @ticks = ticks
  @count += 1
}

pub fn Encoder.finish(self, edit out: List<u8>) {
  out.push(end_tag)
  leb128.put(edit out, @count)
}

// Decodes a file a piece at a time. Each piece has to begin at `offset`.
pub type Decoder {
  pub readonly header: Header,
  pub readonly offset: Int = header_size,
  pub readonly is_finished: Bool = false,
  tick: Tick,
  ticks: Ticks = 0,
  count: Int = 0,
}

pub fn Decoder.new(start: [u8]) -> Decoder {
  if not start.starts_with(magic) { fail Damaged { offset: 0, problem: :not_a_trace } }
  if start.size < header_size { fail Damaged { offset: 4, problem: :cut_short } }
  stamp_bits = StampBits.of(start[5]) else fail Damaged { offset: 5, problem: :bad_stamp_bits }
  hertz = Hertz.of(start.load_le64(6)) else fail Damaged { offset: 6, problem: :bad_rate }
  Decoder { header: Header { core: start[4], stamp_bits, hertz }, tick: Tick(hertz) }
}

// Appends the piece's events. Unless the piece ends the file, its last few bytes are left for the
// next one.
pub fn Decoder.decode(edit self, piece: [u8], ends_file: Bool, edit out: List<Event>) {
  require ends_file or piece.size > max_record_size
  require @offset <= 1 << 62  // No file is read past this.

  var at: Size = 0
  while not @is_finished and (ends_file or at < piece.size - max_record_size) {
    start = at
    @decode_record(piece, edit at, edit out) catch problem {
      fail Damaged { offset: @offset + start, problem }
    }
  }

  @offset += at
  if @is_finished and at < piece.size { fail Damaged { offset: @offset, problem: :trailing_bytes } }
}

inline fn Decoder.decode_record(edit self, piece: [u8], edit at: Size, edit out: List<Event>) {
  match read_byte(piece, edit at) {
    packed.mark_tag => out.push(@decode_event(:mark, piece, edit at))
    packed.send_tag => out.push(@decode_event(:send, piece, edit at))
    packed.receive_tag => out.push(@decode_event(:receive, piece, edit at))
    packed.turns_tag => {
      turns = read_number(piece, edit at)
      if turns > (counter.max_ticks - @ticks) >> @header.stamp_bits { fail Problem.too_late }
      @ticks += turns << @header.stamp_bits
    }
    packed.end_tag => {
      if read_number(piece, edit at) != @count { fail Problem.wrong_count }
      @is_finished = true
    }
    else => fail Problem.unknown_tag
  }
}

inline fn Decoder.decode_event(edit self, kind: Kind, piece: [u8], edit at: Size) -> Event {
  bits = @header.stamp_bits
  var stamp = u32(0)
  for i in 0..stamp_size(bits) { stamp |= u32(read_byte(piece, edit at)) << (8 * i) }
  if Int(stamp) >> bits != 0 { fail Problem.wide_stamp }
  peer = if kind is :mark { 0 } else { read_byte(piece, edit at) }
  value = read_number(piece, edit at)

  @ticks = Ticks.of(counter.extend(@ticks, stamp, bits)) else fail Problem.too_late
  time = @tick.time_of(@ticks) else fail Problem.too_late
  @count += 1
  Event { time, value, kind, peer }
}

inline fn read_byte(piece: [u8], edit at: Size) -> u8 {
  byte = piece.get(at) else fail Problem.cut_short
  at += 1
  byte
}

inline fn read_number(piece: [u8], edit at: Size) -> Value {
  var end: Int = at
  number = leb128.read(piece, edit end) else {
    fail if piece.size - at < leb128.max_size { Problem.cut_short } else { Problem.large_number }
  }

  at = end
  Value.of(number) else fail Problem.large_number
}
