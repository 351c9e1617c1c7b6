// The bytes of a trace, as README.md gives them. Only claims use this, and it shares no code with
// the encoder or the decoder.
import leb128
import ./counter { Hertz, StampBits, Ticks }
import ./events { Core, Kind, Value }

// An event with its core's true count of ticks, of which a file has only the low bits.
pub data Recorded { ticks: Ticks, kind: Kind, peer: Core, value: Value }

// Whether the file begins with this header.
pub spec fn has_header(file: [u8], core: Core, bits: StampBits, hertz: Hertz) -> Bool {
  file.size >= 14
    and file[..4] == "MCT1".bytes
    and file[4] == core
    and file[5] == bits
    and file.load_le64(6) == hertz
}

pub spec fn turns_record(turns: Ticks) -> [u8] { [4] + leb128.encoding(turns) }

pub spec fn stamp_bytes(ticks: Ticks, bits: StampBits) -> [u8] {
  claim result.size == (bits + 7) / 8

  low = ticks & ((1 << bits) - 1)
  [u8(low & 255), u8((low >> 8) & 255), u8((low >> 16) & 255), u8((low >> 24) & 255)][..(bits + 7)
    / 8]
}

pub spec fn fields(event: Recorded, bits: StampBits) -> [u8] {
  (stamp, number) = (stamp_bytes(event.ticks, bits), leb128.encoding(event.value))
  if event.kind is :mark { stamp + number } else { stamp + [event.peer] + number }
}

pub spec fn event_record(event: Recorded, bits: StampBits) -> [u8] {
  tag: u8 = match event.kind {
    :mark => 1
    :send => 2
    :receive => 3
  }

  [tag] + fields(event, bits)
}

pub spec fn whole_turns(previous: Ticks, ticks: Ticks, bits: StampBits) -> Ticks {
  if ticks < previous { 0 } else { (ticks - previous) >> bits }
}

// What a core writes for an event, if its last one was at the count `previous`.
pub spec fn records_of(previous: Ticks, event: Recorded, bits: StampBits) -> [u8] {
  turns = whole_turns(previous, event.ticks, bits)
  if turns > 0 {
    turns_record(turns) + event_record(event, bits)
  } else {
    event_record(event, bits)
  }
}

pub spec fn end_record(count: Value) -> [u8] { [5] + leb128.encoding(count) }

// Whether the file, from `at` to its end, has the records of the events from `next` on and then the
// end record. The counter was at `previous` before them.
pub spec fn has_records(
  file: [u8],
  at: Int,
  previous: Ticks,
  recorded: [Recorded],
  next: Int,
  bits: StampBits,
) -> Bool {
  decreases recorded.size - next

  if next < 0 or next > recorded.size or recorded.size > events.max_value { return false }
  if next == recorded.size {
    return appears_at(file, end_record(next), at) and at + end_record(next).size == file.size
  }

  event = recorded[next]
  records = records_of(previous, event, bits)
  previous <= event.ticks
    and appears_at(file, records, at)
    and has_records(file, at + records.size, event.ticks, recorded, next + 1, bits)
}
