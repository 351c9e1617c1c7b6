const gigahertz = 1_000_000_000

fn file_of(records: [u8]) -> List<u8> {
  var file = List<u8>()
  _ = Encoder.start(Header { core: 7, stamp_bits: 12, hertz: gigahertz }, edit file)
  file.extend(records)
  file
}

fn decode_in_chunks(file: [u8], chunk_size: Int) -> List<Event> {
  var decoder = Decoder(file), decoded = List<Event>()
  while not decoder.is_finished {
    chunk = file[decoder.offset..].first_items(chunk_size)
    decoder.decode(chunk, chunk.size < chunk_size, edit decoded)
  }

  decoded
}

fn decode_all(file: [u8]) -> List<Event> { decode_in_chunks(file, 1000) }

// A mark at 0xffe, a send after the stamp wraps, two idle turns, a receive, and the end.
const sample: List<u8> = [1, 0xfe, 0x0f, 9, 2, 1, 0, 3, 0xac, 2, 4, 2, 3, 1, 0, 4, 0, 5, 3]

test "the format, worked by hand" {
  expect file_of([]) == ['M', 'C', 'T', '1', 7, 12, 0, 0xca, 0x9a, 0x3b, 0, 0, 0, 0]
  expect decode_all(file_of(sample)) == [
    Event { time: 0xffe, value: 9, kind: :mark },
    Event { time: 0x1001, value: 300, kind: :send, peer: 3 },
    Event { time: 0x3001, value: 0, kind: :receive, peer: 4 },
  ]
}

test "padded varints and needless turns records are read too" {
  expect decode_all(file_of([4, 0, 4, 1, 4, 0x81, 0, 1, 5, 0, 0x87, 0x80, 0, 5, 0x81, 0]))
    == [Event { time: 0x2005, value: 7, kind: :mark }]
}

data Step { gap: u32, kind: Kind, peer: Core, value: Value }

test "what's written reads back, in chunks of any size" (
  stamp_bits: StampBits,
  steps: List<Step>,
  spare: u8,
) {
  var file = List<u8>(), expected = List<Event>(), time = 0
  var encoder = Encoder.start(Header { core: 0, stamp_bits, hertz: gigahertz }, edit file)
  for step in steps {
    time += step.gap
    peer = if step.kind is :mark { 0 } else { step.peer }
    encoder.add(time, step.kind, peer, step.value, edit file)
    expected.push(Event { time, value: step.value, kind: step.kind, peer })
  }

  encoder.finish(edit file)
  expect decode_in_chunks(file, max_record_size + 1 + spare) == expected
}

test "a trace that's cut short anywhere is refused" {
  file = file_of(sample)
  expect decode_all(file[..each(4..file.size)]) fails Damaged { problem: :cut_short, .. }
}

test "a damaged header is refused" {
  expect decode_all("MCT2 and so on") fails Damaged { offset: 0, problem: :not_a_trace }
  var file = file_of([5, 0])
  file[6..14].fill(each(0, 255))
  expect decode_all(file) fails Damaged { offset: 6, problem: :bad_rate }
  file[5] = each(0, 33)
  expect decode_all(file) fails Damaged { offset: 5, problem: :bad_stamp_bits }
}

fn damage_in(records: [u8]) -> (Int, Problem)? {
  _ = decode_all(file_of(records)) catch e { return (e.offset, e.problem) }
  none
}

test damage_in {
  [5, 0]                                      => none
  [0]                                         => (14, :unknown_tag)
  [1, 0, 0x10, 0]                             => (14, :wide_stamp)
  [1, 0, 0, 0, 5, 2]                          => (18, :wrong_count)
  [5, 0, 0]                                   => (16, :trailing_bytes)
  [5, 255, 255, 255, 255, 255, 255, 255, 255, 127] => (14, :large_number)
  [5, 255, 255, 255, 255, 255, 255, 255, 255, 255, 255] => (14, :large_number)
  [4, 255, 255, 255, 255, 255, 255, 255, 127] => (14, :too_late)
  [4, 255, 255, 255, 255, 255, 127, 1, 0, 0, 0] => (21, :too_late)
  [4, 128, 128, 128, 128, 128, 128, 64, 1, 1, 0, 0] => (22, :too_late)
}
