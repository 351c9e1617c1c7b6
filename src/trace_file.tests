import system { FakeDisk }
import ./packed { Encoder }

with Fs, Disk, FileInfo, FileControl = FakeDisk.new()

fn marks(count: Int) -> List<u8> {
  var file = List<u8>()
  var encoder = Encoder.start(Header { core: 0, stamp_bits: 8, hertz: 1_000_000_000 }, edit file)
  for i in 0..count { encoder.add(100 * i, :mark, 0, i, edit file) }
  encoder.finish(edit file)
  file
}

fn TraceFile.read_rest(edit self) -> List<Event> {
  var all = List<Event>()
  while @peek() is some(event) {
    all.push(event)
    @advance()
  }

  all
}

test "a trace of several chunks is read whole, and again after a rewind" {
  io.save("t", marks(5000))
  expected = List.filled_by(5000, i => Event { time: 100 * i, value: i, kind: :mark })
  var trace = open("t")
  expect trace.read_rest() == expected
  trace.rewind()
  expect trace.read_rest() == expected
}

type FewChunks = Int where 0 <= it <= 5000

test "every event before the damage is read, and then the trace is refused" (count: FewChunks) {
  whole = marks(count)
  offset = whole.size - if count < 128 { 2 } else { 3 }

  // In place of the end record: nothing, half a mark, an unknown tag, or the wrong count.
  endings: List<List<u8>> = [[], [1, 0], [9], [5, 255, 127]]
  io.save("t", whole[..offset] + endings[each(0..4)])
  var trace = open("t")
  for _ in 0..2 {
    expect trace.read_rest() fails BadTrace { .. }
    expect trace.index == count
    trace.rewind()
  }
}

test "extra bytes are noticed, even at the edge of a chunk" {
  io.save("t", marks(each(2070..2085)) + [0])
  var trace = open("t")
  expect trace.read_rest() fails BadTrace { problem: :trailing_bytes, .. }
}

test "a trace that changes between passes is refused" {
  io.save("t", marks(3))
  var trace = open("t")
  expect trace.read_rest().size == 3
  io.open_to_write("t").write_at(0, marks(4))
  trace.rewind()
  expect trace.read_rest() fails io.Error { reason: :changed, .. }
}

test "two traces of one core are refused" {
  for name in ["a", "b"] { io.save("./{name}", marks(1)) }
  expect open_all(["a", "b"]) fails SameCore { core: 0, first: "a", second: "b" }
}
