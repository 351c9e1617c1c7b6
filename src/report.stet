// The text that the commands print. Columns are separated by tabs.
import ./events { Event }
import ./machine
import ./packed { Header }

pub fn dump_heading(header: Header) -> Text {
  "# core {header.core}: {header.stamp_bits}-bit stamps at {header.hertz} Hz\n"
    + "# local_ns\tindex\tevent\tpeer\tvalue\n"
}

pub fn add_dump_line(edit out: List<u8>, index: Int, event: Event) {
  add_column(edit out, event.time)
  add_column(edit out, index)
  add_event(edit out, event)
  out.push('\n')
}

pub fn true_clocks(clocks: [machine.Clock]) -> Text {
  var text = ""
  for core, clock in clocks {
    gain = F64(clock.parts_per_billion - clocks[0].parts_per_billion)
    ppm = 1e6 * gain / (1e9 + F64(clocks[0].parts_per_billion))
    text.add("core {core}: {clock.hertz} Hz, true drift {signed(ppm)} ppm against core 0\n")
  }

  text
}

fn signed(ppm: F64) -> Text { "{if ppm < 0.0 { "-" } else { "+" }}{ppm.abs().to_fixed(3)}" }

inline fn add_column(edit out: List<u8>, number: Int) {
  out.extend_number(number, 10)
  out.push('\t')
}

inline fn add_event(edit out: List<u8>, event: Event) {
  match event.kind {
    :mark => out.extend("mark\t-\t")
    :send => out.extend("send\t")
    :receive => out.extend("receive\t")
  }

  if event.kind is not :mark { add_column(edit out, event.peer) }
  out.extend_number(event.value, 10)
}
