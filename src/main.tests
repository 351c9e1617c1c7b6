// What the tests in main_tests/ share. They run the real main on a simulated machine.
import server/scenarios { CommandResult, write_file }
import ./samples { Row, mark, receive, send, trace_of }

pub const clocks_heading = "# core\tfrom_ns\tto_ns\tfrom_offset_ns\tto_offset_ns\tuncertainty_ns\n"

// The files a and b begin as the traces of two cores that make one round trip.
pub fn with_tool(scene: fn()) {
  scenarios.run(main, autostart: false, () => {
    write_file("a", trace_of(0, [mark(200, 7), send(300, 1, 0), receive(900, 1, 0)]))
    write_file("b", trace_of(1, [receive(10, 0, 0), send(110, 0, 0)]))
    scene()
  })
}

// Writes a trace whose times are in microseconds.
pub fn write_trace(name: Str, core: u8, rows: [Row]) {
  write_file(name, trace_of(core, rows, hertz: 1_000_000))
}

pub fn refusal(exit_code: u8, message: Str) -> CommandResult {
  CommandResult { exit_code, stderr: "clockmend: {message}\n" }
}

pub fn cells_of(text: Str) -> List<List<Text>> {
  text.lines().map(line => line.words().map(word => "{word}"))
}
