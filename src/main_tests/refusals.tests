// Command lines, files and traces that are refused.
import server/scenarios { read_file, read_file_bytes, run_command, write_file }
import ../main { refusal, with_tool, write_trace }
import ../samples { mark, receive, send, trace_of }

test "a wrong command line is refused" with scenarios {
  with_tool(() => {
    expect run_command(each("mend", "mend a --window 1", "mend a --max-drift 100001")).exit_code
      == 2
  })
}

test "a file that's missing or isn't a trace is refused" with scenarios {
  with_tool(() => {
    write_file("text", "hello")
    expect run_command("dump text") == refusal(1, "text: byte 0: this isn't a trace file")
    expect run_command("dump x") == refusal(2, "x: no such file or folder")
  })
}

test "a folder that's given as a trace is called a folder" with scenarios {
  with_tool(() => {
    expect run_command("simulate -o board --events 0").exit_code == 0
    expect run_command(each("mend board", "dump board")) == refusal(2, "board: it's a folder")
  })
}

test "traces that can't be merged are refused, and nothing is written" with scenarios {
  with_tool(() => {
    (other, message) = each(
      (trace_of(0, []), "a and b are both traces of core 0"),
      (copy trace_of(1, [])[..15], "b: byte 14: the trace is cut short"),
      (
        trace_of(1, [send(0, 0, 0), send(1, 0, 2)]),
        "b: event 1: a send of message 2 can't follow one of message 0",
      ),
      (
        trace_of(1, [receive(0, 1, 0), send(1, 1, 0)]),
        "b: event 0: no order is possible, since this receive comes before its own send",
      ),
    )
    write_file("b", other)
    write_file("merged", "earlier")
    expect run_command("mend a b") == refusal(1, message)
    expect run_command("mend a b -o merged") == refusal(1, message)
    expect read_file("merged") == "earlier"
  })
}

test "a message that overtakes another is refused" with scenarios {
  with_tool(() => {
    write_trace("a", 0, [send(10, 1, 0), send(20, 1, 1)])
    write_trace("b", 1, [receive(30, 0, 1), receive(40, 0, 0)])
    expect run_command("mend a b")
      == refusal(1, "b: event 1: a receive of message 0 can't follow one of message 1")
  })
}

test "a deadlock's refusal names a receive inside it, and not one that only waits for it"
    with scenarios {
  with_tool(() => {
    write_trace("a", 0, [receive(5, 1, 0)])
    write_trace("b", 1, [mark(0, 0), receive(1, 2, 0), send(2, 2, 0), send(3, 0, 0)])
    write_trace("c", 2, [receive(1, 1, 0), send(2, 1, 0)])
    write_trace("d", 3, [mark(9, 1)])
    (traces, named) = each(("a b c d", "c: event 0"), ("a b c", "b: event 1"))
    expect run_command("mend {traces}")
      == refusal(1, "{named}: no order is possible, since this receive comes before its own send")
  })
}

test "a damaged trace is mended or refused" (position: u8, byte: u8) with scenarios {
  with_tool(() => {
    var damaged = read_file_bytes("a") else panic("it was written")
    damaged[position % damaged.size] = byte
    write_file("a", damaged)
    outcome = run_command("mend a b")
    expect outcome.exit_code == 0 or (outcome.exit_code == 1 and outcome.stdout == "")
  })
}
