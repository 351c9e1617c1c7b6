// Where the timeline and the table of clocks go, and what's left if they can't.
import server/scenarios {
  CommandResult, check_all_or_nothing, read_file, read_file_bytes, run_command, write_file,
}
import ../main { clocks_heading, refusal, with_tool }
import ../samples { send, trace_of }

// Core 1's reply is stamped before core 0's question. The round trip leaves 500 ns to share.
const timeline = """
  # time_ns\tcore\tindex\tevent\tpeer\tvalue\tshift_ns
  40\t9\t0\tsend\t8\t0\t0
  200\t0\t0\tmark\t-\t7\t0
  300\t0\t1\tsend\t1\t0\t0
  550\t1\t0\treceive\t0\t0\t0
  650\t1\t1\tsend\t0\t0\t0
  900\t0\t2\treceive\t1\t0\t0

  """

const summary = """
  #  core  status     reference  events  uncertainty_ns  offset_ns  drift_ppm    min_ppm    max_ppm  wander_ns  moved  max_shift_ns
  #     0  reference          -       3               2          -          -          -          -          -      0             0
  #     1  aligned            0       2             261        540     +0.000  -1000.001  +1002.005          0      0             0
  #     9  unaligned          -       1       unbounded          -          -          -          -          -      0             0
  # events: 6, matched messages: 2, unmatched sends: 1, unmatched receives: 0

  """

test "mend prints or saves a timeline, whatever order the traces are named in" with scenarios {
  with_tool(() => {
    write_file("c", trace_of(9, [send(40, 8, 0)]))
    expect run_command("mend a b c") == CommandResult { stdout: timeline + summary }
    expect run_command("mend c b a -o merged") == CommandResult { stderr: summary }
    expect read_file("merged") == timeline + summary
  })
}

test "--clocks saves a piece for each core that has events, and changes nothing else"
    with scenarios {
  with_tool(() => {
    write_file("c", trace_of(9, [send(40, 8, 0)]))
    expect run_command("mend c b a --clocks table") == CommandResult { stdout: timeline + summary }
    pieces = "0\t200\t900\t0\t0\t2\n1\t10\t110\t540\t540\t261\n"
    expect read_file("table") == clocks_heading + pieces + "9\t40\t40\t0\t0\tunbounded\n"

    write_file("c", trace_of(9, []))
    expect run_command("mend a b c --clocks table -o merged").exit_code == 0
    expect read_file("table") == clocks_heading + pieces
  })
}

test "a trace is never replaced by the output" with scenarios {
  with_tool(() => {
    before = read_file_bytes("a")
    expect run_command(each("mend -o a b", "mend -o a a b"))
      == refusal(2, "--out names a trace, which won't be replaced")
    expect read_file_bytes("a") == before
  })
}

test "--clocks can't name a trace" with scenarios {
  with_tool(() => {
    before = read_file_bytes("b")
    expect run_command(each("mend a b --clocks b -o merged", "mend a --clocks b"))
      == refusal(2, "--clocks names a trace, which won't be replaced")
    expect read_file_bytes("b") == before and read_file("merged") is none
  })
}

test "--clocks can't name the timeline's file, whether or not that exists" with scenarios {
  with_tool(() => {
    if each(true, false) { write_file("merged", "earlier") }
    before = read_file("merged")
    expect run_command("mend a b -o merged --clocks {each("merged", "./merged")}")
      == refusal(2, "--clocks and --out name the same file")
    expect read_file("merged") == before
  })
}

test "if one output can't be written, the other isn't either" with scenarios {
  with_tool(() => {
    outputs = each("-o x/merged --clocks table", "-o merged --clocks x/table", "--clocks x/table")
    outcome = run_command("mend a b {outputs}")
    expect outcome.exit_code == 2 and outcome.stdout == ""
    expect read_file("merged") is none and read_file("table") is none
  })
}

test "whatever fails, the saved timeline is the old one or the new one" with scenarios {
  with_tool(() => {
    write_file("merged", "earlier")
    check_all_or_nothing("mend a b -o merged")
  })
}

test "whatever fails, the saved clocks are the old ones or the new ones" with scenarios {
  with_tool(() => {
    write_file("table", "earlier")
    check_all_or_nothing("mend a b --clocks table")
  })
}
