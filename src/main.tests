// These tests run the real main on a simulated machine.
import server/scenarios {
  CommandResult, check_all_or_nothing, read_file, read_file_bytes, run_command, write_file,
}
import ./samples { Row, mark, receive, send, trace_of }

fn with_tool(scene: fn()) {
  scenarios.run(main, autostart: false, () => {
    write_file("a", trace_of(0, [mark(200, 7), send(300, 1, 0), receive(900, 1, 0)]))
    write_file("b", trace_of(1, [receive(10, 0, 0), send(110, 0, 0)]))
    scene()
  })
}

fn refusal(exit_code: u8, message: Str) -> CommandResult {
  CommandResult { exit_code, stderr: "clockmend: {message}\n" }
}

test "dump lists events with their extended times" with scenarios {
  with_tool(() => {
    expect run_command("dump a") == CommandResult {
      stdout: """
        # core 0: 8-bit stamps at 1000000000 Hz
        # local_ns\tindex\tevent\tpeer\tvalue
        200\t0\tmark\t-\t7
        300\t1\tsend\t1\t0
        900\t2\treceive\t1\t0

        """,
    }
  })
}

test "dump lists what a trace recorded before it was cut short" with scenarios {
  with_tool(() => {
    whole = read_file_bytes("a") else panic("it was written")
    write_file("cut", whole[..whole.size - 2])
    expect run_command("dump cut") == CommandResult {
      ..refusal(1, "cut: byte 27: the trace is cut short"),
      stdout: run_command("dump a").stdout,
    }
  })
}

test "a file that's missing or isn't a trace is refused" with scenarios {
  with_tool(() => {
    write_file("text", "hello")
    expect run_command("dump text") == refusal(1, "text: byte 0: this isn't a trace file")
    expect run_command("dump x") == refusal(2, "x: no such file or folder")
  })
}

test "a folder that's given as a trace is called a folder" with scenarios {
  with_tool(() => {
    expect run_command("simulate -o board --events 0").exit_code == 0
    expect run_command(each("mend board", "dump board")) == refusal(2, "board: it's a folder")
  })
}

test "simulate writes a trace for each core, but not among other files" with scenarios {
  with_tool(() => {
    expect run_command("simulate -o board --cores 2 --events 50 --drift 0") == CommandResult {
      stdout: """
        core 0: 1000000000 Hz, true drift +0.000 ppm against core 0
        core 1: 100000000 Hz, true drift +0.000 ppm against core 0

        """,
    }

    dumps =
      run_command("dump board/core0.trace").stdout + run_command("dump board/core1.trace").stdout
    expect dumps.lines().count(line => not line.starts_with("#")) == 50
    expect run_command("simulate -o board") == refusal(2, "board: the folder isn't empty")
    expect run_command("simulate -o other --cores 2 --silent 3").exit_code == 2
  })
}

// Core 1's reply is stamped before core 0's question. The round trip leaves 500 ns to share.
const timeline = """
  # time_ns\tcore\tindex\tevent\tpeer\tvalue\tshift_ns
  40\t9\t0\tsend\t8\t0\t0
  200\t0\t0\tmark\t-\t7\t0
  300\t0\t1\tsend\t1\t0\t0
  550\t1\t0\treceive\t0\t0\t0
  650\t1\t1\tsend\t0\t0\t0
  900\t0\t2\treceive\t1\t0\t0

  """

const summary = """
  #  core  status     reference  events  uncertainty_ns  offset_ns  drift_ppm    min_ppm    max_ppm  wander_ns  moved  max_shift_ns
  #     0  reference          -       3               2          -          -          -          -          -      0             0
  #     1  aligned            0       2             261        540     +0.000  -1000.001  +1002.005          0      0             0
  #     9  unaligned          -       1       unbounded          -          -          -          -          -      0             0
  # events: 6, matched messages: 2, unmatched sends: 1, unmatched receives: 0

  """

test "mend prints or saves a timeline, whatever order the traces are named in" with scenarios {
  with_tool(() => {
    write_file("c", trace_of(9, [send(40, 8, 0)]))
    expect run_command("mend a b c") == CommandResult { stdout: timeline + summary }
    expect run_command("mend c b a -o merged") == CommandResult { stderr: summary }
    expect read_file("merged") == timeline + summary
  })
}

test "the summary shows drift, smoothing, and clocks that can't be bounded" with scenarios {
  with_tool(() => {
    // Core 1's clock gains 100 ns in 1 ms, and core 2 only listens.
    write_file("a", trace_of(0, [
      send(0, 1, 0),
      receive(20, 1, 0),
      send(1_000_000, 1, 1),
      receive(1_000_020, 1, 1),
    ]))
    write_file("b", trace_of(1, [
      receive(10, 0, 0),
      send(10, 0, 0),
      receive(1_000_110, 0, 1),
      send(1_000_110, 0, 1),
      send(1_000_200, 2, 0),
    ]))
    write_file("c", trace_of(2, [receive(0, 1, 0)]))
    rows = run_command("mend a b c -o merged").stderr
      .lines()
      .map(line => line.words().map(word => "{word}"))
    expect rows[2][2] == "aligned" and rows[2][7].to_float() is some(ppm) and 99.9 < ppm < 100.1
    expect rows[3][1..6].join(" ") == "2 one-way 0 1 unbounded"

    strained = run_command("mend a b --max-drift 0").stdout
    expect strained.contains("strained") and strained.contains("\n1\t1\t0\treceive\t0\t0\t42\n")
    expect not run_command("mend a b --max-drift 0 --wander 50").stdout.contains("strained")
  })
}

test "the limits of a drift are rounded outward" with scenarios {
  with_tool(() => {
    // Core 1's clock gains 12.3454 ppm.
    (end, fast_end) = (1_000_000_000_000, 1_000_012_345_400)
    asker = [send(0, 1, 0), receive(0, 1, 0), send(end, 1, 1), receive(end, 1, 1)]
    replier = [receive(0, 0, 0), send(0, 0, 0), receive(fast_end, 0, 1), send(fast_end, 0, 1)]
    write_file("a", trace_of(0, asker))
    write_file("b", trace_of(1, replier))

    row = run_command("mend a b -o merged").stderr.lines()[2].words().map(word => "{word}")
    expect row[8..10].join(" ") == "+12.345 +12.346"
  })
}

test "the summary names a reference by its number, and counts receives with no send"
    with scenarios {
  with_tool(() => {
    write_file("a", trace_of(7, [send(0, 200, 5), receive(1, 3, 0)]))
    write_file("b", trace_of(200, [receive(0, 7, 4), receive(9, 7, 5), receive(9, 7, 6)]))
    lines = run_command("mend a b -o merged").stderr.lines()
    expect lines[2].words().map(word => "{word}")[1..4].join(" ") == "200 one-way 7"
    expect lines[3] == "# events: 5, matched messages: 1, unmatched sends: 0, unmatched receives: 3"
  })
}

test "traces that can't be merged are refused, and nothing is written" with scenarios {
  with_tool(() => {
    (other, message) = each(
      (trace_of(0, []), "a and b are both traces of core 0"),
      (copy trace_of(1, [])[..15], "b: byte 14: the trace is cut short"),
      (
        trace_of(1, [send(0, 0, 0), send(1, 0, 2)]),
        "b: event 1: a send of message 2 can't follow one of message 0",
      ),
      (
        trace_of(1, [receive(0, 1, 0), send(1, 1, 0)]),
        "b: event 0: no order is possible, since this receive comes before its own send",
      ),
    )
    write_file("b", other)
    write_file("merged", "earlier")
    expect run_command("mend a b") == refusal(1, message)
    expect run_command("mend a b -o merged") == refusal(1, message)
    expect read_file("merged") == "earlier"
  })
}

test "a trace is never replaced by the output" with scenarios {
  with_tool(() => {
    before = read_file_bytes("a")
    expect run_command(each("mend -o a b", "mend -o a a b"))
      == refusal(2, "--out names a trace, which won't be replaced")
    expect read_file_bytes("a") == before
  })
}

test "a wrong command line is refused" with scenarios {
  with_tool(() => {
    expect run_command(each("mend", "mend a --window 1", "mend a --max-drift 100001")).exit_code
      == 2
  })
}

test "whatever fails, the saved timeline is the old one or the new one" with scenarios {
  with_tool(() => {
    write_file("merged", "earlier")
    check_all_or_nothing("mend a b -o merged")
  })
}

test "a damaged trace is mended or refused" (position: u8, byte: u8) with scenarios {
  with_tool(() => {
    var damaged = read_file_bytes("a") else panic("it was written")
    damaged[position % damaged.size] = byte
    write_file("a", damaged)
    outcome = run_command("mend a b")
    expect outcome.exit_code == 0 or (outcome.exit_code == 1 and outcome.stdout == "")
  })
}

const clocks_heading = "# core\tfrom_ns\tto_ns\tfrom_offset_ns\tto_offset_ns\tuncertainty_ns\n"

test "--clocks saves a piece for each core that has events, and changes nothing else"
    with scenarios {
  with_tool(() => {
    write_file("c", trace_of(9, [send(40, 8, 0)]))
    expect run_command("mend c b a --clocks table") == CommandResult { stdout: timeline + summary }
    pieces = "0\t200\t900\t0\t0\t2\n1\t10\t110\t540\t540\t261\n"
    expect read_file("table") == clocks_heading + pieces + "9\t40\t40\t0\t0\tunbounded\n"

    write_file("c", trace_of(9, []))
    expect run_command("mend a b c --clocks table -o merged").exit_code == 0
    expect read_file("table") == clocks_heading + pieces
  })
}

test "--clocks can't name a trace" with scenarios {
  with_tool(() => {
    before = read_file_bytes("b")
    expect run_command(each("mend a b --clocks b -o merged", "mend a --clocks b"))
      == refusal(2, "--clocks names a trace, which won't be replaced")
    expect read_file_bytes("b") == before and read_file("merged") is none
  })
}

test "--clocks can't name the timeline's file, whether or not that exists" with scenarios {
  with_tool(() => {
    if each(true, false) { write_file("merged", "earlier") }
    before = read_file("merged")
    expect run_command("mend a b -o merged --clocks {each("merged", "./merged")}")
      == refusal(2, "--clocks and --out name the same file")
    expect read_file("merged") == before
  })
}

test "if one output can't be written, the other isn't either" with scenarios {
  with_tool(() => {
    outputs = each("-o x/merged --clocks table", "-o merged --clocks x/table", "--clocks x/table")
    outcome = run_command("mend a b {outputs}")
    expect outcome.exit_code == 2 and outcome.stdout == ""
    expect read_file("merged") is none and read_file("table") is none
  })
}

test "whatever fails, the saved clocks are the old ones or the new ones" with scenarios {
  with_tool(() => {
    write_file("table", "earlier")
    check_all_or_nothing("mend a b --clocks table")
  })
}

const megahertz = 1_000_000

fn cells_of(text: Str) -> List<List<Text>> {
  text.lines().map(line => line.words().map(word => "{word}"))
}

test "with --steady-for, an unaligned core keeps its own clock in one piece" with scenarios {
  with_tool(() => {
    write_file("a", trace_of(0, [mark(10, 1), mark(5000, 2)], megahertz))
    write_file("b", trace_of(3, [mark(20, 7)], megahertz))
    write_file("c", trace_of(5, [], megahertz))
    expect run_command("mend a b c --steady-for 1000000 --clocks table") == CommandResult {
      stdout: """
        # time_ns\tcore\tindex\tevent\tpeer\tvalue\tshift_ns
        10000\t0\t0\tmark\t-\t1\t0
        20000\t3\t0\tmark\t-\t7\t0
        5000000\t0\t1\tmark\t-\t2\t0
        #  core  status     reference  events  uncertainty_ns  offset_ns  drift_ppm  min_ppm  max_ppm  wander_ns  moved  max_shift_ns
        #     0  unaligned          -       2       unbounded          -          -        -        -          -      0             0
        #     3  unaligned          -       1       unbounded          -          -        -        -          -      0             0
        #     5  unaligned          -       0       unbounded          -          -        -        -          -      0             0
        # events: 3, matched messages: 0, unmatched sends: 0, unmatched receives: 0

        """,
    }

    expect read_file("table")
      == clocks_heading + "0\t10000\t5000000\t0\t0\tunbounded\n3\t20000\t20000\t0\t0\tunbounded\n"
  })
}

// When core 0 asked, core 1 heard and replied, and core 0 heard, in microseconds by their own
// clocks. Core 1's is 900 ppm fast for a second, and then 900 ppm slow.
const round_trips: [[Int; 4]] = [
  [813, 3841, 3847, 877],
  [68148, 71253, 71260, 68218],
  [137476, 140618, 140631, 137540],
  [204140, 207390, 207403, 204291],
  [272930, 276231, 276248, 273023],
  [340535, 343859, 343866, 340579],
  [408576, 411955, 411962, 408616],
  [477301, 480808, 480814, 477467],
  [545137, 548701, 548706, 545305],
  [613151, 616757, 616767, 613240],
  [680204, 683857, 683872, 680312],
  [749683, 753436, 753443, 749849],
  [816235, 820043, 820055, 816408],
  [884006, 887818, 887836, 884053],
  [952135, 956008, 956013, 952171],
  [1020678, 1024610, 1024628, 1020772],
  [1089311, 1093151, 1093161, 1089379],
  [1156716, 1160529, 1160548, 1156878],
  [1225064, 1228849, 1228863, 1225251],
  [1293330, 1296994, 1297002, 1293390],
  [1361415, 1365049, 1365060, 1361517],
  [1428842, 1432420, 1432436, 1429003],
  [1496692, 1500218, 1500238, 1496859],
  [1564170, 1567576, 1567582, 1564202],
  [1633048, 1636413, 1636430, 1633129],
  [1700906, 1704228, 1704233, 1700984],
  [1768275, 1771570, 1771575, 1768457],
  [1836828, 1839989, 1839998, 1836898],
  [1905977, 1909072, 1909080, 1906019],
  [1972836, 1975913, 1975931, 1972996],
]

fn write_turning_board() {
  var asker = List<Row>(), replier = List<Row>()
  for i, [asked, heard, replied, answered] in round_trips {
    asker.extend([send(asked, 1, 20 + i), receive(answered, 1, 20 + i)])
    replier.extend([receive(heard, 0, 20 + i), send(replied, 0, 20 + i)])
  }

  write_file("a", trace_of(0, asker, megahertz))
  write_file("b", trace_of(1, replier, megahertz))
}

test "a clock that turns around strains one line, but is followed by pieces" with scenarios {
  with_tool(() => {
    write_turning_board()
    expect cells_of(run_command("mend a b --wander 50000 -o merged").stderr)[2][2] == "strained"

    outcome = run_command("mend a b --wander 50000 --steady-for 200000000 -o merged --clocks table")
    row = cells_of(outcome.stderr)[2]
    expect outcome.exit_code == 0 and row[2] == "aligned" and row[8..11].join(" ") == "- - 50000"
    expect (read_file("merged") else "").lines().count(line => not line.starts_with("#")) == 120

    lines =
      cells_of(read_file("table") else "")[1..].map(line => line.filter_map(cell => cell.to_int()))
    expect lines[0] == [0, 1000 * round_trips[0][0], 1000 * round_trips[29][3], 0, 0, 1001]
    pieces = lines[1..]
    expect pieces.all(piece => piece[0] == 1)
    turn = pieces.find_where(piece => piece[4] > piece[3]) else panic("the offset rises")
    expect turn > 0 and pieces[turn..].all(piece => piece[4] > piece[3])

    // The summary describes the same pieces.
    (first, last) = (pieces[0], pieces[pieces.size - 1])
    (span, change) = (F64(last[2] - first[1]), F64(last[4] - first[3]))
    expect row[6].to_int() == first[3]
    expect row[7].to_float() is some(ppm) and (ppm + 1e6 * change / (span + change)).abs() <= 0.001
    expect row[12].to_int() is some(shift)
      and row[5].to_int() == pieces.map(piece => piece[5] + shift).max()
  })
}

test "a clock that turns more sharply than --wander allows is still strained" with scenarios {
  with_tool(() => {
    write_turning_board()
    row = cells_of(
      run_command("mend a b --steady-for 1000000000 --wander 1000 -o merged").stderr
    )[2]
    expect row[2] == "strained" and row[10].to_int() is some(wander) and wander > 1000
  })
}

test "a --steady-for that's too short for a trace is refused, with the least that suits all"
    with scenarios {
  with_tool(() => {
    write_file("a", trace_of(0, [mark(0, 1), mark(4_500_000, 2)], megahertz))
    write_file("b", trace_of(1, [mark(77, 1), mark(5_000_077, 2)], megahertz))
    expect run_command(
      "mend a b --steady-for {each(1_000_000, 1_220_703)} -o merged --clocks table"
    ) == refusal(2, "b is too long for this --steady-for, which has to be at least 1220704")
    expect read_file("merged") is none and read_file("table") is none
    expect run_command("mend a b --steady-for 1220704").exit_code == 0

    write_file("a", trace_of(0, [mark(0, 1), mark(4_096_000, 2)], megahertz))
    expect run_command("mend a --steady-for 1000000").exit_code == 0
  })
}

test "--steady-for is from a million to 2^50" with scenarios {
  with_tool(() => {
    expect run_command("mend a b --steady-for {each(1_000_000, 1 << 50)}").exit_code == 0
    outcome = run_command("mend a b --steady-for {each(999_999, (1 << 50) + 1)}")
    expect outcome.exit_code == 2
      and outcome.stdout == ""
      and outcome.stderr.contains("--steady-for")
  })
}

fn write_lone_marks() {
  write_file(
    "a",
    trace_of(0, [mark(0, 1), mark(10, 2), mark(11, 3), mark(19, 4), mark(301, 5)], megahertz),
  )
  write_file("b", trace_of(3, [mark(25, 7)], megahertz))
}

test "--step rounds times up, and the summary counts the moves" with scenarios {
  with_tool(() => {
    write_lone_marks()
    expect run_command("mend a b --step 10000") == CommandResult {
      stdout: """
        # time_ns\tcore\tindex\tevent\tpeer\tvalue\tshift_ns
        0\t0\t0\tmark\t-\t1\t0
        10000\t0\t1\tmark\t-\t2\t0
        20000\t0\t2\tmark\t-\t3\t9000
        20000\t0\t3\tmark\t-\t4\t1000
        30000\t3\t0\tmark\t-\t7\t5000
        310000\t0\t4\tmark\t-\t5\t9000
        #  core  status     reference  events  uncertainty_ns  offset_ns  drift_ppm  min_ppm  max_ppm  wander_ns  moved  max_shift_ns
        #     0  unaligned          -       5       unbounded          -          -        -        -          -      3          9000
        #     3  unaligned          -       1       unbounded          -          -        -        -          -      1          5000
        # events: 6, matched messages: 0, unmatched sends: 0, unmatched receives: 0

        """,
    }

    expect run_command("mend a --step 1000000000") == CommandResult {
      stdout: """
        # time_ns\tcore\tindex\tevent\tpeer\tvalue\tshift_ns
        0\t0\t0\tmark\t-\t1\t0
        1000000000\t0\t1\tmark\t-\t2\t999990000
        1000000000\t0\t2\tmark\t-\t3\t999989000
        1000000000\t0\t3\tmark\t-\t4\t999981000
        1000000000\t0\t4\tmark\t-\t5\t999699000
        #  core  status     reference  events  uncertainty_ns  offset_ns  drift_ppm  min_ppm  max_ppm  wander_ns  moved  max_shift_ns
        #     0  unaligned          -       5       unbounded          -          -        -        -          -      4     999990000
        # events: 5, matched messages: 0, unmatched sends: 0, unmatched receives: 0

        """,
    }
  })
}

fn write_two_round_trips() {
  write_file(
    "a",
    trace_of(
      0,
      [send(12, 1, 0), receive(215, 1, 0), send(1012, 1, 1), receive(1215, 1, 1)],
      megahertz,
    ),
  )
  write_file(
    "b",
    trace_of(
      1,
      [mark(475, 9), receive(613, 0, 0), send(614, 0, 0), receive(1613, 0, 1), send(1614, 0, 1)],
      megahertz,
    ),
  )
}

test "--step adds to the uncertainty, and leaves the clocks as they are" with scenarios {
  with_tool(() => {
    write_two_round_trips()
    plain = run_command("mend a b --clocks plain")
    expect plain == CommandResult {
      stdout: """
        # time_ns\tcore\tindex\tevent\tpeer\tvalue\tshift_ns
        -25000\t1\t0\tmark\t-\t9\t0
        12000\t0\t0\tsend\t1\t0\t0
        113000\t1\t1\treceive\t0\t0\t0
        114000\t1\t2\tsend\t0\t0\t0
        215000\t0\t1\treceive\t1\t0\t0
        1012000\t0\t2\tsend\t1\t1\t0
        1113000\t1\t3\treceive\t0\t1\t0
        1114000\t1\t4\tsend\t0\t1\t0
        1215000\t0\t3\treceive\t1\t1\t0
        #  core  status     reference  events  uncertainty_ns  offset_ns  drift_ppm    min_ppm    max_ppm  wander_ns  moved  max_shift_ns
        #     0  reference          -       4            1001          -          -          -          -          -      0             0
        #     1  aligned            0       5          103149    -500000     +0.000  -1000.001  +1002.005          0      0             0
        # events: 9, matched messages: 4, unmatched sends: 0, unmatched receives: 0

        """,
    }

    expect run_command("mend a b --step 1 --clocks fine") == plain
    expect run_command("mend a b --step 10000 --clocks coarse") == CommandResult {
      stdout: """
        # time_ns\tcore\tindex\tevent\tpeer\tvalue\tshift_ns
        -20000\t1\t0\tmark\t-\t9\t5000
        20000\t0\t0\tsend\t1\t0\t8000
        120000\t1\t1\treceive\t0\t0\t7000
        120000\t1\t2\tsend\t0\t0\t6000
        220000\t0\t1\treceive\t1\t0\t5000
        1020000\t0\t2\tsend\t1\t1\t8000
        1120000\t1\t3\treceive\t0\t1\t7000
        1120000\t1\t4\tsend\t0\t1\t6000
        1220000\t0\t3\treceive\t1\t1\t5000
        #  core  status     reference  events  uncertainty_ns  offset_ns  drift_ppm    min_ppm    max_ppm  wander_ns  moved  max_shift_ns
        #     0  reference          -       4            9001          -          -          -          -          -      4          8000
        #     1  aligned            0       5          110149    -500000     +0.000  -1000.001  +1002.005          0      5          7000
        # events: 9, matched messages: 4, unmatched sends: 0, unmatched receives: 0

        """,
    }

    expect read_file("plain") is some(clocks)
      and read_file("fine") == clocks
      and read_file("coarse") == clocks
  })
}

test "--step rounds sends with no receive, beside a core with no events" with scenarios {
  with_tool(() => {
    write_file("a", trace_of(0, [send(5, 1, 0), send(405, 1, 1)], megahertz))
    write_file("b", trace_of(1, [mark(100, 2)], megahertz))
    write_file("c", trace_of(2, [], megahertz))
    expect run_command("mend a b c --step 7") == CommandResult {
      stdout: """
        # time_ns\tcore\tindex\tevent\tpeer\tvalue\tshift_ns
        5005\t0\t0\tsend\t1\t0\t5
        100002\t1\t0\tmark\t-\t2\t2
        405006\t0\t1\tsend\t1\t1\t6
        #  core  status     reference  events  uncertainty_ns  offset_ns  drift_ppm  min_ppm  max_ppm  wander_ns  moved  max_shift_ns
        #     0  unaligned          -       2       unbounded          -          -        -        -          -      2             6
        #     1  unaligned          -       1       unbounded          -          -        -        -          -      1             2
        #     2  unaligned          -       0       unbounded          -          -        -        -          -      0             0
        # events: 3, matched messages: 0, unmatched sends: 2, unmatched receives: 0

        """,
    }
  })
}

test "--step never shows a message as received when it was sent" with scenarios {
  with_tool(() => {
    write_file("c", trace_of(9, [mark(950, 0)]))
    cells = cells_of(
      run_command("mend a b c --step 1000 --window {each(2, 65_536, Int.max_value())}").stdout
    )
    expect cells[1..7].map(line => line.join(" ")) == [
      "1000 0 0 mark - 7 800",
      "1000 0 1 send 1 0 700",
      "1000 9 0 mark - 0 50",
      "2000 1 0 receive 0 0 1450",
      "2000 1 1 send 0 0 1350",
      "3000 0 2 receive 1 0 2100",
    ]
    expect cells[8].join(" ") == "# 0 reference - 3 2102 - - - - - 3 2100"
  })
}

fn step_warning(delay: Int) -> Text {
  "clockmend: warning: --step put off events by up to {delay} ns; try a smaller step\n"
}

test "--step warns when it has put off a receive" with scenarios {
  with_tool(() => {
    write_two_round_trips()
    expect run_command("mend a b --step 1000000") == CommandResult {
      stdout: """
        # time_ns\tcore\tindex\tevent\tpeer\tvalue\tshift_ns
        0\t1\t0\tmark\t-\t9\t25000
        1000000\t0\t0\tsend\t1\t0\t988000
        2000000\t1\t1\treceive\t0\t0\t1887000
        2000000\t1\t2\tsend\t0\t0\t1886000
        3000000\t0\t1\treceive\t1\t0\t2785000
        3000000\t0\t2\tsend\t1\t1\t1988000
        4000000\t1\t3\treceive\t0\t1\t2887000
        4000000\t1\t4\tsend\t0\t1\t2886000
        5000000\t0\t3\treceive\t1\t1\t3785000
        #  core  status     reference  events  uncertainty_ns  offset_ns  drift_ppm    min_ppm    max_ppm  wander_ns  moved  max_shift_ns
        #     0  reference          -       4         3786001          -          -          -          -          -      4       3785000
        #     1  aligned            0       5         2990149    -500000     +0.000  -1000.001  +1002.005          0      5       2887000
        # events: 9, matched messages: 4, unmatched sends: 0, unmatched receives: 0

        """,
      stderr: step_warning(3_000_000),
    }
  })
}

// Each event's time, by its core and index.
fn times_in(printed: Str) -> Map<(Text, Text), Int> {
  lines = cells_of(printed).filter(cells => cells[0] != "#")
  Map.of(lines, cells => ((cells[1], cells[2]), cells[0].to_int() else panic("it's a time")))
}

type ShortStep = Int where 1 <= it <= 3000

test "standard error ends by saying how far --step went beyond rounding, if it did" (
  step: ShortStep,
  seed: u64,
) with scenarios {
  with_tool(() => {
    for core, rows in samples.rows_by_core(samples.act_out(samples.busy_actions([], seed))) {
      write_file(["a", "b", "c"][core], trace_of(u8(core), rows))
    }

    smoothed = times_in(run_command("mend a b c").stdout)
    outcome = run_command("mend a b c --step {step} -o merged --clocks table")
    saved = read_file("merged") else panic("it was saved")
    delay = times_in(saved)
        .map(
          (event, time) => time - (smoothed.get(event) else panic("it's in both")).round_up(step)
        )
        .max()
      else 0

    ending = saved.lines().last_items(5).join("\n") + "\n"
    expect outcome
      == CommandResult { stderr: if delay > 0 { ending + step_warning(delay) } else { ending } }
  })
}

test "--step is a whole number from 1 to a billion" with scenarios {
  with_tool(() => {
    write_lone_marks()
    step = each("0", "1000000001", "-1", "2.5", "1us", "99999999999999999999", "")
    outcome = run_command("mend a b {each("", "-o merged --clocks table ")}--step {step}")
    expect outcome.exit_code == 2 and outcome.stdout == "" and outcome.stderr.contains("--step")
    expect read_file("merged") is none and read_file("table") is none
  })
}

test "dump extends stamps that wrap or sit out whole turns, with or without an end record"
    with scenarios {
  with_tool(() => {
    header: List<u8> = ['M', 'C', 'T', '1', 3, 7, 0x40, 0x42, 0x0f, 0, 0, 0, 0, 0]
    records: List<u8> = [1, 100, 7, 2, 127, 2, 5, 3, 2, 2, 9, 1, 2, 0, 4, 6, 2, 104, 2, 6]
    listing = """
      # core 3: 7-bit stamps at 1000000 Hz
      # local_ns\tindex\tevent\tpeer\tvalue
      100000\t0\tmark\t-\t7
      127000\t1\tsend\t2\t5
      130000\t2\treceive\t2\t9
      130000\t3\tmark\t-\t0
      1000000\t4\tsend\t2\t6

      """

    write_file("a", header + records + [5, 5])
    expect run_command("dump a") == CommandResult { stdout: listing }
    write_file("a", header + records)
    expect run_command("dump a")
      == CommandResult { ..refusal(1, "a: byte 34: the trace is cut short"), stdout: listing }
  })
}

// Writes a trace whose times are in microseconds.
fn write_trace(name: Str, core: u8, rows: [Row]) {
  write_file(name, trace_of(core, rows, megahertz))
}

test "a message that overtakes another is refused" with scenarios {
  with_tool(() => {
    write_trace("a", 0, [send(10, 1, 0), send(20, 1, 1)])
    write_trace("b", 1, [receive(30, 0, 1), receive(40, 0, 0)])
    expect run_command("mend a b")
      == refusal(1, "b: event 1: a receive of message 0 can't follow one of message 1")
  })
}

test "a deadlock's refusal names a receive inside it, and not one that only waits for it"
    with scenarios {
  with_tool(() => {
    write_trace("a", 0, [receive(5, 1, 0)])
    write_trace("b", 1, [mark(0, 0), receive(1, 2, 0), send(2, 2, 0), send(3, 0, 0)])
    write_trace("c", 2, [receive(1, 1, 0), send(2, 1, 0)])
    write_trace("d", 3, [mark(9, 1)])
    (traces, named) = each(("a b c d", "c: event 0"), ("a b c", "b: event 1"))
    expect run_command("mend {traces}")
      == refusal(1, "{named}: no order is possible, since this receive comes before its own send")
  })
}

test "each group has its own reference, and a core that only writes to itself has none"
    with scenarios {
  with_tool(() => {
    write_trace("a", 0, [send(10, 2, 0)])
    write_trace("b", 1, [send(100, 2, 0), receive(190, 2, 0)])
    write_trace("c", 2, [receive(500, 0, 0), receive(510, 1, 0), send(520, 1, 0)])
    write_trace("d", 3, [receive(7, 4, 0)])
    write_trace("e", 4, [send(500, 3, 0)])
    write_trace("f", 5, [send(20, 5, 0), receive(30, 5, 0), receive(40, 9, 3)])
    expect run_command("mend a b c d e f") == CommandResult {
      stdout: """
        # time_ns\tcore\tindex\tevent\tpeer\tvalue\tshift_ns
        6997\t4\t0\tsend\t3\t0\t0
        7000\t3\t0\treceive\t4\t0\t0
        20000\t5\t0\tsend\t5\t0\t0
        30000\t5\t1\treceive\t5\t0\t0
        40000\t5\t2\treceive\t9\t3\t0
        100000\t1\t0\tsend\t2\t0\t0
        129997\t0\t0\tsend\t2\t0\t0
        130000\t2\t0\treceive\t0\t0\t0
        140000\t2\t1\treceive\t1\t0\t0
        150000\t2\t2\tsend\t1\t0\t0
        190000\t1\t1\treceive\t2\t0\t0
        #  core  status     reference  events  uncertainty_ns  offset_ns  drift_ppm    min_ppm    max_ppm  wander_ns  moved  max_shift_ns
        #     0  one-way            1       1       unbounded     119997     +0.000          -          -          -      0             0
        #     1  reference          -       2            1001          -          -          -          -          -      0             0
        #     2  aligned            1       3           42030    -370000     +0.000  -1000.001  +1002.005          0      0             0
        #     3  reference          -       1            1001          -          -          -          -          -      0             0
        #     4  one-way            3       1       unbounded    -493003     +0.000          -          -          -      0             0
        #     5  unaligned          -       3       unbounded          -          -          -          -          -      0             0
        # events: 11, matched messages: 5, unmatched sends: 0, unmatched receives: 1

        """,
    }
  })
}

test "a clock that drifts more than it may is strained, and both cores are smoothed"
    with scenarios {
  with_tool(() => {
    write_trace("a", 0, [send(0, 1, 0), receive(20, 1, 0), send(1000, 1, 1), receive(1020, 1, 1)])
    write_trace("b", 1, [
      receive(10, 0, 0),
      send(10, 0, 0),
      mark(138, 1),
      receive(1050, 0, 1),
      send(1050, 0, 1),
    ])
    expect run_command("mend a b --max-drift 0") == CommandResult {
      stdout: """
        # time_ns\tcore\tindex\tevent\tpeer\tvalue\tshift_ns
        0\t0\t0\tsend\t1\t0\t0
        1\t1\t0\treceive\t0\t0\t10002
        1\t1\t1\tsend\t0\t0\t10002
        24065\t0\t1\treceive\t1\t0\t4065
        127001\t1\t2\tmark\t-\t1\t9002
        1011721\t0\t2\tsend\t1\t1\t11721
        1031876\t1\t3\treceive\t0\t1\t1877
        1031876\t1\t4\tsend\t0\t1\t1877
        1031877\t0\t3\treceive\t1\t1\t11877
        #  core  status     reference  events  uncertainty_ns  offset_ns  drift_ppm  min_ppm  max_ppm  wander_ns  moved  max_shift_ns
        #     0  reference          -       4           12878          -          -        -        -          -      3         11877
        #     1  strained           0       5           42488     -20001     +0.000   -0.001   +0.001      10118      5         10002
        # events: 9, matched messages: 4, unmatched sends: 0, unmatched receives: 0

        """,
    }
  })
}

// Cores 0 and 5 are the reference's cluster. Cores 1 and 3 are another, which writes to core 0 both
// slowly and, through core 2, quickly.
fn write_shortcut_board() {
  write_trace("a", 0, [
    send(0, 5, 0),
    receive(20, 5, 0),
    receive(1000, 2, 0),
    receive(9000, 1, 0),
    receive(9010, 1, 1),
    receive(9020, 1, 2),
    send(9100, 5, 1),
    receive(9120, 5, 1),
  ])
  write_trace("b", 1, [
    send(100, 3, 0),
    receive(120, 3, 0),
    send(400, 0, 0),
    send(410, 0, 1),
    send(420, 0, 2),
    send(500, 2, 0),
  ])
  write_trace("c", 2, [receive(700, 1, 0), send(800, 0, 0)])
  write_trace("d", 3, [receive(110, 1, 0), send(110, 1, 0)])
  write_trace("e", 5, [receive(10, 0, 0), send(10, 0, 0), receive(9110, 0, 1), send(9110, 0, 1)])
}

test "a one-way cluster's lines move as a whole, to make room for a quicker route" with scenarios {
  with_tool(() => {
    write_shortcut_board()
    expect run_command("mend a b c d e") == CommandResult {
      stdout: """
        # time_ns\tcore\tindex\tevent\tpeer\tvalue\tshift_ns
        0\t0\t0\tsend\t5\t0\t0
        10000\t5\t0\treceive\t0\t0\t0
        10000\t5\t1\tsend\t0\t0\t0
        20000\t0\t1\treceive\t5\t0\t0
        500094\t1\t0\tsend\t3\t0\t0
        510094\t3\t0\treceive\t1\t0\t0
        510094\t3\t1\tsend\t1\t0\t0
        520094\t1\t1\treceive\t3\t0\t0
        800094\t1\t2\tsend\t0\t0\t0
        810094\t1\t3\tsend\t0\t1\t0
        820094\t1\t4\tsend\t0\t2\t0
        900094\t1\t5\tsend\t2\t0\t0
        900097\t2\t0\treceive\t1\t0\t0
        999997\t2\t1\tsend\t0\t0\t0
        1000000\t0\t2\treceive\t2\t0\t0
        9000000\t0\t3\treceive\t1\t0\t0
        9010000\t0\t4\treceive\t1\t1\t0
        9020000\t0\t5\treceive\t1\t2\t0
        9100000\t0\t6\tsend\t5\t1\t0
        9110000\t5\t2\treceive\t0\t1\t0
        9110000\t5\t3\tsend\t0\t1\t0
        9120000\t0\t7\treceive\t5\t1\t0
        #  core  status     reference  events  uncertainty_ns  offset_ns  drift_ppm    min_ppm    max_ppm  wander_ns  moved  max_shift_ns
        #     0  reference          -       8            1001          -          -          -          -          -      0             0
        #     1  one-way            0       6       unbounded     400094     +0.000          -          -          -      0             0
        #     2  one-way            0       2       unbounded     200097  +1002.004          -          -          -      0             0
        #     3  one-way            0       2       unbounded     400094     +0.000          -          -          -      0             0
        #     5  aligned            0       4           12011          0     +0.000  -1000.001  +1002.005          0      0             0
        # events: 22, matched messages: 11, unmatched sends: 0, unmatched receives: 0

        """,
    }
  })
}

test "a one-way cluster's curves move as a whole, to make room for a quicker route" with scenarios {
  with_tool(() => {
    write_shortcut_board()
    expect run_command("mend a b c d e --steady-for 4000000 --wander 1000") == CommandResult {
      stdout: """
        # time_ns\tcore\tindex\tevent\tpeer\tvalue\tshift_ns
        0\t0\t0\tsend\t5\t0\t0
        10000\t5\t0\treceive\t0\t0\t0
        10000\t5\t1\tsend\t0\t0\t0
        20000\t0\t1\treceive\t5\t0\t0
        500295\t1\t0\tsend\t3\t0\t0
        510295\t3\t0\treceive\t1\t0\t0
        510295\t3\t1\tsend\t1\t0\t0
        520295\t1\t1\treceive\t3\t0\t0
        800295\t1\t2\tsend\t0\t0\t0
        810295\t1\t3\tsend\t0\t1\t0
        820295\t1\t4\tsend\t0\t2\t0
        900295\t1\t5\tsend\t2\t0\t0
        900298\t2\t0\treceive\t1\t0\t0
        999997\t2\t1\tsend\t0\t0\t0
        1000000\t0\t2\treceive\t2\t0\t0
        9000000\t0\t3\treceive\t1\t0\t0
        9010000\t0\t4\treceive\t1\t1\t0
        9020000\t0\t5\treceive\t1\t2\t0
        9100000\t0\t6\tsend\t5\t1\t0
        9110000\t5\t2\treceive\t0\t1\t0
        9110000\t5\t3\tsend\t0\t1\t0
        9120000\t0\t7\treceive\t5\t1\t0
        #  core  status     reference  events  uncertainty_ns  offset_ns  drift_ppm  min_ppm  max_ppm  wander_ns  moved  max_shift_ns
        #     0  reference          -       8            1001          -          -        -        -          -      0             0
        #     1  one-way            0       6       unbounded     400295     +0.000        -        -          -      0             0
        #     2  one-way            0       2       unbounded     200298  +3019.087        -        -          -      0             0
        #     3  one-way            0       2       unbounded     400295     +0.000        -        -          -      0             0
        #     5  aligned            0       4           25140          0     +0.000        -        -       1000      0             0
        # events: 22, matched messages: 11, unmatched sends: 0, unmatched receives: 0

        """,
    }
  })
}
