// The option --steady-for.
import server/scenarios { CommandResult, read_file, run_command }
import ../main { cells_of, clocks_heading, refusal, with_tool, write_trace }
import ../samples { Row, mark, receive, send }

// When core 0 asked, core 1 heard and replied, and core 0 heard, in microseconds by their own
// clocks. Core 1's is 900 ppm fast for a second, and then 900 ppm slow.
const round_trips: [[Int; 4]] = [
  [813, 3841, 3847, 877],
  [68148, 71253, 71260, 68218],
  [137476, 140618, 140631, 137540],
  [204140, 207390, 207403, 204291],
  [272930, 276231, 276248, 273023],
  [340535, 343859, 343866, 340579],
  [408576, 411955, 411962, 408616],
  [477301, 480808, 480814, 477467],
  [545137, 548701, 548706, 545305],
  [613151, 616757, 616767, 613240],
  [680204, 683857, 683872, 680312],
  [749683, 753436, 753443, 749849],
  [816235, 820043, 820055, 816408],
  [884006, 887818, 887836, 884053],
  [952135, 956008, 956013, 952171],
  [1020678, 1024610, 1024628, 1020772],
  [1089311, 1093151, 1093161, 1089379],
  [1156716, 1160529, 1160548, 1156878],
  [1225064, 1228849, 1228863, 1225251],
  [1293330, 1296994, 1297002, 1293390],
  [1361415, 1365049, 1365060, 1361517],
  [1428842, 1432420, 1432436, 1429003],
  [1496692, 1500218, 1500238, 1496859],
  [1564170, 1567576, 1567582, 1564202],
  [1633048, 1636413, 1636430, 1633129],
  [1700906, 1704228, 1704233, 1700984],
  [1768275, 1771570, 1771575, 1768457],
  [1836828, 1839989, 1839998, 1836898],
  [1905977, 1909072, 1909080, 1906019],
  [1972836, 1975913, 1975931, 1972996],
]

fn write_turning_board() {
  var asker = List<Row>(), replier = List<Row>()
  for i, [asked, heard, replied, answered] in round_trips {
    asker.extend([send(asked, 1, 20 + i), receive(answered, 1, 20 + i)])
    replier.extend([receive(heard, 0, 20 + i), send(replied, 0, 20 + i)])
  }

  write_trace("a", 0, asker)
  write_trace("b", 1, replier)
}

test "with --steady-for, an unaligned core keeps its own clock in one piece" with scenarios {
  with_tool(() => {
    write_trace("a", 0, [mark(10, 1), mark(5000, 2)])
    write_trace("b", 3, [mark(20, 7)])
    write_trace("c", 5, [])
    expect run_command("mend a b c --steady-for 1000000 --clocks table") == CommandResult {
      stdout: """
        # time_ns\tcore\tindex\tevent\tpeer\tvalue\tshift_ns
        10000\t0\t0\tmark\t-\t1\t0
        20000\t3\t0\tmark\t-\t7\t0
        5000000\t0\t1\tmark\t-\t2\t0
        #  core  status     reference  events  uncertainty_ns  offset_ns  drift_ppm  min_ppm  max_ppm  wander_ns  moved  max_shift_ns
        #     0  unaligned          -       2       unbounded          -          -        -        -          -      0             0
        #     3  unaligned          -       1       unbounded          -          -        -        -          -      0             0
        #     5  unaligned          -       0       unbounded          -          -        -        -          -      0             0
        # events: 3, matched messages: 0, unmatched sends: 0, unmatched receives: 0

        """,
    }

    expect read_file("table")
      == clocks_heading + "0\t10000\t5000000\t0\t0\tunbounded\n3\t20000\t20000\t0\t0\tunbounded\n"
  })
}

test "a clock that turns around strains one line, but is followed by pieces" with scenarios {
  with_tool(() => {
    write_turning_board()
    expect cells_of(run_command("mend a b --wander 50000 -o merged").stderr)[2][2] == "strained"

    outcome = run_command("mend a b --wander 50000 --steady-for 200000000 -o merged --clocks table")
    row = cells_of(outcome.stderr)[2]
    expect outcome.exit_code == 0 and row[2] == "aligned" and row[8..11].join(" ") == "- - 50000"
    expect (read_file("merged") else "").lines().count(line => not line.starts_with("#")) == 120

    lines =
      cells_of(read_file("table") else "")[1..].map(line => line.filter_map(cell => cell.to_int()))
    expect lines[0] == [0, 1000 * round_trips[0][0], 1000 * round_trips[29][3], 0, 0, 1001]
    pieces = lines[1..]
    expect pieces.all(piece => piece[0] == 1)
    turn = pieces.find_where(piece => piece[4] > piece[3]) else panic("the offset rises")
    expect turn > 0 and pieces[turn..].all(piece => piece[4] > piece[3])

    // The summary describes the same pieces.
    (first, last) = (pieces[0], pieces[pieces.size - 1])
    (span, change) = (F64(last[2] - first[1]), F64(last[4] - first[3]))
    expect row[6].to_int() == first[3]
    expect row[7].to_float() is some(ppm) and (ppm + 1e6 * change / (span + change)).abs() <= 0.001
    expect row[12].to_int() is some(shift)
      and row[5].to_int() == pieces.map(piece => piece[5] + shift).max()
  })
}

test "a clock that turns more sharply than --wander allows is still strained" with scenarios {
  with_tool(() => {
    write_turning_board()
    row = cells_of(
      run_command("mend a b --steady-for 1000000000 --wander 1000 -o merged").stderr
    )[2]
    expect row[2] == "strained" and row[10].to_int() is some(wander) and wander > 1000
  })
}

test "a --steady-for that's too short for a trace is refused, with the least that suits all"
    with scenarios {
  with_tool(() => {
    write_trace("a", 0, [mark(0, 1), mark(4_500_000, 2)])
    write_trace("b", 1, [mark(77, 1), mark(5_000_077, 2)])
    expect run_command(
      "mend a b --steady-for {each(1_000_000, 1_220_703)} -o merged --clocks table"
    ) == refusal(2, "b is too long for this --steady-for, which has to be at least 1220704")
    expect read_file("merged") is none and read_file("table") is none
    expect run_command("mend a b --steady-for 1220704").exit_code == 0

    write_trace("a", 0, [mark(0, 1), mark(4_096_000, 2)])
    expect run_command("mend a --steady-for 1000000").exit_code == 0
  })
}

test "--steady-for is from a million to 2^50" with scenarios {
  with_tool(() => {
    expect run_command("mend a b --steady-for {each(1_000_000, 1 << 50)}").exit_code == 0
    outcome = run_command("mend a b --steady-for {each(999_999, (1 << 50) + 1)}")
    expect outcome.exit_code == 2
      and outcome.stdout == ""
      and outcome.stderr.contains("--steady-for")
  })
}
