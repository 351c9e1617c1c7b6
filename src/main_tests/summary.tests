// The statuses, references and figures that the summary gives.
import server/scenarios { CommandResult, run_command, write_file }
import ../main { with_tool, write_trace }
import ../samples { mark, receive, send, trace_of }

test "the summary shows drift, smoothing, and clocks that can't be bounded" with scenarios {
  with_tool(() => {
    // Core 1's clock gains 100 ns in 1 ms, and core 2 only listens.
    write_file("a", trace_of(0, [
      send(0, 1, 0),
      receive(20, 1, 0),
      send(1_000_000, 1, 1),
      receive(1_000_020, 1, 1),
    ]))
    write_file("b", trace_of(1, [
      receive(10, 0, 0),
      send(10, 0, 0),
      receive(1_000_110, 0, 1),
      send(1_000_110, 0, 1),
      send(1_000_200, 2, 0),
    ]))
    write_file("c", trace_of(2, [receive(0, 1, 0)]))
    rows = run_command("mend a b c -o merged").stderr
      .lines()
      .map(line => line.words().map(word => "{word}"))
    expect rows[2][2] == "aligned" and rows[2][7].to_float() is some(ppm) and 99.9 < ppm < 100.1
    expect rows[3][1..6].join(" ") == "2 one-way 0 1 unbounded"

    strained = run_command("mend a b --max-drift 0").stdout
    expect strained.contains("strained") and strained.contains("\n1\t1\t0\treceive\t0\t0\t42\n")
    expect not run_command("mend a b --max-drift 0 --wander 50").stdout.contains("strained")
  })
}

test "the limits of a drift are rounded outward" with scenarios {
  with_tool(() => {
    // Core 1's clock gains 12.3454 ppm.
    (end, fast_end) = (1_000_000_000_000, 1_000_012_345_400)
    asker = [send(0, 1, 0), receive(0, 1, 0), send(end, 1, 1), receive(end, 1, 1)]
    replier = [receive(0, 0, 0), send(0, 0, 0), receive(fast_end, 0, 1), send(fast_end, 0, 1)]
    write_file("a", trace_of(0, asker))
    write_file("b", trace_of(1, replier))

    row = run_command("mend a b -o merged").stderr.lines()[2].words().map(word => "{word}")
    expect row[8..10].join(" ") == "+12.345 +12.346"
  })
}

test "the summary names a reference by its number, and counts receives with no send"
    with scenarios {
  with_tool(() => {
    write_file("a", trace_of(7, [send(0, 200, 5), receive(1, 3, 0)]))
    write_file("b", trace_of(200, [receive(0, 7, 4), receive(9, 7, 5), receive(9, 7, 6)]))
    lines = run_command("mend a b -o merged").stderr.lines()
    expect lines[2].words().map(word => "{word}")[1..4].join(" ") == "200 one-way 7"
    expect lines[3] == "# events: 5, matched messages: 1, unmatched sends: 0, unmatched receives: 3"
  })
}

test "each group has its own reference, and a core that only writes to itself has none"
    with scenarios {
  with_tool(() => {
    write_trace("a", 0, [send(10, 2, 0)])
    write_trace("b", 1, [send(100, 2, 0), receive(190, 2, 0)])
    write_trace("c", 2, [receive(500, 0, 0), receive(510, 1, 0), send(520, 1, 0)])
    write_trace("d", 3, [receive(7, 4, 0)])
    write_trace("e", 4, [send(500, 3, 0)])
    write_trace("f", 5, [send(20, 5, 0), receive(30, 5, 0), receive(40, 9, 3)])
    expect run_command("mend a b c d e f") == CommandResult {
      stdout: """
        # time_ns\tcore\tindex\tevent\tpeer\tvalue\tshift_ns
        6997\t4\t0\tsend\t3\t0\t0
        7000\t3\t0\treceive\t4\t0\t0
        20000\t5\t0\tsend\t5\t0\t0
        30000\t5\t1\treceive\t5\t0\t0
        40000\t5\t2\treceive\t9\t3\t0
        100000\t1\t0\tsend\t2\t0\t0
        129997\t0\t0\tsend\t2\t0\t0
        130000\t2\t0\treceive\t0\t0\t0
        140000\t2\t1\treceive\t1\t0\t0
        150000\t2\t2\tsend\t1\t0\t0
        190000\t1\t1\treceive\t2\t0\t0
        #  core  status     reference  events  uncertainty_ns  offset_ns  drift_ppm    min_ppm    max_ppm  wander_ns  moved  max_shift_ns
        #     0  one-way            1       1       unbounded     119997     +0.000          -          -          -      0             0
        #     1  reference          -       2            1001          -          -          -          -          -      0             0
        #     2  aligned            1       3           42030    -370000     +0.000  -1000.001  +1002.005          0      0             0
        #     3  reference          -       1            1001          -          -          -          -          -      0             0
        #     4  one-way            3       1       unbounded    -493003     +0.000          -          -          -      0             0
        #     5  unaligned          -       3       unbounded          -          -          -          -          -      0             0
        # events: 11, matched messages: 5, unmatched sends: 0, unmatched receives: 1

        """,
    }
  })
}

test "a clock that drifts more than it may is strained, and both cores are smoothed"
    with scenarios {
  with_tool(() => {
    write_trace("a", 0, [send(0, 1, 0), receive(20, 1, 0), send(1000, 1, 1), receive(1020, 1, 1)])
    write_trace("b", 1, [
      receive(10, 0, 0),
      send(10, 0, 0),
      mark(138, 1),
      receive(1050, 0, 1),
      send(1050, 0, 1),
    ])
    expect run_command("mend a b --max-drift 0") == CommandResult {
      stdout: """
        # time_ns\tcore\tindex\tevent\tpeer\tvalue\tshift_ns
        0\t0\t0\tsend\t1\t0\t0
        1\t1\t0\treceive\t0\t0\t10002
        1\t1\t1\tsend\t0\t0\t10002
        24065\t0\t1\treceive\t1\t0\t4065
        127001\t1\t2\tmark\t-\t1\t9002
        1011721\t0\t2\tsend\t1\t1\t11721
        1031876\t1\t3\treceive\t0\t1\t1877
        1031876\t1\t4\tsend\t0\t1\t1877
        1031877\t0\t3\treceive\t1\t1\t11877
        #  core  status     reference  events  uncertainty_ns  offset_ns  drift_ppm  min_ppm  max_ppm  wander_ns  moved  max_shift_ns
        #     0  reference          -       4           12878          -          -        -        -          -      3         11877
        #     1  strained           0       5           42488     -20001     +0.000   -0.001   +0.001      10118      5         10002
        # events: 9, matched messages: 4, unmatched sends: 0, unmatched receives: 0

        """,
    }
  })
}
