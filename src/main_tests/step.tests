// The option --step.
import server/scenarios { CommandResult, read_file, run_command, write_file }
import ../main { cells_of, with_tool, write_trace }
import ../samples { mark, receive, send, trace_of }

type ShortStep = Int where 1 <= it <= 3000

fn write_lone_marks() {
  write_trace("a", 0, [mark(0, 1), mark(10, 2), mark(11, 3), mark(19, 4), mark(301, 5)])
  write_trace("b", 3, [mark(25, 7)])
}

fn write_two_round_trips() {
  write_trace("a", 0, [send(12, 1, 0), receive(215, 1, 0), send(1012, 1, 1), receive(1215, 1, 1)])
  write_trace("b", 1, [
    mark(475, 9),
    receive(613, 0, 0),
    send(614, 0, 0),
    receive(1613, 0, 1),
    send(1614, 0, 1),
  ])
}

fn step_warning(delay: Int) -> Text {
  "clockmend: warning: --step put off events by up to {delay} ns; try a smaller step\n"
}

// Each event's time, by its core and index.
fn times_in(printed: Str) -> Map<(Text, Text), Int> {
  lines = cells_of(printed).filter(cells => cells[0] != "#")
  Map.of(lines, cells => ((cells[1], cells[2]), cells[0].to_int() else panic("it's a time")))
}

test "--step rounds times up, and the summary counts the moves" with scenarios {
  with_tool(() => {
    write_lone_marks()
    expect run_command("mend a b --step 10000") == CommandResult {
      stdout: """
        # time_ns\tcore\tindex\tevent\tpeer\tvalue\tshift_ns
        0\t0\t0\tmark\t-\t1\t0
        10000\t0\t1\tmark\t-\t2\t0
        20000\t0\t2\tmark\t-\t3\t9000
        20000\t0\t3\tmark\t-\t4\t1000
        30000\t3\t0\tmark\t-\t7\t5000
        310000\t0\t4\tmark\t-\t5\t9000
        #  core  status     reference  events  uncertainty_ns  offset_ns  drift_ppm  min_ppm  max_ppm  wander_ns  moved  max_shift_ns
        #     0  unaligned          -       5       unbounded          -          -        -        -          -      3          9000
        #     3  unaligned          -       1       unbounded          -          -        -        -          -      1          5000
        # events: 6, matched messages: 0, unmatched sends: 0, unmatched receives: 0

        """,
    }

    expect run_command("mend a --step 1000000000") == CommandResult {
      stdout: """
        # time_ns\tcore\tindex\tevent\tpeer\tvalue\tshift_ns
        0\t0\t0\tmark\t-\t1\t0
        1000000000\t0\t1\tmark\t-\t2\t999990000
        1000000000\t0\t2\tmark\t-\t3\t999989000
        1000000000\t0\t3\tmark\t-\t4\t999981000
        1000000000\t0\t4\tmark\t-\t5\t999699000
        #  core  status     reference  events  uncertainty_ns  offset_ns  drift_ppm  min_ppm  max_ppm  wander_ns  moved  max_shift_ns
        #     0  unaligned          -       5       unbounded          -          -        -        -          -      4     999990000
        # events: 5, matched messages: 0, unmatched sends: 0, unmatched receives: 0

        """,
    }
  })
}

test "--step adds to the uncertainty, and leaves the clocks as they are" with scenarios {
  with_tool(() => {
    write_two_round_trips()
    plain = run_command("mend a b --clocks plain")
    expect plain == CommandResult {
      stdout: """
        # time_ns\tcore\tindex\tevent\tpeer\tvalue\tshift_ns
        -25000\t1\t0\tmark\t-\t9\t0
        12000\t0\t0\tsend\t1\t0\t0
        113000\t1\t1\treceive\t0\t0\t0
        114000\t1\t2\tsend\t0\t0\t0
        215000\t0\t1\treceive\t1\t0\t0
        1012000\t0\t2\tsend\t1\t1\t0
        1113000\t1\t3\treceive\t0\t1\t0
        1114000\t1\t4\tsend\t0\t1\t0
        1215000\t0\t3\treceive\t1\t1\t0
        #  core  status     reference  events  uncertainty_ns  offset_ns  drift_ppm    min_ppm    max_ppm  wander_ns  moved  max_shift_ns
        #     0  reference          -       4            1001          -          -          -          -          -      0             0
        #     1  aligned            0       5          103149    -500000     +0.000  -1000.001  +1002.005          0      0             0
        # events: 9, matched messages: 4, unmatched sends: 0, unmatched receives: 0

        """,
    }

    expect run_command("mend a b --step 1 --clocks fine") == plain
    expect run_command("mend a b --step 10000 --clocks coarse") == CommandResult {
      stdout: """
        # time_ns\tcore\tindex\tevent\tpeer\tvalue\tshift_ns
        -20000\t1\t0\tmark\t-\t9\t5000
        20000\t0\t0\tsend\t1\t0\t8000
        120000\t1\t1\treceive\t0\t0\t7000
        120000\t1\t2\tsend\t0\t0\t6000
        220000\t0\t1\treceive\t1\t0\t5000
        1020000\t0\t2\tsend\t1\t1\t8000
        1120000\t1\t3\treceive\t0\t1\t7000
        1120000\t1\t4\tsend\t0\t1\t6000
        1220000\t0\t3\treceive\t1\t1\t5000
        #  core  status     reference  events  uncertainty_ns  offset_ns  drift_ppm    min_ppm    max_ppm  wander_ns  moved  max_shift_ns
        #     0  reference          -       4            9001          -          -          -          -          -      4          8000
        #     1  aligned            0       5          110149    -500000     +0.000  -1000.001  +1002.005          0      5          7000
        # events: 9, matched messages: 4, unmatched sends: 0, unmatched receives: 0

        """,
    }

    expect read_file("plain") is some(clocks)
      and read_file("fine") == clocks
      and read_file("coarse") == clocks
  })
}

test "--step rounds sends with no receive, beside a core with no events" with scenarios {
  with_tool(() => {
    write_trace("a", 0, [send(5, 1, 0), send(405, 1, 1)])
    write_trace("b", 1, [mark(100, 2)])
    write_trace("c", 2, [])
    expect run_command("mend a b c --step 7") == CommandResult {
      stdout: """
        # time_ns\tcore\tindex\tevent\tpeer\tvalue\tshift_ns
        5005\t0\t0\tsend\t1\t0\t5
        100002\t1\t0\tmark\t-\t2\t2
        405006\t0\t1\tsend\t1\t1\t6
        #  core  status     reference  events  uncertainty_ns  offset_ns  drift_ppm  min_ppm  max_ppm  wander_ns  moved  max_shift_ns
        #     0  unaligned          -       2       unbounded          -          -        -        -          -      2             6
        #     1  unaligned          -       1       unbounded          -          -        -        -          -      1             2
        #     2  unaligned          -       0       unbounded          -          -        -        -          -      0             0
        # events: 3, matched messages: 0, unmatched sends: 2, unmatched receives: 0

        """,
    }
  })
}

test "--step never shows a message as received when it was sent" with scenarios {
  with_tool(() => {
    write_file("c", trace_of(9, [mark(950, 0)]))
    cells = cells_of(
      run_command("mend a b c --step 1000 --window {each(2, 65_536, Int.max_value())}").stdout
    )
    expect cells[1..7].map(line => line.join(" ")) == [
      "1000 0 0 mark - 7 800",
      "1000 0 1 send 1 0 700",
      "1000 9 0 mark - 0 50",
      "2000 1 0 receive 0 0 1450",
      "2000 1 1 send 0 0 1350",
      "3000 0 2 receive 1 0 2100",
    ]
    expect cells[8].join(" ") == "# 0 reference - 3 2102 - - - - - 3 2100"
  })
}

test "--step warns when it has put off a receive" with scenarios {
  with_tool(() => {
    write_two_round_trips()
    expect run_command("mend a b --step 1000000") == CommandResult {
      stdout: """
        # time_ns\tcore\tindex\tevent\tpeer\tvalue\tshift_ns
        0\t1\t0\tmark\t-\t9\t25000
        1000000\t0\t0\tsend\t1\t0\t988000
        2000000\t1\t1\treceive\t0\t0\t1887000
        2000000\t1\t2\tsend\t0\t0\t1886000
        3000000\t0\t1\treceive\t1\t0\t2785000
        3000000\t0\t2\tsend\t1\t1\t1988000
        4000000\t1\t3\treceive\t0\t1\t2887000
        4000000\t1\t4\tsend\t0\t1\t2886000
        5000000\t0\t3\treceive\t1\t1\t3785000
        #  core  status     reference  events  uncertainty_ns  offset_ns  drift_ppm    min_ppm    max_ppm  wander_ns  moved  max_shift_ns
        #     0  reference          -       4         3786001          -          -          -          -          -      4       3785000
        #     1  aligned            0       5         2990149    -500000     +0.000  -1000.001  +1002.005          0      5       2887000
        # events: 9, matched messages: 4, unmatched sends: 0, unmatched receives: 0

        """,
      stderr: step_warning(3_000_000),
    }
  })
}

test "standard error ends by saying how far --step went beyond rounding, if it did" (
  step: ShortStep,
  seed: u64,
) with scenarios {
  with_tool(() => {
    for core, rows in samples.rows_by_core(samples.act_out(samples.busy_actions([], seed))) {
      write_file(["a", "b", "c"][core], trace_of(u8(core), rows))
    }

    smoothed = times_in(run_command("mend a b c").stdout)
    outcome = run_command("mend a b c --step {step} -o merged --clocks table")
    saved = read_file("merged") else panic("it was saved")
    delay = times_in(saved)
        .map(
          (event, time) => time - (smoothed.get(event) else panic("it's in both")).round_up(step)
        )
        .max()
      else 0

    ending = saved.lines().last_items(5).join("\n") + "\n"
    expect outcome
      == CommandResult { stderr: if delay > 0 { ending + step_warning(delay) } else { ending } }
  })
}

test "--step is a whole number from 1 to a billion" with scenarios {
  with_tool(() => {
    write_lone_marks()
    step = each("0", "1000000001", "-1", "2.5", "1us", "99999999999999999999", "")
    outcome = run_command("mend a b {each("", "-o merged --clocks table ")}--step {step}")
    expect outcome.exit_code == 2 and outcome.stdout == "" and outcome.stderr.contains("--step")
    expect read_file("merged") is none and read_file("table") is none
  })
}
