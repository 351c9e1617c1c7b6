// Where one-way cores are placed, with and without --steady-for.
import server/scenarios { CommandResult, run_command }
import ../main { with_tool, write_trace }
import ../samples { receive, send }

// Cores 0 and 5 are the reference's cluster. Cores 1 and 3 are another, which writes to core 0 both
// slowly and, through core 2, quickly.
fn write_shortcut_board() {
  write_trace("a", 0, [
    send(0, 5, 0),
    receive(20, 5, 0),
    receive(1000, 2, 0),
    receive(9000, 1, 0),
    receive(9010, 1, 1),
    receive(9020, 1, 2),
    send(9100, 5, 1),
    receive(9120, 5, 1),
  ])
  write_trace("b", 1, [
    send(100, 3, 0),
    receive(120, 3, 0),
    send(400, 0, 0),
    send(410, 0, 1),
    send(420, 0, 2),
    send(500, 2, 0),
  ])
  write_trace("c", 2, [receive(700, 1, 0), send(800, 0, 0)])
  write_trace("d", 3, [receive(110, 1, 0), send(110, 1, 0)])
  write_trace("e", 5, [receive(10, 0, 0), send(10, 0, 0), receive(9110, 0, 1), send(9110, 0, 1)])
}

test "a one-way cluster's lines move as a whole, to make room for a quicker route" with scenarios {
  with_tool(() => {
    write_shortcut_board()
    expect run_command("mend a b c d e") == CommandResult {
      stdout: """
        # time_ns\tcore\tindex\tevent\tpeer\tvalue\tshift_ns
        0\t0\t0\tsend\t5\t0\t0
        10000\t5\t0\treceive\t0\t0\t0
        10000\t5\t1\tsend\t0\t0\t0
        20000\t0\t1\treceive\t5\t0\t0
        500094\t1\t0\tsend\t3\t0\t0
        510094\t3\t0\treceive\t1\t0\t0
        510094\t3\t1\tsend\t1\t0\t0
        520094\t1\t1\treceive\t3\t0\t0
        800094\t1\t2\tsend\t0\t0\t0
        810094\t1\t3\tsend\t0\t1\t0
        820094\t1\t4\tsend\t0\t2\t0
        900094\t1\t5\tsend\t2\t0\t0
        900097\t2\t0\treceive\t1\t0\t0
        999997\t2\t1\tsend\t0\t0\t0
        1000000\t0\t2\treceive\t2\t0\t0
        9000000\t0\t3\treceive\t1\t0\t0
        9010000\t0\t4\treceive\t1\t1\t0
        9020000\t0\t5\treceive\t1\t2\t0
        9100000\t0\t6\tsend\t5\t1\t0
        9110000\t5\t2\treceive\t0\t1\t0
        9110000\t5\t3\tsend\t0\t1\t0
        9120000\t0\t7\treceive\t5\t1\t0
        #  core  status     reference  events  uncertainty_ns  offset_ns  drift_ppm    min_ppm    max_ppm  wander_ns  moved  max_shift_ns
        #     0  reference          -       8            1001          -          -          -          -          -      0             0
        #     1  one-way            0       6       unbounded     400094     +0.000          -          -          -      0             0
        #     2  one-way            0       2       unbounded     200097  +1002.004          -          -          -      0             0
        #     3  one-way            0       2       unbounded     400094     +0.000          -          -          -      0             0
        #     5  aligned            0       4           12011          0     +0.000  -1000.001  +1002.005          0      0             0
        # events: 22, matched messages: 11, unmatched sends: 0, unmatched receives: 0

        """,
    }
  })
}

test "a one-way cluster's curves move as a whole, to make room for a quicker route" with scenarios {
  with_tool(() => {
    write_shortcut_board()
    expect run_command("mend a b c d e --steady-for 4000000 --wander 1000") == CommandResult {
      stdout: """
        # time_ns\tcore\tindex\tevent\tpeer\tvalue\tshift_ns
        0\t0\t0\tsend\t5\t0\t0
        10000\t5\t0\treceive\t0\t0\t0
        10000\t5\t1\tsend\t0\t0\t0
        20000\t0\t1\treceive\t5\t0\t0
        500295\t1\t0\tsend\t3\t0\t0
        510295\t3\t0\treceive\t1\t0\t0
        510295\t3\t1\tsend\t1\t0\t0
        520295\t1\t1\treceive\t3\t0\t0
        800295\t1\t2\tsend\t0\t0\t0
        810295\t1\t3\tsend\t0\t1\t0
        820295\t1\t4\tsend\t0\t2\t0
        900295\t1\t5\tsend\t2\t0\t0
        900298\t2\t0\treceive\t1\t0\t0
        999997\t2\t1\tsend\t0\t0\t0
        1000000\t0\t2\treceive\t2\t0\t0
        9000000\t0\t3\treceive\t1\t0\t0
        9010000\t0\t4\treceive\t1\t1\t0
        9020000\t0\t5\treceive\t1\t2\t0
        9100000\t0\t6\tsend\t5\t1\t0
        9110000\t5\t2\treceive\t0\t1\t0
        9110000\t5\t3\tsend\t0\t1\t0
        9120000\t0\t7\treceive\t5\t1\t0
        #  core  status     reference  events  uncertainty_ns  offset_ns  drift_ppm  min_ppm  max_ppm  wander_ns  moved  max_shift_ns
        #     0  reference          -       8            1001          -          -        -        -          -      0             0
        #     1  one-way            0       6       unbounded     400295     +0.000        -        -          -      0             0
        #     2  one-way            0       2       unbounded     200298  +3019.087        -        -          -      0             0
        #     3  one-way            0       2       unbounded     400295     +0.000        -        -          -      0             0
        #     5  aligned            0       4           25140          0     +0.000        -        -       1000      0             0
        # events: 22, matched messages: 11, unmatched sends: 0, unmatched receives: 0

        """,
    }
  })
}
