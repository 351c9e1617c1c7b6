// These tests run the real main on a simulated machine.
import server/scenarios { CommandResult, read_file, run_command, write_file }
import ./samples { trace_of }

fn with_tool(scene: fn()) {
  scenarios.run(main, autostart: false, () => {
    write_file("a", trace_of(0, [(200, :mark, 0, 7), (300, :send, 1, 0), (900, :receive, 1, 0)]))
    write_file("b", trace_of(1, [(10, :receive, 0, 0), (110, :send, 0, 0)]))
    scene()
  })
}

fn refusal(exit_code: u8, message: Str) -> CommandResult {
  CommandResult { exit_code, stderr: "clockmend: {message}\n" }
}

test "dump lists events with their extended times" with scenarios {
  with_tool(() => {
    expect run_command("dump a") == CommandResult {
      stdout: """
        # core 0: 8-bit stamps at 1000000000 Hz
        # local_ns\tindex\tevent\tpeer\tvalue
        200\t0\tmark\t-\t7
        300\t1\tsend\t1\t0
        900\t2\treceive\t1\t0

        """,
    }
  })
}

test "a file that's missing or isn't a trace is refused" with scenarios {
  with_tool(() => {
    write_file("text", "hello")
    expect run_command("dump text") == refusal(1, "text: byte 0: this isn't a trace file")
    expect run_command("dump x") == refusal(2, "x: no such file or folder")
  })
}

test "simulate writes a trace for each core, but not among other files" with scenarios {
  with_tool(() => {
    expect run_command("simulate -o board --cores 2 --events 50 --drift 0") == CommandResult {
      stdout: """
        core 0: 1000000000 Hz, true drift +0.000 ppm against core 0
        core 1: 100000000 Hz, true drift +0.000 ppm against core 0

        """,
    }

    dumps =
      run_command("dump board/core0.trace").stdout + run_command("dump board/core1.trace").stdout
    expect dumps.lines().count(line => not line.starts_with("#")) == 50
    expect run_command("simulate -o board") == refusal(2, "board: the folder isn't empty")
    expect run_command("simulate -o other --cores 2 --silent 3").exit_code == 2
  })
}
