// The commands that list a trace and make a board.
import server/scenarios { CommandResult, read_file_bytes, run_command, write_file }
import ../main { refusal, with_tool }

test "dump lists events with their extended times" with scenarios {
  with_tool(() => {
    expect run_command("dump a") == CommandResult {
      stdout: """
        # core 0: 8-bit stamps at 1000000000 Hz
        # local_ns\tindex\tevent\tpeer\tvalue
        200\t0\tmark\t-\t7
        300\t1\tsend\t1\t0
        900\t2\treceive\t1\t0

        """,
    }
  })
}

test "dump lists what a trace recorded before it was cut short" with scenarios {
  with_tool(() => {
    whole = read_file_bytes("a") else panic("it was written")
    write_file("cut", whole[..whole.size - 2])
    expect run_command("dump cut") == CommandResult {
      ..refusal(1, "cut: byte 27: the trace is cut short"),
      stdout: run_command("dump a").stdout,
    }
  })
}

test "dump extends stamps that wrap or sit out whole turns, with or without an end record"
    with scenarios {
  with_tool(() => {
    header: List<u8> = ['M', 'C', 'T', '1', 3, 7, 0x40, 0x42, 0x0f, 0, 0, 0, 0, 0]
    records: List<u8> = [1, 100, 7, 2, 127, 2, 5, 3, 2, 2, 9, 1, 2, 0, 4, 6, 2, 104, 2, 6]
    listing = """
      # core 3: 7-bit stamps at 1000000 Hz
      # local_ns\tindex\tevent\tpeer\tvalue
      100000\t0\tmark\t-\t7
      127000\t1\tsend\t2\t5
      130000\t2\treceive\t2\t9
      130000\t3\tmark\t-\t0
      1000000\t4\tsend\t2\t6

      """

    write_file("a", header + records + [5, 5])
    expect run_command("dump a") == CommandResult { stdout: listing }
    write_file("a", header + records)
    expect run_command("dump a")
      == CommandResult { ..refusal(1, "a: byte 34: the trace is cut short"), stdout: listing }
  })
}

test "simulate writes a trace for each core, but not among other files" with scenarios {
  with_tool(() => {
    expect run_command("simulate -o board --cores 2 --events 50 --drift 0") == CommandResult {
      stdout: """
        core 0: 1000000000 Hz, true drift +0.000 ppm against core 0
        core 1: 100000000 Hz, true drift +0.000 ppm against core 0

        """,
    }

    dumps =
      run_command("dump board/core0.trace").stdout + run_command("dump board/core1.trace").stdout
    expect dumps.lines().count(line => not line.starts_with("#")) == 50
    expect run_command("simulate -o board") == refusal(2, "board: the folder isn't empty")
    expect run_command("simulate -o other --cores 2 --silent 3").exit_code == 2
  })
}
