// The command line, the output and the exit codes of a plain run.
import server/scenarios { CommandResult, run_command, start_command }
import ./samples { csv_of, header_of, host, sample_file }
import ./scenes { with_file }

test "the flows that are left are flushed, and then the totals are printed" with scenarios {
  expected = CommandResult {
    stdout: """
      first,last,source,source_port,destination,destination_port,protocol,packets,bytes,reason
      1970-01-01T00:00:01.000000Z,1970-01-01T00:00:01.000000Z,10.0.0.2,30000,10.0.0.9,80,6,1,20,end
      1970-01-01T00:00:00.000000Z,1970-01-01T00:00:02.000000Z,10.0.0.1,30000,10.0.0.9,80,6,2,50,end

      """,
    stderr: """
      file:    packets=3 bytes=70 rejected=0
      records: packets=3 bytes=70 count=2
      reasons: idle=0 active=0 evicted=0 end=2

      """,
  }

  with_file(sample_file(), () => {
    expect run_command("in") == expected
    expect run_command("-", input: sample_file()) == expected
  })
}

test "--table-size sets the number of slots" with scenarios {
  with_file(sample_file(), () => {
    expect run_command("in --table-size 1").stderr.contains("evicted=2 end=1")
    expect run_command("in --table-size 2").stderr.contains("evicted=0 end=2")
  })
}

test "each timeout has its own option" with scenarios {
  with_file(sample_file(), () => {
    expect run_command("in --idle-timeout 1.5s").stderr.contains("idle=1 active=0 evicted=0 end=2")
    expect run_command("in --active-timeout 1.5s").stderr
      .contains("idle=0 active=1 evicted=0 end=2")
  })
}

test "the timeouts are 15 seconds and 30 minutes by default" with scenarios {
  times = List.filled_by(121, step => step * 15s) + [30m + 1us, 30m + 15s + 2us]
  with_file(times.flat_map(at => header_of(host(1), at, 100)), () => {
    endings =
      run_command("in").stdout.lines()[1..].map(line => line.split(',').list()[7..].join(","))
    expect endings == ["121,12100,active", "1,100,idle", "1,100,end"]
  })
}

test "an empty file has no records" with scenarios {
  with_file([], () => {
    outcome = run_command("in")
    expect outcome.exit_code == 0 and outcome.stdout == csv_of([])
    expect outcome.stderr.starts_with("file:    packets=0 bytes=0 rejected=0\n")
  })
}

test "a missing file is an error" with scenarios {
  with_file([], () => {
    expect run_command("x")
      == CommandResult { exit_code: 2, stderr: "flowmeter: \"x\": no such file or folder\n" }
  })
}

test "a wrong command line is refused before anything is written" with scenarios {
  arguments = each(
    "",
    "in -",
    "- in",
    "- -",
    "--finish",
    "in --finish",
    "--state s",
    "--retune",
    "--retune --finish",
    "--state - in",
    "in --table-size 0",
    "in --table-size many",
    "in --idle-timeout -1s",
    "in --active-timeout -1s",
    "in --active-timeout 5",
  )
  with_file(sample_file(), () => {
    outcome = run_command(arguments)
    expect outcome.exit_code == 2 and outcome.stdout == ""
  })
}

test "a reader that goes away ends the tool with 141" with scenarios {
  with_file(sample_file(), () => {
    process = start_command("in")
    process.close_output()
    expect process.wait_for_exit(1m) == 141
  })
}
