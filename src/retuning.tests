// Changing the table size or the timeouts of a state, with `--retune`.
import server/scenarios { CommandResult, read_file_bytes, run_command, write_file }
import ./header
import ./samples { csv_of, header_of, host, record_of, sample_flow, tick }
import ./scenes { expect_records, expect_refusal, with_files, with_two_files }
import ./settings { Settings, Timeouts }
import ./state { KeptFlow, State }

test "open flows go on with new values, which the state then remembers" with scenarios {
  with_two_files(() => {
    c = concat([
      header_of(host(4), tick(5), 60),
      header_of(host(1), tick(15), 80),
      header_of(host(1), tick(26), 1400),
      header_of(host(1), tick(35), 40),
    ])
    write_file("c.bin", c)
    expect_records("--state s --table-size 2 a.bin", [], "kept:    packets=3 bytes=1540 flows=2")

    // A run that fails leaves the old values.
    expect run_command("--state s --retune --table-size 4 b.bin missing.bin") == CommandResult {
      exit_code: 2,
      stdout: csv_of([]),
      stderr: "flowmeter: \"missing.bin\": no such file or folder\n",
    }

    expect_refusal("s", "--table-size 4 b.bin", "its flows were kept with --table-size 2")

    kept = "kept:    packets=5 bytes=1620 flows=3"
    expect_records("--state s --retune --table-size 4 b.bin", [], kept)
    expect_refusal("s", "--table-size 2 c.bin", "its flows were kept with --table-size 4")

    values = "--table-size 3 --idle-timeout 1s --active-timeout 2s"
    expect_records("--state s --retune {values}", [], kept)
    expect run_command("--state s {values} --finish c.bin") == CommandResult {
      stdout: csv_of([
        record_of(host(2), tick(1), tick(1), "1,80,evicted"),
        record_of(host(3), tick(3), tick(3), "1,40,idle"),
        record_of(host(4), tick(5), tick(5), "1,60,idle"),
        record_of(host(1), tick(0), tick(26), "5,2980,active"),
        record_of(host(1), tick(35), tick(35), "1,40,end"),
      ]),
      stderr: """
        file:    packets=4 bytes=1580 rejected=0
        records: packets=9 bytes=3200 count=5
        reasons: idle=2 active=1 evicted=1 end=1
        carried: packets=5 bytes=1620 flows=3
        kept:    packets=0 bytes=0 flows=0

        """,
    }
  })
}

test "a retune changes only the values that it's given" with scenarios {
  a = concat([
    header_of(host(1), tick(0), 60),
    header_of(host(2), tick(1), 40),
    header_of(host(1), tick(2), 1400),
  ])
  b = concat([
    header_of(host(3), tick(3), 80),
    header_of(host(1), tick(20), 60),
    header_of(host(1), tick(40), 40),
    header_of(host(1), tick(50), 80),
  ])
  c = concat([
    header_of(host(2), tick(55), 60),
    header_of(host(3), tick(56), 40),
    header_of(host(4), tick(57), 80),
  ])
  d = concat([header_of(host(1), tick(60), 60), header_of(host(1), tick(95), 40)])
  with_files([("a.bin", a), ("b.bin", b), ("c.bin", c), ("d.bin", d)], () => {
    expect_records(
      "--state s --table-size 2 --idle-timeout 2s a.bin",
      [],
      "kept:    packets=3 bytes=1500 flows=2",
    )
    expect_records(
      "--state s --retune --active-timeout 3s b.bin",
      [
        record_of(host(2), tick(1), tick(1), "1,40,evicted"),
        record_of(host(3), tick(3), tick(3), "1,80,idle"),
        record_of(host(1), tick(0), tick(40), "4,1560,active"),
      ],
      "reasons: idle=1 active=1 evicted=1 end=0",
    )

    // Without --retune, a value that's left out is the default.
    expect_refusal(
      "s",
      "--active-timeout 3s c.bin",
      "its flows were kept with --table-size 2 --idle-timeout 2s",
    )

    // A value that's given counts, even if it's the default.
    expect_records(
      "--state s --retune --table-size 65536 c.bin",
      [],
      "kept:    packets=4 bytes=260 flows=4",
    )
    expect_records(
      "--state s --idle-timeout 2s --active-timeout 3s --finish",
      [
        record_of(host(1), tick(50), tick(50), "1,80,end"),
        record_of(host(2), tick(55), tick(55), "1,60,end"),
        record_of(host(3), tick(56), tick(56), "1,40,end"),
        record_of(host(4), tick(57), tick(57), "1,80,end"),
      ],
      "carried: packets=4 bytes=260 flows=4",
    )

    // A state with no flows still has its values, and a missing one has the defaults.
    expect_records(
      "--state s --retune --finish d.bin",
      [
        record_of(host(1), tick(60), tick(60), "1,60,idle"),
        record_of(host(1), tick(95), tick(95), "1,40,end"),
      ],
      "reasons: idle=1 active=0 evicted=0 end=1",
    )
    expect_records(
      "--state new --retune --finish d.bin",
      [record_of(host(1), tick(60), tick(95), "2,100,end")],
      "reasons: idle=0 active=0 evicted=0 end=1",
    )
  })
}

test "--retune needs a state" with scenarios {
  with_two_files(() => {
    outcome = run_command("--retune a.bin")
    expect outcome.exit_code == 2 and outcome.stdout == ""
    expect outcome.stderr.contains("--retune needs --state")
  })
}

test "a smaller table evicts the least recently seen flows before anything else" with scenarios {
  with_two_files(() => {
    expect run_command("--state s a.bin b.bin").exit_code == 0
    before = read_file_bytes("s") else panic("it wasn't saved")
    evicted = [
      record_of(host(2), tick(1), tick(1), "1,80,evicted"),
      record_of(host(3), tick(3), tick(3), "1,40,evicted"),
    ]
    retune = "--state s --retune --table-size 1"

    failed = run_command("{retune} missing.bin")
    expect failed.exit_code == 2 and failed.stdout == "" and read_file_bytes("s") == before

    expect run_command(retune) == CommandResult {
      stdout: csv_of(evicted),
      stderr: """
        file:    packets=0 bytes=0 rejected=0
        records: packets=2 bytes=120 count=2
        reasons: idle=0 active=0 evicted=2 end=0
        carried: packets=5 bytes=1620 flows=3
        kept:    packets=3 bytes=1500 flows=1

        """,
    }

    write_file("s", before)
    expect run_command("{retune} --finish").stdout
      == csv_of(evicted + [record_of(host(1), tick(0), tick(4), "3,1500,end")])

    // All three flows are idle by the time of this packet, but only one still has a slot.
    write_file("s", before)
    expect run_command(
      "{retune} --idle-timeout 0s -",
      input: header_of(host(2), tick(9), 80),
    ).stdout == csv_of(evicted + [record_of(host(1), tick(0), tick(4), "3,1500,idle")])
  })
}

test "shorter timeouts end no flow until a packet comes" with scenarios {
  with_two_files(() => {
    expect run_command("--state s a.bin").exit_code == 0
    values = "--idle-timeout 0s --active-timeout {tick(2) - tick(0)}"
    expect_records("--state s --retune {values}", [], "kept:    packets=3 bytes=1540 flows=2")
    expect run_command("--state s {values} -", input: header_of(host(3), tick(3), 40)).stdout
      == csv_of([
        record_of(host(2), tick(1), tick(1), "1,80,idle"),
        record_of(host(1), tick(0), tick(2), "2,1460,idle"),
      ])
  })
}

test "an active timeout that a kept flow has already passed is refused" with scenarios {
  with_two_files(() => {
    settings = Settings { table_size: 3, timeouts: Timeouts { idle: 15s, active: 30m } }
    flows = [
      sample_flow(host(1), 0s, 30s),
      sample_flow(host(2), 0s, 40s),
      sample_flow(host(3), 0s, 0s),
    ]
    write_file("s", State { settings, flows: flows.map(flow => KeptFlow.of(flow)) }.encode())
    expect_refusal(
      "s",
      "--retune --active-timeout {each(0s, 40s - 1us)} {each("", "a.bin", "--finish", "--table-size 1")}",
      "one of its flows is already so long that it needs at least --active-timeout 40s",
    )
    expect_records(
      "--state s --retune --active-timeout 40s",
      [],
      "kept:    packets=6 bytes=600 flows=3",
    )
  })
}

test "--retune makes no difference to a state that is missing, has no flows or has the same values"
    with scenarios {
  with_two_files(() => {
    if each<Str?>(none, "--finish --table-size 7", "--table-size 2") is some(earlier) {
      for name in ["with", "without"] {
        expect run_command("--state {name} a.bin {earlier}").exit_code == 0
      }
    }

    expect run_command("--state with --retune --table-size 2 b.bin")
      == run_command("--state without --table-size 2 b.bin")
    expect read_file_bytes("with") == read_file_bytes("without")
  })
}

test "--retune with no state yet and no FILE saves an empty one" with scenarios {
  with_two_files(() => {
    expect_records("--state s --retune", [], "kept:    packets=0 bytes=0 flows=0")
    expect read_file_bytes("s") is not none
  })
}

test "a flow that a retune leaves in the table goes on to a stop" with scenarios {
  a = concat([
    header_of(host(1), tick(0), 60),
    header_of(host(2), tick(1), 80),
    header_of(host(3), tick(2), 40),
    header_of(host(1), tick(4), 1400),
  ])
  zeros = List.filled(2 * header.size, u8(0))
  bad = concat([header_of(host(1), tick(5), 40), zeros, header_of(host(2), tick(6), 80)])
  c = header_of(host(4), tick(7), 60)
  with_files([("a.bin", a), ("bad.bin", bad), ("c.bin", c)], () => {
    expect_records("--state s a.bin", [], "kept:    packets=4 bytes=1580 flows=3")
    expect_refusal(
      "s",
      "--retune --table-size 1 --active-timeout 262143us",
      "one of its flows is already so long that it needs at least --active-timeout 262.144ms",
    )
    expect_records(
      "--state s --retune --table-size 1",
      [
        record_of(host(2), tick(1), tick(1), "1,80,evicted"),
        record_of(host(3), tick(2), tick(2), "1,40,evicted"),
      ],
      "kept:    packets=2 bytes=1460 flows=1",
    )

    stopped = run_command("--state s --table-size 1 bad.bin c.bin")
    expect stopped.exit_code == 3
    expect stopped.stdout == csv_of([record_of(host(1), tick(0), tick(5), "3,1500,end")])
    expect stopped.stderr.ends_with("kept:    packets=1 bytes=60 flows=1\n")
  })
}
