// The states that a run can't start from.
import server/scenarios {
  check_concurrent, read_file_bytes, run_command, start_command, write_file,
}
import ./flow { Flow }
import ./samples { header_of, host, sample_flow, tick }
import ./scenes { expect_refusal, with_two_files }
import ./settings { Settings, Timeouts }
import ./state { KeptFlow, State }

test "a state remembers its settings for as long as it holds flows" with scenarios {
  with_two_files(() => {
    remembered = "--table-size 9 --idle-timeout 1.5s --active-timeout 60s"
    expect run_command("--state s a.bin {remembered}").exit_code == 0
    expect_refusal("s", "b.bin", "its flows were kept with {remembered}")
    expect_refusal(
      "s",
      "--finish --table-size 9 --active-timeout 1m",
      "its flows were kept with --idle-timeout 1.5s",
    )
    expect_refusal(
      "s",
      "b.bin --table-size 9 --idle-timeout 1500ms",
      "its flows were kept with --active-timeout 60s",
    )
    expect run_command("--state s --finish --keep-going {remembered}").exit_code == 0
    expect run_command("--state s b.bin").stderr.contains("carried: packets=0 bytes=0 flows=0")
  })
}

test "a file that isn't a whole state is refused" with scenarios {
  with_two_files(() => {
    not_a_state = "it isn't a state that flowmeter saved"
    expect_refusal("a.bin", "b.bin", not_a_state)
    write_file("empty", [])
    expect_refusal("empty", "b.bin", not_a_state)

    expect run_command("--state s a.bin").exit_code == 0
    var saved = read_file_bytes("s") else panic("it wasn't saved")
    write_file("s", saved[..saved.size - 1])
    expect_refusal("s", "b.bin", "it's cut short or damaged")
    saved[saved.size / 2] ^= 1
    write_file("s", saved)
    expect_refusal("s", "--finish", "it's cut short or damaged")
  })
}

test "a state whose flows don't fit its own settings is refused" with scenarios {
  (one, two) = (sample_flow(host(1), 0s, 0s), sample_flow(host(2), 0s, 0s))
  flows: List<Flow> = each(
    [one, two, sample_flow(host(3), 0s, 0s)],
    [sample_flow(host(1), 0s, 30m + 1us)],
    [one, one],
  )
  settings = Settings { table_size: 2, timeouts: Timeouts { idle: 15s, active: 30m } }
  with_two_files(() => {
    write_file("s", State { settings, flows: flows.map(flow => KeptFlow.of(flow)) }.encode())
    arguments = each(
      "--table-size 2",
      "--retune --table-size 9 --active-timeout 1h",
      "--retune --table-size 1",
    )
    expect_refusal("s", "a.bin {arguments}", "it's cut short or damaged")
  })
}

test "a state that is also a FILE is refused" with scenarios {
  with_two_files(() => {
    expect run_command("--state s a.bin").exit_code == 0
    expect_refusal("s", each("s", "b.bin ./s"), "it's also a FILE")
  })
}

test "a state that another run is using is refused, until that run ends" with scenarios {
  with_two_files(() => {
    if each(true, false) { expect run_command("--state s a.bin").exit_code == 0 }
    before = read_file_bytes("s")
    first = start_command("--state s -")
    first.type_bytes(header_of(host(1), tick(5), 40))
    expect first.wait_for_exit(1s) is none
    expect_refusal("s", "b.bin", "another run is using it")
    expect run_command("--state other b.bin").exit_code == 0

    first.signal(:kill)
    expect first.wait_for_exit(1s) is not none
    expect read_file_bytes("s") == before
    expect run_command("--state s b.bin").exit_code == 0
  })
}

test "two runs at once on one state act as if they took turns" with scenarios {
  with_two_files(() => {
    if each(true, false) { expect run_command("--state s a.bin").exit_code == 0 }
    second = each("--state s b.bin", "--state s --retune --table-size 1 b.bin")
    check_concurrent("--state s a.bin", second, busy: ["another run is using it"])
  })
}

test "--retune lifts none of the other refusals" with scenarios {
  with_two_files(() => {
    retune = "--retune --table-size 1"
    expect_refusal("a.bin", retune, "it isn't a state that flowmeter saved")
    expect run_command("--state s a.bin").exit_code == 0
    expect_refusal("s", "{retune} s", "it's also a FILE")

    saved = read_file_bytes("s") else panic("it wasn't saved")
    write_file("cut", saved[..saved.size - 1])
    expect_refusal("cut", retune, "it's cut short or damaged")

    first = start_command("--state s -")
    expect first.wait_for_exit(1s) is none
    expect_refusal("s", retune, "another run is using it")
    first.signal(:kill)
  })
}
