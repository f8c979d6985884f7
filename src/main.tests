// These tests run the real main on a simulated machine.
import codec
import random
import sim
import server/scenarios {
  CommandResult, check_all_or_nothing, check_concurrent, main_host, read_file_bytes, run_command,
  set_disk_fault, start_command, write_file,
}
import ./flow { Flow }
import ./header { FlowKey }
import ./samples { bad_header, csv_of, header_of, host, record_of, sample_flow, tick }

fn sample_file() -> List<u8> {
  concat([header_of(host(1), 0s, 10), header_of(host(2), 1s, 20), header_of(host(1), 2s, 40)])
}

fn with_file(contents: [u8], scene: fn()) {
  scenarios.run(main, autostart: false, files: [("in", contents)], scene)
}

test "the flows that are left are flushed, and then the totals are printed" with scenarios {
  expected = CommandResult {
    stdout: """
      first,last,source,source_port,destination,destination_port,protocol,packets,bytes,reason
      1970-01-01T00:00:01.000000Z,1970-01-01T00:00:01.000000Z,10.0.0.2,30000,10.0.0.9,80,6,1,20,end
      1970-01-01T00:00:00.000000Z,1970-01-01T00:00:02.000000Z,10.0.0.1,30000,10.0.0.9,80,6,2,50,end

      """,
    stderr: """
      file:    packets=3 bytes=70 rejected=0
      records: packets=3 bytes=70 count=2
      reasons: idle=0 active=0 evicted=0 end=2

      """,
  }

  with_file(sample_file(), () => {
    expect run_command("in") == expected
    expect run_command("-", input: sample_file()) == expected
  })
}

test "--table-size sets the number of slots" with scenarios {
  with_file(sample_file(), () => {
    expect run_command("in --table-size 1").stderr.contains("evicted=2 end=1")
    expect run_command("in --table-size 2").stderr.contains("evicted=0 end=2")
  })
}

test "each timeout has its own option" with scenarios {
  with_file(sample_file(), () => {
    expect run_command("in --idle-timeout 1.5s").stderr.contains("idle=1 active=0 evicted=0 end=2")
    expect run_command("in --active-timeout 1.5s").stderr
      .contains("idle=0 active=1 evicted=0 end=2")
  })
}

test "the timeouts are 15 seconds and 30 minutes by default" with scenarios {
  times = List.filled_by(121, step => step * 15s) + [30m + 1us, 30m + 15s + 2us]
  with_file(times.flat_map(at => header_of(host(1), at, 100)), () => {
    endings =
      run_command("in").stdout.lines()[1..].map(line => line.split(',').list()[7..].join(","))
    expect endings == ["121,12100,active", "1,100,idle", "1,100,end"]
  })
}

test "an empty file has no records" with scenarios {
  with_file([], () => {
    outcome = run_command("in")
    expect outcome.exit_code == 0 and outcome.stdout == csv_of([])
    expect outcome.stderr.starts_with("file:    packets=0 bytes=0 rejected=0\n")
  })
}

test "rejected headers are reported, and the others are still metered" with scenarios {
  var contents = sample_file()
  contents[header.size + 44] = 5
  contents.extend(sample_file()[..header.size - 1])
  with_file(contents, () => {
    outcome = run_command("in")
    expect outcome.exit_code == 1
    expect outcome.stdout.lines().size == 2 and outcome.stdout.ends_with(",2,50,end\n")
    expect outcome.stderr == """
      flowmeter: rejected the header at byte 50: its IP version isn't 4 or 6
      flowmeter: rejected the header at byte 150: the file ends partway through it
      file:    packets=2 bytes=50 rejected=2
      records: packets=2 bytes=50 count=1
      reasons: idle=0 active=0 evicted=0 end=1

      """
  })
}

test "a missing file is an error" with scenarios {
  with_file([], () => {
    expect run_command("x")
      == CommandResult { exit_code: 2, stderr: "flowmeter: \"x\": no such file or folder\n" }
  })
}

test "a wrong command line is refused before anything is written" with scenarios {
  arguments = each(
    "",
    "in -",
    "- in",
    "- -",
    "--finish",
    "in --finish",
    "--state s",
    "--retune",
    "--retune --finish",
    "--state - in",
    "in --table-size 0",
    "in --table-size many",
    "in --idle-timeout -1s",
    "in --active-timeout -1s",
    "in --active-timeout 5",
  )
  with_file(sample_file(), () => {
    outcome = run_command(arguments)
    expect outcome.exit_code == 2 and outcome.stdout == ""
  })
}

test "a reader that goes away ends the tool with 141" with scenarios {
  with_file(sample_file(), () => {
    process = start_command("in")
    process.close_output()
    expect process.wait_for_exit(1m) == 141
  })
}

type FewHosts = u8 where it < 4
type FewSeconds = Int where 0 <= it <= 6
type FewSlots = Int where 1 <= it <= 4
type ShortGap = Int where 0 <= it <= 3
data Arrival { gap: ShortGap, sender: FewHosts, length: u32 }
data Sent { second: Int, sender: u8, length: u32 }

// A slow meter that follows the spec's words, for packets in order of time. A flow is the list of
// its packets, and the table is a list with the least recently seen flow first.
fn model_lines(packets: [Sent], slots: Int, idle: Int, active: Int) -> List<Text> {
  var open = List<List<Sent>>(), lines = List<Text>()
  for packet in packets {
    for flow in open.filter(flow => packet.second - flow[flow.size - 1].second > idle) {
      lines.push(model_line(flow, "idle"))
      open.retain(other => other != flow)
    }

    var own = List<Sent>()
    if open.find_where(flow => flow[0].sender == packet.sender) is some(at) {
      own = open.remove(at)
      if packet.second - own[0].second > active {
        lines.push(model_line(own, "active"))
        own.clear()
      }
    }

    if open.size == slots { lines.push(model_line(open.remove(0), "evicted")) }
    open.push(own + [packet])
  }

  lines + open.map(flow => model_line(flow, "end"))
}

// A slow meter that follows the rules in NOTES.md, for packets in any order.
fn model_lines_in_any_order(packets: [Sent], slots: Int, idle: Int, active: Int) -> List<Text> {
  var open = List<List<Sent>>()
  lines = model_run(edit open, packets, slots, idle, active)
  lines + open.map(flow => model_line(flow, "end"))
}

// One run of that meter, which starts with the flows in `open` and leaves its own there.
fn model_run(
  edit open: List<List<Sent>>,
  packets: [Sent],
  slots: Int,
  idle: Int,
  active: Int,
) -> List<Text> {
  var lines = List<Text>()
  while open.size > slots { lines.push(model_line(open.remove(0), "evicted")) }
  for packet in packets {
    // Idle flows wait if the least recently seen flow is live, but not if it's from the future.
    while open.find_min_by(flow => latest(flow)) is some(quietest) {
      next = if latest(open[0]) > packet.second { quietest } else { 0 }
      if packet.second - latest(open[next]) <= idle { break }
      lines.push(model_line(open.remove(next), "idle"))
    }

    var own = List<Sent>()
    if open.find_where(flow => flow[0].sender == packet.sender) is some(at) {
      own = open.remove(at)
      joined = own + [packet]
      if not (earliest(own) - idle <= packet.second <= latest(own) + idle) {
        lines.push(model_line(own, "idle"))
        own.clear()
      } else if latest(joined) - earliest(joined) > active {
        lines.push(model_line(own, "active"))
        own.clear()
      }
    }

    if open.size == slots { lines.push(model_line(open.remove(0), "evicted")) }
    open.push(own + [packet])
  }

  lines
}

fn earliest(flow: [Sent]) -> Int {
  flow.map(packet => packet.second).min() else panic("no packets")
}

fn latest(flow: [Sent]) -> Int {
  flow.map(packet => packet.second).max() else panic("no packets")
}

fn model_line(flow: [Sent], reason: Str) -> Text {
  counts = "{flow.size},{flow.sum(packet => Int(packet.length))},{reason}"
  record_of(host(flow[0].sender), earliest(flow) * 1s, latest(flow) * 1s, counts)
}

fn file_of(packets: [Sent]) -> List<u8> {
  packets.flat_map(sent => header_of(host(sent.sender), sent.second * 1s, sent.length))
}

// Runs the command on these packets, and compares its records with a model's.
fn expect_lines(packets: [Sent], slots: Int, idle: Int, active: Int, expected: [Text]) {
  contents = file_of(packets)
  with_file(contents, () => {
    outcome =
      run_command("in --table-size {slots} --idle-timeout {idle}s --active-timeout {active}s")
    expect outcome.exit_code == 0
    expect outcome.stdout == csv_of(expected)
  })
}

test "the records match a simple model" (
  arrivals: List<Arrival>,
  slots: FewSlots,
  idle: FewSeconds,
  active: FewSeconds,
) with scenarios {
  var packets = List<Sent>(), second = 0
  for arrival in arrivals {
    second += arrival.gap
    packets.push(Sent { second, sender: arrival.sender, length: arrival.length })
  }

  expect_lines(packets, slots, idle, active, model_lines(packets, slots, idle, active))
}

// The packets come from a seed, since a generated list is seldom long enough for late packets to
// pile up in a full table.
test "the records of late packets match a simple model" (
  seed: Int,
  slots: FewSlots,
  idle: FewSeconds,
  active: FewSeconds,
) with scenarios {
  var rng = random.new(seed), now = 10
  packets = random_packets(edit rng, edit now, 60)
  expect_lines(packets, slots, idle, active, model_lines_in_any_order(packets, slots, idle, active))
}

// Packets of five flows, which go on from the time `now`. Some are late, or from far in the future.
fn random_packets(edit rng: random.Rng, edit now: Int, count: Int) -> List<Sent> {
  var packets = List<Sent>()
  for _ in 0..count {
    now += rng.below(2)
    second = match rng.below(20) {
      0 => 0
      1 => 80_000
      2..=9 => now - rng.below(9)
      else => now
    }

    packets.push(Sent { second, sender: u8(rng.below(5)), length: u32(rng.below(1500)) })
  }

  packets
}

test "a damaged byte costs at most its own header" (position: u8, new_byte: u8) with scenarios {
  var contents = sample_file()
  contents[Int(position) % contents.size] = new_byte
  with_file(contents, () => {
    outcome = run_command("in")
    packets = outcome.stdout.lines()[1..]
      .sum(line => line.split(',').get(7)?.to_int() else panic("no count of packets"))

    rejected = outcome.stderr.count("rejected the header")
    expect rejected <= 1 and packets + rejected == 3 and outcome.exit_code == rejected
  })
}

// ## Damaged files

const dns_query = FlowKey { ..host(3), source_port: 30_001, destination_port: 53, protocol: 17 }

// After the loss, the last byte of each time is read as its first. So 32 makes that header's time
// too late, while the one with 1 would pass as valid if the run read that far.
test "no record is made up from a file that has lost bytes" with scenarios {
  contents = concat([
    header_of(host(1), tick(0) + 32us, 60),
    header_of(host(1), tick(1) + 32us, 1400),
    header_of(dns_query, tick(2) + 32us, 80)[7..],
    header_of(host(1), tick(3) + 32us, 1400),
    header_of(dns_query, tick(4) + 1us, 80),
    header_of(host(1), tick(5) + 32us, 40),
    header_of(host(1), tick(6) + 32us, 40),
  ])
  expected = CommandResult {
    exit_code: 3,
    stdout: csv_of([record_of(host(1), tick(0) + 32us, tick(1) + 32us, "2,1460,end")]),
    stderr: """
      flowmeter: rejected the header at byte 100: its time is after the year 9999
      flowmeter: rejected the header at byte 150: its time is after the year 9999
      flowmeter: stopped at byte 100, after two rejected headers in a row
      file:    packets=2 bytes=1460 rejected=2
      records: packets=2 bytes=1460 count=1
      reasons: idle=0 active=0 evicted=0 end=1

      """,
  }

  with_file(contents, () => {
    expect run_command("in") == expected
    expect run_command("-", input: contents) == expected
  })
}

// Runs the command on a file, and then on standard input. `message` is a part of standard error.
fn expect_run(options: Str, contents: [u8], exit_code: Int, lines: [Text], message: Str) {
  with_file(contents, () => {
    outcome = run_command("in {options}")
    expect outcome.exit_code == exit_code and outcome.stderr.contains(message)
    expect outcome.stdout == csv_of(lines)
    expect run_command("- {options}", input: contents) == outcome
  })
}

test "a valid header between two rejected ones keeps the run going" with scenarios {
  contents = concat([
    header_of(host(1), tick(0), 60),
    bad_header(),
    header_of(host(1), tick(2), 1400),
    bad_header(),
    header_of(dns_query, tick(4), 80),
  ])
  lines = [
    record_of(host(1), tick(0), tick(2), "2,1460,end"),
    record_of(dns_query, tick(4), tick(4), "1,80,end"),
  ]
  expect_run("", contents, 1, lines, "rejected=2")
}

fn file_with_zeros() -> List<u8> {
  zeros = List.filled(3 * header.size, u8(0))
  concat([
    header_of(host(1), tick(0), 60),
    header_of(dns_query, tick(1), 80),
    zeros,
    header_of(host(1), tick(5), 1400),
  ])
}

test "a third rejected header isn't counted, and nor is a valid one after it" with scenarios {
  lines = [
    record_of(host(1), tick(0), tick(0), "1,60,end"),
    record_of(dns_query, tick(1), tick(1), "1,80,end"),
  ]
  expect_run("", file_with_zeros(), 3, lines, "rejected=2")
}

test "--keep-going meters what comes after a block of zeros" with scenarios {
  lines = [
    record_of(dns_query, tick(1), tick(1), "1,80,end"),
    record_of(host(1), tick(0), tick(5), "2,1460,end"),
  ]
  expect_run("--keep-going", file_with_zeros(), 1, lines, "rejected=3")
}

test "a last header that is cut short stops the run only after a rejected one" with scenarios {
  (first, last) = (header_of(host(1), tick(0), 60), header_of(host(1), tick(2), 40))
  after_valid = concat([first, header_of(host(1), tick(1), 1400), last[..20]])
  expect_run("", after_valid, 1, [record_of(host(1), tick(0), tick(1), "2,1460,end")], "rejected=1")

  after_rejected = concat([first, bad_header(), last[..20]])
  expect_run(
    "",
    after_rejected,
    3,
    [record_of(host(1), tick(0), tick(0), "1,60,end")],
    "stopped at byte 50,",
  )
}

test "a file of text is stopped at its start" with scenarios {
  text = "This is a page of text, and not a file of packet headers.\n".repeat(4)
  expect_run("", text, 3, [], "stopped at byte 0,")
}

test "a packet after the stop evicts nothing" with scenarios {
  contents = concat([
    header_of(host(1), tick(0), 60),
    bad_header(),
    header_of(dns_query, tick(2), 80),
    bad_header(),
    bad_header(),
    header_of(host(1), tick(5), 1400),
  ])
  lines = [
    record_of(host(1), tick(0), tick(0), "1,60,evicted"),
    record_of(dns_query, tick(2), tick(2), "1,80,end"),
  ]
  expect_run("--table-size 1", contents, 3, lines, "stopped at byte 150,")
}

type Damage = lose | insert(u8) | overwrite(u8)
type DamagedBytes = Int where 1 <= it <= 120

fn damaged_file(damages: [(Damage, u16, DamagedBytes)]) -> List<u8> {
  var contents = List<u8>()
  for step in 0..12 {
    (key, length): (FlowKey, u32) = if step % 3 == 2 { (dns_query, 80) } else { (host(1), 1400) }
    contents.append(header_of(key, tick(step) + step * 1us, length))
  }

  for (damage, position, count) in damages {
    start = Int(position) * 37 % (contents.size + 1)  // This spreads out small numbers.
    (before, after) = (contents[..start], contents[min(start + count, contents.size)..])
    contents = match damage {
      :lose => concat([before, after])
      :insert(byte) => concat([before, List.filled(count, byte), contents[start..]])
      :overwrite(byte) => concat([before, List.filled(count, byte), after])
    }
  }

  contents
}

fn is_rejected(piece: [u8]) -> Bool {
  _ = header.decode(piece) catch _ { return true }
  false
}

test "a damaged file gives the records of its valid headers, up to any stop" (
  damages: List<(Damage, u16, DamagedBytes)>,
  keep_going: Bool,
) with scenarios {
  contents = damaged_file(damages)
  pieces = contents.chunks(header.size).list()
  verdicts = pieces.map(piece => if is_rejected(piece) { "x" } else { "." }).join("")
  stop = if keep_going { none } else { verdicts.find_bytes("xx") }
  metered = if stop is some(at) { pieces[..at + 2] } else { pieces[..] }
  valid = metered.filter(piece => not is_rejected(piece))
  rejected = metered.size - valid.size
  with_file(contents, () => {
    outcome = run_command(if keep_going { "--keep-going in" } else { "in" })
    undamaged = run_command("-", input: valid.flat_map(piece => copy piece))
    expect outcome.stdout == undamaged.stdout
    expect outcome.exit_code == if stop is not none { 3 } else if rejected > 0 { 1 } else { 0 }

    messages = outcome.stderr.lines()
    expect messages[..rejected].all(line => line.starts_with("flowmeter: rejected the header"))
    stop_line = if stop is some(at) {
      "flowmeter: stopped at byte {at * header.size}, after two rejected headers in a row\n"
    } else {
      ""
    }

    expect messages[rejected..].join("\n") + "\n"
      == stop_line + undamaged.stderr.replace("rejected=0", "rejected={rejected}")
  })
}

// ## Several files

test "files share their flows, but not their offsets or their rejections" with scenarios {
  a = concat([
    header_of(host(1), tick(0), 60),
    header_of(host(2), tick(1), 80),
    header_of(host(1), tick(2), 1400)[..37],
  ])
  b = concat([bad_header(), header_of(host(1), tick(3), 1400), header_of(host(3), tick(4), 40)])
  scenarios.run(main, autostart: false, files: [("a.bin", a), ("b.bin", b)], () => {
    expect run_command("a.bin b.bin") == CommandResult {
      exit_code: 1,
      stdout: csv_of([
        record_of(host(2), tick(1), tick(1), "1,80,end"),
        record_of(host(1), tick(0), tick(3), "2,1460,end"),
        record_of(host(3), tick(4), tick(4), "1,40,end"),
      ]),
      stderr: """
        flowmeter: a.bin: rejected the header at byte 100: the file ends partway through it
        flowmeter: b.bin: rejected the header at byte 0: its IP version isn't 4 or 6
        file:    packets=4 bytes=1580 rejected=2
        records: packets=4 bytes=1580 count=3
        reasons: idle=0 active=0 evicted=0 end=3

        """,
    }
  })
}

test "a stop ends every open flow, but only its own file" with scenarios {
  a = concat([header_of(host(1), tick(0), 60), header_of(host(2), tick(1), 80)])
  b = concat([
    header_of(host(1), tick(2), 1400),
    bad_header(),
    bad_header(),
    header_of(host(2), tick(3), 80),
  ])
  c = header_of(host(1), tick(4), 40)
  scenarios.run(main, autostart: false, files: [("a.bin", a), ("b.bin", b), ("c.bin", c)], () => {
    expect run_command("a.bin b.bin c.bin") == CommandResult {
      exit_code: 3,
      stdout: csv_of([
        record_of(host(2), tick(1), tick(1), "1,80,end"),
        record_of(host(1), tick(0), tick(2), "2,1460,end"),
        record_of(host(1), tick(4), tick(4), "1,40,end"),
      ]),
      stderr: """
        flowmeter: b.bin: rejected the header at byte 50: its IP version isn't 4 or 6
        flowmeter: b.bin: rejected the header at byte 100: its IP version isn't 4 or 6
        flowmeter: b.bin: stopped at byte 50, after two rejected headers in a row
        file:    packets=4 bytes=1580 rejected=2
        records: packets=4 bytes=1580 count=3
        reasons: idle=0 active=0 evicted=0 end=3

        """,
    }
  })
}

test "a file that can't be opened fails the run in its turn" with scenarios {
  with_file(concat([header_of(host(1), tick(0), 60), header_of(host(2), tick(1), 80)]), () => {
    stderr = "flowmeter: \"x\": no such file or folder\n"
    expect run_command("x in") == CommandResult { exit_code: 2, stderr }

    stdout = csv_of([record_of(host(1), tick(0), tick(0), "1,60,evicted")])
    expect run_command("in x in --table-size 1") == CommandResult { exit_code: 2, stdout, stderr }
  })
}

test "a file that's given twice is counted twice, under each name as it was given" with scenarios {
  with_file(concat([header_of(host(1), tick(0), 60), bad_header()]), () => {
    outcome = run_command("in ./in")
    expect outcome.stdout == csv_of([record_of(host(1), tick(0), tick(0), "2,120,end")])
    expect outcome.stderr.starts_with("flowmeter: in: rejected the header at byte 50")
    expect outcome.stderr.contains("\nflowmeter: ./in: rejected the header at byte 50")
  })
}

// ## A state

fn with_two_files(scene: fn()) {
  a = concat([
    header_of(host(1), tick(0), 60),
    header_of(host(2), tick(1), 80),
    header_of(host(1), tick(2), 1400),
  ])
  b = concat([header_of(host(3), tick(3), 40), header_of(host(1), tick(4), 40)])
  scenarios.run(main, autostart: false, files: [("a.bin", a), ("b.bin", b)], scene)
}

// Runs a command that has to be refused, and to leave the file `state_name` as it was.
fn expect_refusal(state_name: Str, arguments: Str, reason: Str) {
  before = read_file_bytes(state_name)
  stderr = "flowmeter: can't use the state {state_name}: {reason}\n"
  expect run_command("--state {state_name} {arguments}") == CommandResult { exit_code: 2, stderr }
  expect read_file_bytes(state_name) == before
}

test "open flows are carried from run to run, and a run that fails can be repeated" with scenarios {
  with_two_files(() => {
    expect run_command("--state meter.state --table-size 2 a.bin") == CommandResult {
      stdout: csv_of([]),
      stderr: """
        file:    packets=3 bytes=1540 rejected=0
        records: packets=0 bytes=0 count=0
        reasons: idle=0 active=0 evicted=0 end=0
        carried: packets=0 bytes=0 flows=0
        kept:    packets=3 bytes=1540 flows=2

        """,
    }

    expect_refusal("meter.state", "--table-size 3 b.bin", "its flows were kept with --table-size 2")

    before = read_file_bytes("meter.state")
    evicted = csv_of([record_of(host(2), tick(1), tick(1), "1,80,evicted")])
    expect run_command("--state meter.state --table-size 2 b.bin missing.bin") == CommandResult {
      exit_code: 2,
      stdout: evicted,
      stderr: "flowmeter: \"missing.bin\": no such file or folder\n",
    }

    expect read_file_bytes("meter.state") == before
    expect run_command("--state meter.state --table-size 2 b.bin") == CommandResult {
      stdout: evicted,
      stderr: """
        file:    packets=2 bytes=80 rejected=0
        records: packets=1 bytes=80 count=1
        reasons: idle=0 active=0 evicted=1 end=0
        carried: packets=3 bytes=1540 flows=2
        kept:    packets=4 bytes=1540 flows=2

        """,
    }

    expect run_command("--state meter.state --table-size 2 --finish") == CommandResult {
      stdout: csv_of([
        record_of(host(3), tick(3), tick(3), "1,40,end"),
        record_of(host(1), tick(0), tick(4), "3,1500,end"),
      ]),
      stderr: """
        file:    packets=0 bytes=0 rejected=0
        records: packets=4 bytes=1540 count=2
        reasons: idle=0 active=0 evicted=0 end=2
        carried: packets=4 bytes=1540 flows=2
        kept:    packets=0 bytes=0 flows=0

        """,
    }
  })
}

test "a state remembers its settings for as long as it holds flows" with scenarios {
  with_two_files(() => {
    remembered = "--table-size 9 --idle-timeout 1.5s --active-timeout 60s"
    expect run_command("--state s a.bin {remembered}").exit_code == 0
    expect_refusal("s", "b.bin", "its flows were kept with {remembered}")
    expect_refusal(
      "s",
      "--finish --table-size 9 --active-timeout 1m",
      "its flows were kept with --idle-timeout 1.5s",
    )
    expect_refusal(
      "s",
      "b.bin --table-size 9 --idle-timeout 1500ms",
      "its flows were kept with --active-timeout 60s",
    )
    expect run_command("--state s --finish --keep-going {remembered}").exit_code == 0
    expect run_command("--state s b.bin").stderr.contains("carried: packets=0 bytes=0 flows=0")
  })
}

test "a file that isn't a whole state is refused" with scenarios {
  with_two_files(() => {
    not_a_state = "it isn't a state that flowmeter saved"
    expect_refusal("a.bin", "b.bin", not_a_state)
    write_file("empty", [])
    expect_refusal("empty", "b.bin", not_a_state)

    expect run_command("--state s a.bin").exit_code == 0
    var saved = read_file_bytes("s") else panic("it wasn't saved")
    write_file("s", saved[..saved.size - 1])
    expect_refusal("s", "b.bin", "it's cut short or damaged")
    saved[saved.size / 2] ^= 1
    write_file("s", saved)
    expect_refusal("s", "--finish", "it's cut short or damaged")
  })
}

test "a state that is also a FILE is refused" with scenarios {
  with_two_files(() => {
    expect run_command("--state s a.bin").exit_code == 0
    expect_refusal("s", each("s", "b.bin ./s"), "it's also a FILE")
  })
}

test "a state that another run is using is refused, until that run ends" with scenarios {
  with_two_files(() => {
    if each(true, false) { expect run_command("--state s a.bin").exit_code == 0 }
    before = read_file_bytes("s")
    first = start_command("--state s -")
    first.type_bytes(header_of(host(1), tick(5), 40))
    expect first.wait_for_exit(1s) is none
    expect_refusal("s", "b.bin", "another run is using it")
    expect run_command("--state other b.bin").exit_code == 0

    first.signal(:kill)
    expect first.wait_for_exit(1s) is not none
    expect read_file_bytes("s") == before
    expect run_command("--state s b.bin").exit_code == 0
  })
}

test "two runs at once on one state act as if they took turns" with scenarios {
  with_two_files(() => {
    if each(true, false) { expect run_command("--state s a.bin").exit_code == 0 }
    second = each("--state s b.bin", "--state s --retune --table-size 1 b.bin")
    check_concurrent("--state s a.bin", second, busy: ["another run is using it"])
  })
}

// Up to a dozen of `random_packets`. With `has_damage`, some of their headers are rejected.
fn random_file(edit rng: random.Rng, edit now: Int, has_damage: Bool) -> List<u8> {
  var contents = List<u8>()
  count = rng.below(13)
  for packet in random_packets(edit rng, edit now, count) {
    contents.append(if has_damage and rng.below(5) == 0 { bad_header() } else { file_of([packet]) })
  }

  if has_damage and rng.below(4) == 0 { contents.extend(bad_header()[..20]) }
  contents
}

// The packets and bytes on the line of the totals that has this label.
fn traffic_in(stderr: Str, label: Str) -> [Int; 2] {
  line = stderr.lines().first_where(line => line.starts_with(label)) else panic("no {label}")
  numbers = line.words().filter_map(word => word.cut('=').1?.to_int())
  [numbers[0], numbers[1]]
}

test "however files are shared among runs, the records are those of one run" (
  seed: Int,
  slots: FewSlots,
  idle: FewSeconds,
  active: FewSeconds,
  has_damage: Bool,
  keep_going: Bool,
) with scenarios {
  var rng = random.new(seed), now = 10
  var options = "--table-size {slots} --idle-timeout {idle}s --active-timeout {active}s"
  if keep_going { options.add(" --keep-going") }
  files = List.filled_by(6, _ => random_file(edit rng, edit now, has_damage))

  // The last run may have no files.
  var runs: List<Text> = [""]
  for at in 0..files.size {
    runs[runs.size - 1].add(" f{at}")
    if rng.below(3) > 0 { runs.push("") }
  }

  runs[runs.size - 1].add(" --finish")
  with_file(files.join([]), () => {
    for at, contents in files { write_file("f{at}", contents) }
    var csv = csv_of([]), kept = [0, 0], exit_code = 0
    for arguments in runs {
      outcome = run_command("--state s {options}{arguments}")
      csv.add(outcome.stdout.strip_prefix(report.column_names) else panic("no column names"))
      exit_code = max(exit_code, outcome.exit_code)

      carried = traffic_in(outcome.stderr, "carried:")
      expect carried == kept
      kept = traffic_in(outcome.stderr, "kept:")
      (file, records) =
        (traffic_in(outcome.stderr, "file:"), traffic_in(outcome.stderr, "records:"))
      for at in 0..2 { expect carried[at] + file[at] == records[at] + kept[at] }
    }

    whole = run_command("{options} f0 f1 f2 f3 f4 f5")
    expect csv == whole.stdout and exit_code == whole.exit_code and kept == [0, 0]
    if not has_damage { expect whole == run_command("{options} in") }
  })
}

test "a stop writes the carried flows too, and only later ones are kept" with scenarios {
  with_two_files(() => {
    write_file("bad", concat([bad_header(), bad_header()]))
    expect run_command("--state s a.bin").exit_code == 0
    stopped = run_command("--state s bad b.bin")
    expect stopped.exit_code == 3 and stopped.stderr.ends_with("packets=2 bytes=80 flows=2\n")
    expect stopped.stdout == csv_of([
      record_of(host(2), tick(1), tick(1), "1,80,end"),
      record_of(host(1), tick(0), tick(2), "2,1460,end"),
    ])

    last = run_command("--state s bad")
    expect last.exit_code == 3 and last.stderr.ends_with("packets=0 bytes=0 flows=0\n")
    expect last.stdout == csv_of([
      record_of(host(3), tick(3), tick(3), "1,40,end"),
      record_of(host(1), tick(4), tick(4), "1,40,end"),
    ])
  })
}

test "a state holds nothing of ended flows" with scenarios {
  with_two_files(() => {
    write_file("earlier", concat([header_of(host(7), tick(9), 99), bad_header(), bad_header()]))
    expect run_command("--state with earlier a.bin").exit_code == 3
    expect run_command("--state without a.bin").exit_code == 0
    expect read_file_bytes("with") == read_file_bytes("without")
  })
}

test "a state whose flows don't fit its own settings is refused" with scenarios {
  (one, two) = (sample_flow(host(1), 0s, 0s), sample_flow(host(2), 0s, 0s))
  flows: List<Flow> = each(
    [one, two, sample_flow(host(3), 0s, 0s)],
    [sample_flow(host(1), 0s, 30m + 1us)],
    [one, one],
  )
  settings = Settings { table_size: 2, timeouts: Timeouts { idle: 15s, active: 30m } }
  with_two_files(() => {
    write_file("s", State { settings, flows: flows.map(flow => KeptFlow.of(flow)) }.encode())
    arguments = each(
      "--table-size 2",
      "--retune --table-size 9 --active-timeout 1h",
      "--retune --table-size 1",
    )
    expect_refusal("s", "a.bin {arguments}", "it's cut short or damaged")
  })
}

// The first version that had `--state` saved these two flows, with a table of two slots.
const first_version_state = """
  666c6f776d657465722073746174650a820e13eeab82d3cd30f00282920c5a401ac0e1e41b00d2496ba2050263
  c09079a0b5b5f8bb011e00401f18240a06868a2f1732309661d6e6e89dfe19307562001b0200000a183562001b
  0900000ac00dd70618501e00401f18240a06021e00401e18240a06868a2f1732309661d6e6e89dfe1930756200
  1b0100000a185062001b0900000ac00dd70619b4051e00402018240a0607588e51
  """

test "a state that an earlier version saved still opens" with scenarios {
  to_port_53 = FlowKey { ..host(2), destination_port: 53 }
  with_two_files(() => {
    write_file("s", codec.from_hex(first_version_state.replace("\n", "")) else panic("not hex"))
    expect run_command("--state s --table-size 2 --finish").stdout == csv_of([
      record_of(to_port_53, tick(1), tick(1), "1,80,end"),
      record_of(host(1), tick(0), tick(2), "2,1460,end"),
    ])
  })
}

// ## Retuning

test "open flows go on with new values, which the state then remembers" with scenarios {
  with_two_files(() => {
    c = concat([
      header_of(host(4), tick(5), 60),
      header_of(host(1), tick(15), 80),
      header_of(host(1), tick(26), 1400),
      header_of(host(1), tick(35), 40),
    ])
    write_file("c.bin", c)
    expect_records("--state s --table-size 2 a.bin", [], "kept:    packets=3 bytes=1540 flows=2")

    // A run that fails leaves the old values.
    expect run_command("--state s --retune --table-size 4 b.bin missing.bin") == CommandResult {
      exit_code: 2,
      stdout: csv_of([]),
      stderr: "flowmeter: \"missing.bin\": no such file or folder\n",
    }

    expect_refusal("s", "--table-size 4 b.bin", "its flows were kept with --table-size 2")

    kept = "kept:    packets=5 bytes=1620 flows=3"
    expect_records("--state s --retune --table-size 4 b.bin", [], kept)
    expect_refusal("s", "--table-size 2 c.bin", "its flows were kept with --table-size 4")

    values = "--table-size 3 --idle-timeout 1s --active-timeout 2s"
    expect_records("--state s --retune {values}", [], kept)
    expect run_command("--state s {values} --finish c.bin") == CommandResult {
      stdout: csv_of([
        record_of(host(2), tick(1), tick(1), "1,80,evicted"),
        record_of(host(3), tick(3), tick(3), "1,40,idle"),
        record_of(host(4), tick(5), tick(5), "1,60,idle"),
        record_of(host(1), tick(0), tick(26), "5,2980,active"),
        record_of(host(1), tick(35), tick(35), "1,40,end"),
      ]),
      stderr: """
        file:    packets=4 bytes=1580 rejected=0
        records: packets=9 bytes=3200 count=5
        reasons: idle=2 active=1 evicted=1 end=1
        carried: packets=5 bytes=1620 flows=3
        kept:    packets=0 bytes=0 flows=0

        """,
    }
  })
}

// Runs a command with `--state`, which has to succeed and write just these records. `totals` is one
// line of its totals.
fn expect_records(arguments: Str, records: [Text], totals: Str) {
  outcome = run_command(arguments)
  expect outcome.exit_code == 0 and outcome.stdout == csv_of(records)
  lines = outcome.stderr.lines()
  expect lines.has(totals) and lines[lines.size - 1].starts_with("kept:")
}

test "a retune changes only the values that it's given" with scenarios {
  a = concat([
    header_of(host(1), tick(0), 60),
    header_of(host(2), tick(1), 40),
    header_of(host(1), tick(2), 1400),
  ])
  b = concat([
    header_of(host(3), tick(3), 80),
    header_of(host(1), tick(20), 60),
    header_of(host(1), tick(40), 40),
    header_of(host(1), tick(50), 80),
  ])
  c = concat([
    header_of(host(2), tick(55), 60),
    header_of(host(3), tick(56), 40),
    header_of(host(4), tick(57), 80),
  ])
  d = concat([header_of(host(1), tick(60), 60), header_of(host(1), tick(95), 40)])
  with_file([], () => {
    for (name, contents) in [("a", a), ("b", b), ("c", c), ("d", d)] {
      write_file("{name}.bin", contents)
    }

    expect_records(
      "--state s --table-size 2 --idle-timeout 2s a.bin",
      [],
      "kept:    packets=3 bytes=1500 flows=2",
    )
    expect_records(
      "--state s --retune --active-timeout 3s b.bin",
      [
        record_of(host(2), tick(1), tick(1), "1,40,evicted"),
        record_of(host(3), tick(3), tick(3), "1,80,idle"),
        record_of(host(1), tick(0), tick(40), "4,1560,active"),
      ],
      "reasons: idle=1 active=1 evicted=1 end=0",
    )

    // Without --retune, a value that's left out is the default.
    expect_refusal(
      "s",
      "--active-timeout 3s c.bin",
      "its flows were kept with --table-size 2 --idle-timeout 2s",
    )

    // A value that's given counts, even if it's the default.
    expect_records(
      "--state s --retune --table-size 65536 c.bin",
      [],
      "kept:    packets=4 bytes=260 flows=4",
    )
    expect_records(
      "--state s --idle-timeout 2s --active-timeout 3s --finish",
      [
        record_of(host(1), tick(50), tick(50), "1,80,end"),
        record_of(host(2), tick(55), tick(55), "1,60,end"),
        record_of(host(3), tick(56), tick(56), "1,40,end"),
        record_of(host(4), tick(57), tick(57), "1,80,end"),
      ],
      "carried: packets=4 bytes=260 flows=4",
    )

    // A state with no flows still has its values, and a missing one has the defaults.
    expect_records(
      "--state s --retune --finish d.bin",
      [
        record_of(host(1), tick(60), tick(60), "1,60,idle"),
        record_of(host(1), tick(95), tick(95), "1,40,end"),
      ],
      "reasons: idle=1 active=0 evicted=0 end=1",
    )
    expect_records(
      "--state new --retune --finish d.bin",
      [record_of(host(1), tick(60), tick(95), "2,100,end")],
      "reasons: idle=0 active=0 evicted=0 end=1",
    )
  })
}

test "--retune needs a state" with scenarios {
  with_two_files(() => {
    outcome = run_command("--retune a.bin")
    expect outcome.exit_code == 2 and outcome.stdout == ""
    expect outcome.stderr.contains("--retune needs --state")
  })
}

test "a smaller table evicts the least recently seen flows before anything else" with scenarios {
  with_two_files(() => {
    expect run_command("--state s a.bin b.bin").exit_code == 0
    before = read_file_bytes("s") else panic("it wasn't saved")
    evicted = [
      record_of(host(2), tick(1), tick(1), "1,80,evicted"),
      record_of(host(3), tick(3), tick(3), "1,40,evicted"),
    ]
    retune = "--state s --retune --table-size 1"

    failed = run_command("{retune} missing.bin")
    expect failed.exit_code == 2 and failed.stdout == "" and read_file_bytes("s") == before

    expect run_command(retune) == CommandResult {
      stdout: csv_of(evicted),
      stderr: """
        file:    packets=0 bytes=0 rejected=0
        records: packets=2 bytes=120 count=2
        reasons: idle=0 active=0 evicted=2 end=0
        carried: packets=5 bytes=1620 flows=3
        kept:    packets=3 bytes=1500 flows=1

        """,
    }

    write_file("s", before)
    expect run_command("{retune} --finish").stdout
      == csv_of(evicted + [record_of(host(1), tick(0), tick(4), "3,1500,end")])

    // All three flows are idle by the time of this packet, but only one still has a slot.
    write_file("s", before)
    expect run_command(
      "{retune} --idle-timeout 0s -",
      input: header_of(host(2), tick(9), 80),
    ).stdout == csv_of(evicted + [record_of(host(1), tick(0), tick(4), "3,1500,idle")])
  })
}

test "shorter timeouts end no flow until a packet comes" with scenarios {
  with_two_files(() => {
    expect run_command("--state s a.bin").exit_code == 0
    values = "--idle-timeout 0s --active-timeout {tick(2) - tick(0)}"
    expect_records("--state s --retune {values}", [], "kept:    packets=3 bytes=1540 flows=2")
    expect run_command("--state s {values} -", input: header_of(host(3), tick(3), 40)).stdout
      == csv_of([
        record_of(host(2), tick(1), tick(1), "1,80,idle"),
        record_of(host(1), tick(0), tick(2), "2,1460,idle"),
      ])
  })
}

test "an active timeout that a kept flow has already passed is refused" with scenarios {
  with_two_files(() => {
    settings = Settings { table_size: 3, timeouts: Timeouts { idle: 15s, active: 30m } }
    flows = [
      sample_flow(host(1), 0s, 30s),
      sample_flow(host(2), 0s, 40s),
      sample_flow(host(3), 0s, 0s),
    ]
    write_file("s", State { settings, flows: flows.map(flow => KeptFlow.of(flow)) }.encode())
    expect_refusal(
      "s",
      "--retune --active-timeout {each(0s, 40s - 1us)} {each("", "a.bin", "--finish", "--table-size 1")}",
      "one of its flows is already so long that it needs at least --active-timeout 40s",
    )
    expect_records(
      "--state s --retune --active-timeout 40s",
      [],
      "kept:    packets=6 bytes=600 flows=3",
    )
  })
}

test "--retune makes no difference to a state that is missing, has no flows or has the same values"
    with scenarios {
  with_two_files(() => {
    if each<Str?>(none, "--finish --table-size 7", "--table-size 2") is some(earlier) {
      for name in ["with", "without"] {
        expect run_command("--state {name} a.bin {earlier}").exit_code == 0
      }
    }

    expect run_command("--state with --retune --table-size 2 b.bin")
      == run_command("--state without --table-size 2 b.bin")
    expect read_file_bytes("with") == read_file_bytes("without")
  })
}

test "--retune with no state yet and no FILE saves an empty one" with scenarios {
  with_two_files(() => {
    expect_records("--state s --retune", [], "kept:    packets=0 bytes=0 flows=0")
    expect read_file_bytes("s") is not none
  })
}

test "--retune lifts none of the other refusals" with scenarios {
  with_two_files(() => {
    retune = "--retune --table-size 1"
    expect_refusal("a.bin", retune, "it isn't a state that flowmeter saved")
    expect run_command("--state s a.bin").exit_code == 0
    expect_refusal("s", "{retune} s", "it's also a FILE")

    saved = read_file_bytes("s") else panic("it wasn't saved")
    write_file("cut", saved[..saved.size - 1])
    expect_refusal("cut", retune, "it's cut short or damaged")

    first = start_command("--state s -")
    expect first.wait_for_exit(1s) is none
    expect_refusal("s", retune, "another run is using it")
    first.signal(:kill)
  })
}

test "a reader that goes away leaves the old values" with scenarios {
  with_two_files(() => {
    expect run_command("--state s a.bin").exit_code == 0
    before = read_file_bytes("s")
    process = start_command("--state s --retune --table-size 1")
    process.close_output()
    expect process.wait_for_exit(1m) == 141 and read_file_bytes("s") == before
  })
}

test "runs that each have their own values match a simple model" (seed: Int) with scenarios {
  var rng = random.new(seed), now = 10, open = List<List<Sent>>(), kept = [0, 0]
  defaults = [65_536, 15, 1800]
  var remembered = defaults
  with_file([], () => {
    for _ in 0..12 {
      // Each value is small, or is given as the default, or is left out.
      var values = remembered, arguments = "--retune"
      small = [1 + rng.below(4), rng.below(7), rng.below(9)]
      for at, (option, unit) in [
        ("table-size", ""),
        ("idle-timeout", "s"),
        ("active-timeout", "s"),
      ] {
        if rng.below(3) == 0 { continue }
        values[at] = if rng.below(8) == 0 { defaults[at] } else { small[at] }
        arguments.add(" --{option} {values[at]}{unit}")
      }

      [slots, idle, active] = values
      count = if rng.below(4) == 0 { 0 } else { rng.below(13) }
      packets = random_packets(edit rng, edit now, count)
      finish = rng.below(8) == 0

      if count > 0 { arguments.add(" in") }
      if finish { arguments.add(" --finish") }
      write_file("in", file_of(packets))

      if open.map(flow => latest(flow) - earliest(flow)).max() is some(span) and span > active {
        reason =
          "one of its flows is already so long that it needs at least --active-timeout {span}s"
        expect_refusal("s", arguments, reason)
        continue
      }

      var lines = model_run(edit open, packets, slots, idle, active)
      if finish {
        lines.append(replace(edit open, []).map(flow => model_line(flow, "end")))
      }

      outcome = run_command("--state s {arguments}")
      expect outcome.exit_code == 0 and outcome.stdout == csv_of(lines)

      expect traffic_in(outcome.stderr, "carried:") == kept
      kept = [open.sum(flow => flow.size), open.sum(flow => flow.sum(sent => Int(sent.length)))]
      expect traffic_in(outcome.stderr, "kept:") == kept

      remembered = values
      saved = state.decode(read_file_bytes("s") else panic("it wasn't saved"))
      timeouts = Timeouts { idle: idle * 1s, active: active * 1s }
      expect saved?.settings == Settings { table_size: slots, timeouts }
    }
  })
}

// ## Failures and kills

test "whatever fails on the disk, the exit code says whether the state was saved" with scenarios {
  with_two_files(() => {
    expect run_command("--state expected a.bin b.bin").exit_code == 0
    is_first_run = each(true, false)
    if not is_first_run { expect run_command("--state s a.bin").exit_code == 0 }
    before = read_file_bytes("s")

    // A second failure may come as the old state is put back.
    changes_between_failures: List<Int> = [each(0..8), each(0, 1, 2, 3, 99)]
    main_host().edit_disk((edit disk) => disk.failing_changes = changes_between_failures)

    outcome = run_command(if is_first_run { "--state s a.bin b.bin" } else { "--state s b.bin" })
    if outcome.exit_code == 2 {
      expect read_file_bytes("s") == before and outcome.stderr.contains(" the state s: ")
    } else {
      expect outcome.exit_code == 0 and read_file_bytes("s") == read_file_bytes("expected")
      expect changes_between_failures[1] < 99 or not outcome.stderr.contains("power cut")
    }
  })
}

test "a full disk fails the run before its totals are printed" with scenarios {
  with_two_files(() => {
    expect run_command("--state s a.bin").exit_code == 0
    before = read_file_bytes("s")
    set_disk_fault(:full)
    outcome = run_command("--state s b.bin")
    expect outcome.exit_code == 2 and read_file_bytes("s") == before
    expect outcome.stderr.starts_with("flowmeter: can't save the state s: ")
  })
}

test "if the folder can't be synced, a run fails only once the old state is back" with scenarios {
  with_two_files(() => {
    expect run_command("--state s a.bin").exit_code == 0
    before = read_file_bytes("s")
    set_disk_fault(:error_after(1), checks_next_run: false)
    outcome = run_command("--state s b.bin")
    expect outcome.exit_code == 0 and read_file_bytes("s") != before
    expect outcome.stderr.contains(
      "\nflowmeter: the state is saved, but a power cut could undo that"
    )
  })
}

// Disk errors and power cuts are tried apart. If a disk can neither sync the new state nor take the
// old one back, the run has to count as saved, and a power cut could then undo it.
test "a kill, a power cut or a failing disk leaves the old state or the new one" with scenarios {
  with_two_files(() => {
    if each(true, false) { expect run_command("--state s a.bin").exit_code == 0 }
    left_out: sim.FaultKind = each(:power_loss, :error)
    arguments = each("--state s b.bin", "--state s --retune --table-size 1")
    check_all_or_nothing(arguments, except: [left_out], ignored_files: ["s.lock"])
  })
}
