// Generated packets, whose records are compared with those of a slow meter or of a single run.
import random
import server/scenarios { read_file_bytes, run_command, write_file }
import ./samples { bad_header, csv_of, header_of, host }
import ./scenes { expect_refusal, with_file }
import ./settings { Settings, Timeouts }
import ./slow_meter {
  Sent, earliest, latest, model_line, model_lines, model_lines_in_any_order, model_run,
}
import ./state

type FewHosts = u8 where it < 4
type FewSeconds = Int where 0 <= it <= 6
type FewSlots = Int where 1 <= it <= 4
type ShortGap = Int where 0 <= it <= 3
data Arrival { gap: ShortGap, sender: FewHosts, length: u32 }

fn file_of(packets: [Sent]) -> List<u8> {
  packets.flat_map(sent => header_of(host(sent.sender), sent.second * 1s, sent.length))
}

// Packets of five flows, which go on from the time `now`. Some are late, or from far in the future.
fn random_packets(edit rng: random.Rng, edit now: Int, count: Int) -> List<Sent> {
  var packets = List<Sent>()
  for _ in 0..count {
    now += rng.below(2)
    second = match rng.below(20) {
      0 => 0
      1 => 80_000
      2..=9 => now - rng.below(9)
      else => now
    }

    packets.push(Sent { second, sender: u8(rng.below(5)), length: u32(rng.below(1500)) })
  }

  packets
}

// Up to a dozen of `random_packets`. With `has_damage`, some of their headers are rejected.
fn random_file(edit rng: random.Rng, edit now: Int, has_damage: Bool) -> List<u8> {
  var contents = List<u8>()
  count = rng.below(13)
  for packet in random_packets(edit rng, edit now, count) {
    contents.append(if has_damage and rng.below(5) == 0 { bad_header() } else { file_of([packet]) })
  }

  if has_damage and rng.below(4) == 0 { contents.extend(bad_header()[..20]) }
  contents
}

// Runs the command on these packets, and compares its records with a model's.
fn expect_lines(packets: [Sent], slots: Int, idle: Int, active: Int, expected: [Text]) {
  contents = file_of(packets)
  with_file(contents, () => {
    outcome =
      run_command("in --table-size {slots} --idle-timeout {idle}s --active-timeout {active}s")
    expect outcome.exit_code == 0
    expect outcome.stdout == csv_of(expected)
  })
}

// The packets and bytes on the line of the totals that has this label.
fn traffic_in(stderr: Str, label: Str) -> [Int; 2] {
  line = stderr.lines().first_where(line => line.starts_with(label)) else panic("no {label}")
  numbers = line.words().filter_map(word => word.cut('=').1?.to_int())
  [numbers[0], numbers[1]]
}

test "the records match a simple model" (
  arrivals: List<Arrival>,
  slots: FewSlots,
  idle: FewSeconds,
  active: FewSeconds,
) with scenarios {
  var packets = List<Sent>(), second = 0
  for arrival in arrivals {
    second += arrival.gap
    packets.push(Sent { second, sender: arrival.sender, length: arrival.length })
  }

  expect_lines(packets, slots, idle, active, model_lines(packets, slots, idle, active))
}

// The packets come from a seed, since a generated list is seldom long enough for late packets to
// pile up in a full table.
test "the records of late packets match a simple model" (
  seed: Int,
  slots: FewSlots,
  idle: FewSeconds,
  active: FewSeconds,
) with scenarios {
  var rng = random.new(seed), now = 10
  packets = random_packets(edit rng, edit now, 60)
  expect_lines(packets, slots, idle, active, model_lines_in_any_order(packets, slots, idle, active))
}

test "however files are shared among runs, the records are those of one run" (
  seed: Int,
  slots: FewSlots,
  idle: FewSeconds,
  active: FewSeconds,
  has_damage: Bool,
  keep_going: Bool,
) with scenarios {
  var rng = random.new(seed), now = 10
  var options = "--table-size {slots} --idle-timeout {idle}s --active-timeout {active}s"
  if keep_going { options.add(" --keep-going") }
  files = List.filled_by(6, _ => random_file(edit rng, edit now, has_damage))

  // The last run may have no files.
  var runs: List<Text> = [""]
  for at in 0..files.size {
    runs[runs.size - 1].add(" f{at}")
    if rng.below(3) > 0 { runs.push("") }
  }

  runs[runs.size - 1].add(" --finish")
  with_file(files.join([]), () => {
    for at, contents in files { write_file("f{at}", contents) }
    var csv = csv_of([]), kept = [0, 0], exit_code = 0
    for arguments in runs {
      outcome = run_command("--state s {options}{arguments}")
      csv.add(outcome.stdout.strip_prefix(csv_of([])) else panic("no column names"))
      exit_code = max(exit_code, outcome.exit_code)

      carried = traffic_in(outcome.stderr, "carried:")
      expect carried == kept
      kept = traffic_in(outcome.stderr, "kept:")
      (file, records) =
        (traffic_in(outcome.stderr, "file:"), traffic_in(outcome.stderr, "records:"))
      for at in 0..2 { expect carried[at] + file[at] == records[at] + kept[at] }
    }

    whole = run_command("{options} f0 f1 f2 f3 f4 f5")
    expect csv == whole.stdout and exit_code == whole.exit_code and kept == [0, 0]
    if not has_damage { expect whole == run_command("{options} in") }
  })
}

test "runs that each have their own values match a simple model" (seed: Int) with scenarios {
  var rng = random.new(seed), now = 10, open = List<List<Sent>>(), kept = [0, 0]
  defaults = [65_536, 15, 1800]
  var remembered = defaults
  with_file([], () => {
    for _ in 0..12 {
      // Each value is small, or is given as the default, or is left out.
      var values = remembered, arguments = "--retune"
      small = [1 + rng.below(4), rng.below(7), rng.below(9)]
      for at, (option, unit) in [
        ("table-size", ""),
        ("idle-timeout", "s"),
        ("active-timeout", "s"),
      ] {
        if rng.below(3) == 0 { continue }
        values[at] = if rng.below(8) == 0 { defaults[at] } else { small[at] }
        arguments.add(" --{option} {values[at]}{unit}")
      }

      [slots, idle, active] = values
      count = if rng.below(4) == 0 { 0 } else { rng.below(13) }
      packets = random_packets(edit rng, edit now, count)
      finish = rng.below(8) == 0

      if count > 0 { arguments.add(" in") }
      if finish { arguments.add(" --finish") }
      write_file("in", file_of(packets))

      if open.map(flow => latest(flow) - earliest(flow)).max() is some(span) and span > active {
        reason =
          "one of its flows is already so long that it needs at least --active-timeout {span}s"
        expect_refusal("s", arguments, reason)
        continue
      }

      var lines = model_run(edit open, packets, slots, idle, active)
      if finish {
        lines.append(replace(edit open, []).map(flow => model_line(flow, "end")))
      }

      outcome = run_command("--state s {arguments}")
      expect outcome.exit_code == 0 and outcome.stdout == csv_of(lines)

      expect traffic_in(outcome.stderr, "carried:") == kept
      kept = [open.sum(flow => flow.size), open.sum(flow => flow.sum(sent => Int(sent.length)))]
      expect traffic_in(outcome.stderr, "kept:") == kept

      remembered = values
      saved = state.decode(read_file_bytes("s") else panic("it wasn't saved"))
      timeouts = Timeouts { idle: idle * 1s, active: active * 1s }
      expect saved?.settings == Settings { table_size: slots, timeouts }
    }
  })
}
