// Rejected headers, and the stop at two in a row.
import server/scenarios { CommandResult, run_command }
import ./header { FlowKey }
import ./samples { bad_header, csv_of, header_of, host, record_of, sample_file, tick }
import ./scenes { with_file }

const dns_query = FlowKey { ..host(3), source_port: 30_001, destination_port: 53, protocol: 17 }

// Runs the command on a file, and then on standard input. `message` is a part of standard error.
fn expect_run(options: Str, contents: [u8], exit_code: Int, lines: [Text], message: Str) {
  with_file(contents, () => {
    outcome = run_command("in {options}")
    expect outcome.exit_code == exit_code and outcome.stderr.contains(message)
    expect outcome.stdout == csv_of(lines)
    expect run_command("- {options}", input: contents) == outcome
  })
}

test "rejected headers are reported, and the others are still metered" with scenarios {
  var contents = sample_file()
  contents[header.size + 44] = 5
  contents.extend(sample_file()[..header.size - 1])
  with_file(contents, () => {
    outcome = run_command("in")
    expect outcome.exit_code == 1
    expect outcome.stdout.lines().size == 2 and outcome.stdout.ends_with(",2,50,end\n")
    expect outcome.stderr == """
      flowmeter: rejected the header at byte 50: its IP version isn't 4 or 6
      flowmeter: rejected the header at byte 150: the file ends partway through it
      file:    packets=2 bytes=50 rejected=2
      records: packets=2 bytes=50 count=1
      reasons: idle=0 active=0 evicted=0 end=1

      """
  })
}

test "a damaged byte costs at most its own header" (position: u8, new_byte: u8) with scenarios {
  var contents = sample_file()
  contents[Int(position) % contents.size] = new_byte
  with_file(contents, () => {
    outcome = run_command("in")
    packets = outcome.stdout.lines()[1..]
      .sum(line => line.split(',').get(7)?.to_int() else panic("no count of packets"))

    rejected = outcome.stderr.count("rejected the header")
    expect rejected <= 1 and packets + rejected == 3 and outcome.exit_code == rejected
  })
}

// After the loss, the last byte of each time is read as its first. So 32 makes that header's time
// too late, while the one with 1 would pass as valid if the run read that far.
test "no record is made up from a file that has lost bytes" with scenarios {
  contents = concat([
    header_of(host(1), tick(0) + 32us, 60),
    header_of(host(1), tick(1) + 32us, 1400),
    header_of(dns_query, tick(2) + 32us, 80)[7..],
    header_of(host(1), tick(3) + 32us, 1400),
    header_of(dns_query, tick(4) + 1us, 80),
    header_of(host(1), tick(5) + 32us, 40),
    header_of(host(1), tick(6) + 32us, 40),
  ])
  expected = CommandResult {
    exit_code: 3,
    stdout: csv_of([record_of(host(1), tick(0) + 32us, tick(1) + 32us, "2,1460,end")]),
    stderr: """
      flowmeter: rejected the header at byte 100: its time is after the year 9999
      flowmeter: rejected the header at byte 150: its time is after the year 9999
      flowmeter: stopped at byte 100, after two rejected headers in a row
      file:    packets=2 bytes=1460 rejected=2
      records: packets=2 bytes=1460 count=1
      reasons: idle=0 active=0 evicted=0 end=1

      """,
  }

  with_file(contents, () => {
    expect run_command("in") == expected
    expect run_command("-", input: contents) == expected
  })
}

test "a valid header between two rejected ones keeps the run going" with scenarios {
  contents = concat([
    header_of(host(1), tick(0), 60),
    bad_header(),
    header_of(host(1), tick(2), 1400),
    bad_header(),
    header_of(dns_query, tick(4), 80),
  ])
  lines = [
    record_of(host(1), tick(0), tick(2), "2,1460,end"),
    record_of(dns_query, tick(4), tick(4), "1,80,end"),
  ]
  expect_run("", contents, 1, lines, "rejected=2")
}

fn file_with_zeros() -> List<u8> {
  zeros = List.filled(3 * header.size, u8(0))
  concat([
    header_of(host(1), tick(0), 60),
    header_of(dns_query, tick(1), 80),
    zeros,
    header_of(host(1), tick(5), 1400),
  ])
}

test "a third rejected header isn't counted, and nor is a valid one after it" with scenarios {
  lines = [
    record_of(host(1), tick(0), tick(0), "1,60,end"),
    record_of(dns_query, tick(1), tick(1), "1,80,end"),
  ]
  expect_run("", file_with_zeros(), 3, lines, "rejected=2")
}

test "--keep-going meters what comes after a block of zeros" with scenarios {
  lines = [
    record_of(dns_query, tick(1), tick(1), "1,80,end"),
    record_of(host(1), tick(0), tick(5), "2,1460,end"),
  ]
  expect_run("--keep-going", file_with_zeros(), 1, lines, "rejected=3")
}

test "a last header that is cut short stops the run only after a rejected one" with scenarios {
  (first, last) = (header_of(host(1), tick(0), 60), header_of(host(1), tick(2), 40))
  after_valid = concat([first, header_of(host(1), tick(1), 1400), last[..20]])
  expect_run("", after_valid, 1, [record_of(host(1), tick(0), tick(1), "2,1460,end")], "rejected=1")

  after_rejected = concat([first, bad_header(), last[..20]])
  expect_run(
    "",
    after_rejected,
    3,
    [record_of(host(1), tick(0), tick(0), "1,60,end")],
    "stopped at byte 50,",
  )
}

test "a file of text is stopped at its start" with scenarios {
  text = "This is a page of text, and not a file of packet headers.\n".repeat(4)
  expect_run("", text, 3, [], "stopped at byte 0,")
}

test "a packet after the stop evicts nothing" with scenarios {
  contents = concat([
    header_of(host(1), tick(0), 60),
    bad_header(),
    header_of(dns_query, tick(2), 80),
    bad_header(),
    bad_header(),
    header_of(host(1), tick(5), 1400),
  ])
  lines = [
    record_of(host(1), tick(0), tick(0), "1,60,evicted"),
    record_of(dns_query, tick(2), tick(2), "1,80,end"),
  ]
  expect_run("--table-size 1", contents, 3, lines, "stopped at byte 150,")
}

type Damage = lose | insert(u8) | overwrite(u8)
type DamagedBytes = Int where 1 <= it <= 120

fn damaged_file(damages: [(Damage, u16, DamagedBytes)]) -> List<u8> {
  var contents = List<u8>()
  for step in 0..12 {
    (key, length): (FlowKey, u32) = if step % 3 == 2 { (dns_query, 80) } else { (host(1), 1400) }
    contents.append(header_of(key, tick(step) + step * 1us, length))
  }

  for (damage, position, count) in damages {
    start = Int(position) * 37 % (contents.size + 1)  // This spreads out small numbers.
    (before, after) = (contents[..start], contents[min(start + count, contents.size)..])
    contents = match damage {
      :lose => concat([before, after])
      :insert(byte) => concat([before, List.filled(count, byte), contents[start..]])
      :overwrite(byte) => concat([before, List.filled(count, byte), after])
    }
  }

  contents
}

fn is_rejected(piece: [u8]) -> Bool {
  _ = header.decode(piece) catch _ { return true }
  false
}

test "a damaged file gives the records of its valid headers, up to any stop" (
  damages: List<(Damage, u16, DamagedBytes)>,
  keep_going: Bool,
) with scenarios {
  contents = damaged_file(damages)
  pieces = contents.chunks(header.size).list()
  verdicts = pieces.map(piece => if is_rejected(piece) { "x" } else { "." }).join("")
  stop = if keep_going { none } else { verdicts.find_bytes("xx") }
  metered = if stop is some(at) { pieces[..at + 2] } else { pieces[..] }
  valid = metered.filter(piece => not is_rejected(piece))
  rejected = metered.size - valid.size
  with_file(contents, () => {
    outcome = run_command(if keep_going { "--keep-going in" } else { "in" })
    undamaged = run_command("-", input: valid.flat_map(piece => copy piece))
    expect outcome.stdout == undamaged.stdout
    expect outcome.exit_code == if stop is not none { 3 } else if rejected > 0 { 1 } else { 0 }

    messages = outcome.stderr.lines()
    expect messages[..rejected].all(line => line.starts_with("flowmeter: rejected the header"))
    stop_line = if stop is some(at) {
      "flowmeter: stopped at byte {at * header.size}, after two rejected headers in a row\n"
    } else {
      ""
    }

    expect messages[rejected..].join("\n") + "\n"
      == stop_line + undamaged.stderr.replace("rejected=0", "rejected={rejected}")
  })
}
