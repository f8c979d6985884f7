// The flows that `--state` carries from one run to the next.
import codec
import server/scenarios { CommandResult, read_file_bytes, run_command, write_file }
import ./header { FlowKey }
import ./samples { bad_header, csv_of, header_of, host, record_of, tick }
import ./scenes { expect_refusal, with_two_files }

test "open flows are carried from run to run, and a run that fails can be repeated" with scenarios {
  with_two_files(() => {
    expect run_command("--state meter.state --table-size 2 a.bin") == CommandResult {
      stdout: csv_of([]),
      stderr: """
        file:    packets=3 bytes=1540 rejected=0
        records: packets=0 bytes=0 count=0
        reasons: idle=0 active=0 evicted=0 end=0
        carried: packets=0 bytes=0 flows=0
        kept:    packets=3 bytes=1540 flows=2

        """,
    }

    expect_refusal("meter.state", "--table-size 3 b.bin", "its flows were kept with --table-size 2")

    before = read_file_bytes("meter.state")
    evicted = csv_of([record_of(host(2), tick(1), tick(1), "1,80,evicted")])
    expect run_command("--state meter.state --table-size 2 b.bin missing.bin") == CommandResult {
      exit_code: 2,
      stdout: evicted,
      stderr: "flowmeter: \"missing.bin\": no such file or folder\n",
    }

    expect read_file_bytes("meter.state") == before
    expect run_command("--state meter.state --table-size 2 b.bin") == CommandResult {
      stdout: evicted,
      stderr: """
        file:    packets=2 bytes=80 rejected=0
        records: packets=1 bytes=80 count=1
        reasons: idle=0 active=0 evicted=1 end=0
        carried: packets=3 bytes=1540 flows=2
        kept:    packets=4 bytes=1540 flows=2

        """,
    }

    expect run_command("--state meter.state --table-size 2 --finish") == CommandResult {
      stdout: csv_of([
        record_of(host(3), tick(3), tick(3), "1,40,end"),
        record_of(host(1), tick(0), tick(4), "3,1500,end"),
      ]),
      stderr: """
        file:    packets=0 bytes=0 rejected=0
        records: packets=4 bytes=1540 count=2
        reasons: idle=0 active=0 evicted=0 end=2
        carried: packets=4 bytes=1540 flows=2
        kept:    packets=0 bytes=0 flows=0

        """,
    }
  })
}

test "a stop writes the carried flows too, and only later ones are kept" with scenarios {
  with_two_files(() => {
    write_file("bad", concat([bad_header(), bad_header()]))
    expect run_command("--state s a.bin").exit_code == 0
    stopped = run_command("--state s bad b.bin")
    expect stopped.exit_code == 3 and stopped.stderr.ends_with("packets=2 bytes=80 flows=2\n")
    expect stopped.stdout == csv_of([
      record_of(host(2), tick(1), tick(1), "1,80,end"),
      record_of(host(1), tick(0), tick(2), "2,1460,end"),
    ])

    last = run_command("--state s bad")
    expect last.exit_code == 3 and last.stderr.ends_with("packets=0 bytes=0 flows=0\n")
    expect last.stdout == csv_of([
      record_of(host(3), tick(3), tick(3), "1,40,end"),
      record_of(host(1), tick(4), tick(4), "1,40,end"),
    ])
  })
}

test "a state holds nothing of ended flows" with scenarios {
  with_two_files(() => {
    write_file("earlier", concat([header_of(host(7), tick(9), 99), bad_header(), bad_header()]))
    expect run_command("--state with earlier a.bin").exit_code == 3
    expect run_command("--state without a.bin").exit_code == 0
    expect read_file_bytes("with") == read_file_bytes("without")
  })
}

// The first version that had `--state` saved these two flows, with a table of two slots.
const first_version_state = """
  666c6f776d657465722073746174650a820e13eeab82d3cd30f00282920c5a401ac0e1e41b00d2496ba2050263
  c09079a0b5b5f8bb011e00401f18240a06868a2f1732309661d6e6e89dfe19307562001b0200000a183562001b
  0900000ac00dd70618501e00401f18240a06021e00401e18240a06868a2f1732309661d6e6e89dfe1930756200
  1b0100000a185062001b0900000ac00dd70619b4051e00402018240a0607588e51
  """

test "a state that an earlier version saved still opens" with scenarios {
  to_port_53 = FlowKey { ..host(2), destination_port: 53 }
  with_two_files(() => {
    write_file("s", codec.from_hex(first_version_state.replace("\n", "")) else panic("not hex"))
    expect run_command("--state s --table-size 2 --finish").stdout == csv_of([
      record_of(to_port_53, tick(1), tick(1), "1,80,end"),
      record_of(host(1), tick(0), tick(2), "2,1460,end"),
    ])
  })
}
