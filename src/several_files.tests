// Several FILEs in one run.
import server/scenarios { CommandResult, run_command }
import ./samples { bad_header, csv_of, header_of, host, record_of, tick }
import ./scenes { with_file, with_files }

test "files share their flows, but not their offsets or their rejections" with scenarios {
  a = concat([
    header_of(host(1), tick(0), 60),
    header_of(host(2), tick(1), 80),
    header_of(host(1), tick(2), 1400)[..37],
  ])
  b = concat([bad_header(), header_of(host(1), tick(3), 1400), header_of(host(3), tick(4), 40)])
  with_files([("a.bin", a), ("b.bin", b)], () => {
    expect run_command("a.bin b.bin") == CommandResult {
      exit_code: 1,
      stdout: csv_of([
        record_of(host(2), tick(1), tick(1), "1,80,end"),
        record_of(host(1), tick(0), tick(3), "2,1460,end"),
        record_of(host(3), tick(4), tick(4), "1,40,end"),
      ]),
      stderr: """
        flowmeter: a.bin: rejected the header at byte 100: the file ends partway through it
        flowmeter: b.bin: rejected the header at byte 0: its IP version isn't 4 or 6
        file:    packets=4 bytes=1580 rejected=2
        records: packets=4 bytes=1580 count=3
        reasons: idle=0 active=0 evicted=0 end=3

        """,
    }
  })
}

test "a stop ends every open flow, but only its own file" with scenarios {
  a = concat([header_of(host(1), tick(0), 60), header_of(host(2), tick(1), 80)])
  b = concat([
    header_of(host(1), tick(2), 1400),
    bad_header(),
    bad_header(),
    header_of(host(2), tick(3), 80),
  ])
  c = header_of(host(1), tick(4), 40)
  with_files([("a.bin", a), ("b.bin", b), ("c.bin", c)], () => {
    expect run_command("a.bin b.bin c.bin") == CommandResult {
      exit_code: 3,
      stdout: csv_of([
        record_of(host(2), tick(1), tick(1), "1,80,end"),
        record_of(host(1), tick(0), tick(2), "2,1460,end"),
        record_of(host(1), tick(4), tick(4), "1,40,end"),
      ]),
      stderr: """
        flowmeter: b.bin: rejected the header at byte 50: its IP version isn't 4 or 6
        flowmeter: b.bin: rejected the header at byte 100: its IP version isn't 4 or 6
        flowmeter: b.bin: stopped at byte 50, after two rejected headers in a row
        file:    packets=4 bytes=1580 rejected=2
        records: packets=4 bytes=1580 count=3
        reasons: idle=0 active=0 evicted=0 end=3

        """,
    }
  })
}

test "a file that can't be opened fails the run in its turn" with scenarios {
  with_file(concat([header_of(host(1), tick(0), 60), header_of(host(2), tick(1), 80)]), () => {
    stderr = "flowmeter: \"x\": no such file or folder\n"
    expect run_command("x in") == CommandResult { exit_code: 2, stderr }

    stdout = csv_of([record_of(host(1), tick(0), tick(0), "1,60,evicted")])
    expect run_command("in x in --table-size 1") == CommandResult { exit_code: 2, stdout, stderr }
  })
}

test "a file that's given twice is counted twice, under each name as it was given" with scenarios {
  with_file(concat([header_of(host(1), tick(0), 60), bad_header()]), () => {
    outcome = run_command("in ./in")
    expect outcome.stdout == csv_of([record_of(host(1), tick(0), tick(0), "2,120,end")])
    expect outcome.stderr.starts_with("flowmeter: in: rejected the header at byte 50")
    expect outcome.stderr.contains("\nflowmeter: ./in: rejected the header at byte 50")
  })
}

test "an empty file still makes the reports name their files" with scenarios {
  var too_wide = header_of(host(1), tick(1), 1400)
  too_wide[19] = 1  // This is the byte before the source's IPv4 address.
  probe = concat([header_of(host(1), tick(0), 60), too_wide, header_of(host(1), tick(2), 40)])
  with_files([("empty.bin", []), ("probe.bin", probe)], () => {
    outcome = run_command("empty.bin probe.bin")
    expect outcome.exit_code == 1
    expect outcome.stdout == csv_of([record_of(host(1), tick(0), tick(2), "2,100,end")])
    expect outcome.stderr.starts_with(
      "flowmeter: probe.bin: rejected the header at byte 50: it has an IPv4 address of more than 32 bits\n"
    )
  })
}
