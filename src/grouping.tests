// Which packets share a record, and when it's written, through the whole command.
import u128 { U128 }
import server/scenarios { run_command }
import ./header { FlowKey }
import ./samples { csv_of, header_of, host, record_of, tick }
import ./scenes { with_file }

test "a gap or a span of exactly its timeout doesn't end a flow" with scenarios {
  contents = concat([
    header_of(host(1), tick(0), 60),
    header_of(host(1), tick(2), 1400),
    header_of(host(1), tick(4), 40),
    header_of(host(1), tick(5), 80),
    header_of(host(1), tick(10), 60),
  ])
  with_file(contents, () => {
    outcome = run_command("--idle-timeout 131072us --active-timeout 262144us in")
    expect outcome.exit_code == 0
    expect outcome.stderr.contains("reasons: idle=1 active=1 evicted=0 end=1")
    expect outcome.stdout == csv_of([
      record_of(host(1), tick(0), tick(4), "3,1500,active"),
      record_of(host(1), tick(5), tick(5), "1,80,idle"),
      record_of(host(1), tick(10), tick(10), "1,60,end"),
    ])
  })
}

test "each direction and IP version is its own flow, and an empty packet counts" with scenarios {
  request = host(1)
  reply = FlowKey {
    ..request,
    source: request.destination,
    destination: request.source,
    source_port: request.destination_port,
    destination_port: request.source_port,
  }

  as_ipv6 = FlowKey { ..request, version: :v6 }
  source = U128 { high: 0x2001_007f_0000_0000, low: 0x0001_0000_0000_0001 }
  contents = concat([
    header_of(request, tick(0), 60),
    header_of(reply, tick(1), 1400),
    header_of(as_ipv6, tick(2), 80),
    header_of(FlowKey { ..as_ipv6, source, destination: U128 { low: 1 } }, tick(3), 40),
    header_of(request, tick(4), 0),
  ])
  with_file([], () => {
    outcome = run_command("-", input: contents)
    expect outcome.exit_code == 0
    expect outcome.stderr.contains("file:    packets=5 bytes=1580 rejected=0")

    // The IPv6 lines are written out, since their spelling is what's tested.
    expect outcome.stdout == csv_of([
      record_of(reply, tick(1), tick(1), "1,1400,end"),
      "2023-11-14T22:13:20.131072Z,2023-11-14T22:13:20.131072Z,::a00:1,30000,::a00:9,80,6,1,80,end\n",
      "2023-11-14T22:13:20.196608Z,2023-11-14T22:13:20.196608Z,2001:7f::1:0:0:1,30000,::1,80,6,1,40,end\n",
      record_of(request, tick(0), tick(4), "2,60,end"),
    ])
  })
}

test "a late packet joins its flow, which goes idle behind one from the future" with scenarios {
  contents = concat([
    header_of(host(1), tick(90), 40),
    header_of(host(2), tick(10), 60),
    header_of(host(2), tick(5), 1400),
    header_of(host(3), tick(30), 80),
  ])
  with_file(contents, () => {
    outcome = run_command("--idle-timeout 1s in")
    expect outcome.exit_code == 0
    expect outcome.stderr.contains("reasons: idle=1 active=0 evicted=0 end=2")
    expect outcome.stdout == csv_of([
      record_of(host(2), tick(5), tick(10), "2,1460,idle"),
      record_of(host(1), tick(90), tick(90), "1,40,end"),
      record_of(host(3), tick(30), tick(30), "1,80,end"),
    ])
  })
}
