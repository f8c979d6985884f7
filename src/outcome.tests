import ./samples { host, sample_flow, sample_packet }

test "the totals count the file and the records separately" {
  var totals = Totals.new()
  packet = sample_packet(host(1), 0s, 60)
  totals.add_packet(packet)
  totals.add_record(Record { flow: sample_flow(host(1), 0s, 0s), reason: :end })
  totals.add_record(Record { flow: Flow.of(packet, seen: 0), reason: :end })
  files = [
    FileOutcome { name: "a", rejected_headers: 3 },
    FileOutcome { name: "b", rejected_headers: 1 },
  ]
  expect Outcome { totals, files, kept: [] }.summary() == """
    file:    packets=1 bytes=60 rejected=4
    records: packets=3 bytes=260 count=2
    reasons: idle=0 active=0 evicted=0 end=2
    """
}
