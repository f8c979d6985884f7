import ./samples { sample_packet }

// Meters packets that are given as a source port and a time. Each record comes back as its source
// port, its number of packets and its reason.
fn summarize(take meter: Meter, packets: [(u16, Duration)]) -> List<(u16, Int, Reason)> {
  var records = List<Record>()
  for (source_port, at) in packets { records.append(meter.count(sample_packet(source_port, at))) }
  records.append(meter.flush())
  records.map(record => (record.flow.key.source_port, record.flow.packets, record.reason))
}

fn with_slots(table_size: Capacity) -> Meter { Meter.new(table_size) }

test "no packets make no records" { expect summarize(with_slots(1), []) == [] }

test "the least recently seen flow is evicted, and not the first to start" {
  expect summarize(with_slots(2), [(1, 0s), (2, 1s), (1, 2s), (3, 3s)])
    == [(2, 1, :evicted), (1, 2, :end), (3, 1, :end)]
}

test "the order of the file decides which flow was seen last, whatever their times" {
  expect summarize(with_slots(2), [(1, 1s), (2, each(0s, 1s)), (3, 1s)])
    == [(1, 1, :evicted), (2, 1, :end), (3, 1, :end)]
}

test "a packet of a flow that is in a full table evicts nothing" {
  expect summarize(with_slots(2), [(1, 0s), (2, 0s), (2, 0s), (1, 0s)])
    == [(2, 2, :end), (1, 2, :end)]
}

test "a flow that comes back after its eviction gets a new record" {
  expect summarize(with_slots(1), [(1, 0s), (1, 0s), (2, 0s), (1, 0s)])
    == [(1, 2, :evicted), (2, 1, :evicted), (1, 1, :end)]
}

test "the largest table size takes memory only for the flows that it holds" {
  expect summarize(with_slots(Int.max_value()), [(1, 0s), (2, 0s)]) == [(1, 1, :end), (2, 1, :end)]
}

test "packets that differ in any part of their key are in different flows" {
  packet = sample_packet(1, 0s)
  key = packet.key
  other_keys = [
    header.FlowKey { ..key, version: :v6 },
    header.FlowKey { ..key, source: key.destination },
    header.FlowKey { ..key, destination: key.source },
    header.FlowKey { ..key, version: :v6, source: key.source.shl(64).bit_or(key.source) },
    header.FlowKey { ..key, source_port: 2 },
    header.FlowKey { ..key, destination_port: 54 },
    header.FlowKey { ..key, protocol: 6 },
  ]

  var meter = with_slots(10)
  expect meter.count(packet) == []
  for other in other_keys { expect meter.count(Header { ..packet, key: other }) == [] }
  expect meter.flush().size == 1 + other_keys.size
}
