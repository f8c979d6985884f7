import ./flow_table { Capacity }
import ./samples { host, sample_packet }

// Meters packets that are given as the number of a host and a time. Each record comes back as its
// host, its number of packets and its reason.
fn summarize(take meter: Meter, packets: [(u8, Duration)]) -> List<(u8, Int, Reason)> {
  var records = List<Record>()
  for (sender, at) in packets { records.append(meter.count(sample_packet(host(sender), at))) }
  records.append(meter.flush())
  records.map(record => (u8.wrap(record.flow.key.source.low), record.flow.packets, record.reason))
}

fn with_slots(table_size: Capacity) -> Meter {
  Meter.new(Settings { table_size, timeouts: Timeouts { idle: 10s, active: 25s } })
}

test "no packets make no records" { expect summarize(with_slots(1), []) == [] }

test "the least recently seen flow is evicted, and not the first to start" {
  expect summarize(with_slots(2), [(1, 0s), (2, 1s), (1, 2s), (3, 3s)])
    == [(2, 1, :evicted), (1, 2, :end), (3, 1, :end)]
}

test "the order of the file decides which flow was seen last, whatever their times" {
  expect summarize(with_slots(2), [(1, 1s), (2, each(0s, 1s)), (3, 1s)])
    == [(1, 1, :evicted), (2, 1, :end), (3, 1, :end)]
}

test "a packet of a flow that is in a full table evicts nothing" {
  expect summarize(with_slots(2), [(1, 0s), (2, 0s), (2, 0s), (1, 0s)])
    == [(2, 2, :end), (1, 2, :end)]
}

test "a flow that comes back after its eviction gets a new record" {
  expect summarize(with_slots(1), [(1, 0s), (1, 0s), (2, 0s), (1, 0s)])
    == [(1, 2, :evicted), (2, 1, :evicted), (1, 1, :end)]
}

test "the largest table size takes memory only for the flows that it holds" {
  expect summarize(with_slots(Int.max_value()), [(1, 0s), (2, 0s)]) == [(1, 1, :end), (2, 1, :end)]
}

test "packets that differ in any part of their key are in different flows" {
  packet = sample_packet(host(1), 0s)
  key = packet.key
  other_keys = [
    header.FlowKey { ..key, version: :v6 },
    header.FlowKey { ..key, source: key.destination },
    header.FlowKey { ..key, destination: key.source },
    header.FlowKey { ..key, version: :v6, source: key.source.shl(64).bit_or(key.source) },
    header.FlowKey { ..key, source_port: 2 },
    header.FlowKey { ..key, destination_port: 54 },
    header.FlowKey { ..key, protocol: 17 },
  ]

  var meter = with_slots(10)
  expect meter.count(packet) == []
  for other in other_keys { expect meter.count(Header { ..packet, key: other }) == [] }
  expect meter.flush().size == 1 + other_keys.size
}

test "a flow goes idle only after more than the idle timeout" {
  expect summarize(with_slots(9), [(1, 0s), (1, 10s)]) == [(1, 2, :end)]
  expect summarize(with_slots(9), [(1, 0s), (1, 10s + 1us)]) == [(1, 1, :idle), (1, 1, :end)]
}

test "any packet ends all the flows that are idle by its time" {
  expect summarize(with_slots(9), [(1, 0s), (2, 1s), (3, 2s), (4, 12s)])
    == [(1, 1, :idle), (2, 1, :idle), (3, 1, :end), (4, 1, :end)]
}

test "an idle flow frees its slot, so nothing is evicted" {
  expect summarize(with_slots(2), [(1, 0s), (2, 5s), (3, 11s)])
    == [(1, 1, :idle), (2, 1, :end), (3, 1, :end)]
}

test "a record may span the active timeout exactly, and the next packet starts another" {
  expect summarize(with_slots(1), [(1, 0s), (1, 10s), (1, 20s), (1, 25s), (1, 25s + 1us), (1, 30s)])
    == [(1, 4, :active), (1, 2, :end)]
}

test "a late packet joins its flow, unless a timeout forbids it" {
  expect summarize(with_slots(9), [(1, 20s), (1, 10s), (1, 15s)]) == [(1, 3, :end)]
  expect summarize(with_slots(9), [(1, 20s), (1, 9s)]) == [(1, 1, :idle), (1, 1, :end)]
  expect summarize(with_slots(9), [(1, 30s), (1, 20s), (1, 10s), (1, 4s)])
    == [(1, 3, :active), (1, 1, :end)]
}

test "a late packet doesn't time out other flows" {
  expect summarize(with_slots(9), [(1, 1h), (2, 0s), (1, 1h)]) == [(2, 1, :end), (1, 2, :end)]
}

test "after a packet from far in the future, flows are still grouped by their own times" {
  future = 24h * 365 * 8000
  expect summarize(with_slots(2), [(1, future), (2, 0s), (2, 1s), (2, 20s), (3, 21s), (3, 31s)])
    == [(2, 2, :idle), (1, 1, :evicted), (2, 1, :idle), (3, 2, :end)]
}

test "traffic that comes steadily late isn't cut short by the traffic that's on time" {
  packets: List<(u8, Duration)> = [(1, 60s), (2, 0s), (1, 61s), (2, 1s), (1, 62s), (2, 2s)]
  expect summarize(with_slots(9), packets) == [(1, 3, :end), (2, 3, :end)]
}

test "a flow from the future doesn't keep others from going idle" {
  expect summarize(with_slots(9), [(1, 24h), (2, 0s), (3, 100s), (4, 1h)])
    == [(2, 1, :idle), (3, 1, :idle), (1, 1, :end), (4, 1, :end)]
}

test "after the clock is set back, an idle flow still frees its slot" {
  expect summarize(with_slots(2), [(1, 1h), (2, 0s), (3, 11s)])
    == [(2, 1, :idle), (1, 1, :end), (3, 1, :end)]
}

type FewHosts = u8 where it < 6
type ShortGap = Int where 0 <= it <= 12

// The strays have hosts of their own, from 100 up, and come in any order of time.
test "packets with later times don't change the records of the traffic that follows them" (
  strays: List<(FewHosts, u8)>,
  arrivals: List<(FewHosts, ShortGap)>,
) {
  var traffic = List<(u8, Duration)>(), now = 0s
  for (sender, gap) in arrivals {
    now += gap * 1s
    traffic.push((sender, now))
  }

  ahead = strays.map(((sender, lead)) => (sender + 100, now + Int(lead) * 1s + 1us))
  expect summarize(with_slots(12), ahead + traffic).filter(record => record.0 < 100)
    == summarize(with_slots(12), traffic)
}

test "with timeouts of zero, only packets with the same time share a record" {
  meter =
    Meter.new(Settings { table_size: 9, timeouts: Timeouts { idle: each(0s, 1h), active: 0s } })
  expect summarize(meter, [(1, 1s), (1, 1s), (1, 1s + 1us)]).map(record => record.1) == [2, 1]
}
