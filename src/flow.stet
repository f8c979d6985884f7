// A flow is the running count of some packets that have the same key.
import ./header { FlowKey, Header, Time }

// `first` and `last` are the earliest and latest times of its packets, in whatever order they came.
// `bytes` is wide because a file of some 100 GB can list more bytes than an Int holds.
// `seen` is the number of packets and carried flows that the run had before its last packet.
pub data Flow { key: FlowKey, first: Time, last: Time, packets: Int, bytes: i128, seen: Int }
  where first <= last

pub fn Flow.of(packet: Header, seen: Int) -> Flow {
  Flow {
    key: packet.key,
    first: packet.time,
    last: packet.time,
    packets: 1,
    bytes: packet.length,
    seen,
  }
}

// Returns this flow with one more packet counted in it.
pub fn Flow.plus(self, packet: Header, seen: Int) -> Flow {
  proved require packet.key == @key

  Flow {
    key: @key,
    first: min(@first, packet.time),
    last: max(@last, packet.time),
    packets: @packets + 1,
    bytes: @bytes + packet.length,
    seen,
  }
}

// True if `flow` counts exactly these packets, and has the times of their earliest and latest.
pub spec fn sums_up(flow: Flow, packets: [Header]) -> Bool {
  flow.packets == packets.size
    and flow.bytes == packets.sum(packet => packet.length)
    and (every packet in packets {
      packet.key == flow.key and flow.first <= packet.time <= flow.last
    })
    and (any packet in packets { packet.time == flow.first })
    and (any packet in packets { packet.time == flow.last })
}

// True if `flow` counts exactly what `carried` did and these packets, and has the times of their
// earliest and latest.
pub spec fn continues(flow: Flow, carried: Flow, packets: [Header]) -> Bool {
  flow.key == carried.key
    and flow.packets == carried.packets + packets.size
    and flow.bytes == carried.bytes + packets.sum(packet => packet.length)
    and flow.first <= carried.first
    and carried.last <= flow.last
    and (every packet in packets {
      packet.key == flow.key and flow.first <= packet.time <= flow.last
    })
    and (flow.first == carried.first or any packet in packets { packet.time == flow.first })
    and (flow.last == carried.last or any packet in packets { packet.time == flow.last })
}

// True if `packets` can be cut into runs, so that each of `flows` sums up the next run. Every
// packet is then in exactly one of them. `carried` is one flow or none, which the first continues.
pub spec fn accounts_for(flows: [Flow], carried: [Flow], packets: [Header]) -> Bool {
  last = flows.last() else return carried.is_empty() and packets.is_empty()
  if flows.size == 1 and carried.size == 1 { return continues(last, carried[0], packets) }
  start = packets.size - last.packets
  0 <= start < packets.size
    and sums_up(last, packets[start..])
    and accounts_for(flows[..flows.size - 1], carried, packets[..start])
}

// Something that metering mustn't lose or count twice. A claim about every Measure covers the
// bytes and the packets, both of all flows together and of each key by itself.
pub type Measure = bytes(FlowKey?) | packets(FlowKey?)

pub spec fn Measure.of(self, key: FlowKey, packets: Int, bytes: Int) -> Int {
  match self {
    :bytes(only) => if only is none or only == key { bytes } else { 0 }
    :packets(only) => if only is none or only == key { packets } else { 0 }
  }
}

pub spec fn Measure.of_flow(self, flow: Flow) -> Int { @of(flow.key, flow.packets, flow.bytes) }
