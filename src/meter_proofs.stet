// Lemmas for the claims of `Meter.count`.
part of meter

import ./flow { sums_up }

// True if `after` is `before` with `packet` counted, either in a new flow or in its only one.
spec fn takes_in(after: [Flow], before: [Flow], packet: Header) -> Bool {
  if after.size == before.size + 1 {
    after[..before.size] == before and sums_up(after[before.size], [packet])
  } else {
    after.size == 1 and before.size == 1 and is_plus(after[0], before[0], packet)
  }
}

spec fn is_plus(after: Flow, before: Flow, packet: Header) -> Bool {
  after.key == before.key == packet.key
    and after.first == min(before.first, packet.time)
    and after.last == max(before.last, packet.time)
    and after.packets == before.packets + 1
    and after.bytes == before.bytes + packet.length
}

proof fn accounts_for_one_more(
  ended: [Flow],
  after: [Flow],
  before: [Flow],
  carried: [Flow],
  packets: [Header],
  packet: Header,
) {
  require accounts_for(ended + before, carried, packets), takes_in(after, before, packet)

  claim accounts_for(ended + after, carried, packets + [packet])

  if after.size == before.size and (ended.size > 0 or carried.size != 1) {
    start = packets.size - before[0].packets
    prove (packets + [packet])[start..] == packets[start..] + [packet]
  }
}

// The accounts still hold after a packet that changes only its own key's flows.
proof fn counting_keeps_accounts(
  ended: [Record],
  records: [Record],
  before: FlowTable,
  after: FlowTable,
  carried: [Flow],
  packets: [Header],
  packet: Header,
) {
  spec own = flows_of(records, packet.key) + after.flows_of(packet.key)

  require keeps_accounts(ended, before, carried, packets)
  require takes_in(own, before.flows_of(packet.key), packet)
  require every key: FlowKey {
    key == packet.key or flows_of(records, key) + after.flows_of(key) == before.flows_of(key)
  }

  claim keeps_accounts(ended + records, after, carried, packets + [packet])

  key = packet.key
  accounts_for_one_more(
    flows_of(ended, key),
    own,
    before.flows_of(key),
    carried_of(carried, key),
    packets_of(packets, key),
    packet,
  )
  prove every other: FlowKey {
    accounts_for(
      flows_of(ended + records, other) + after.flows_of(other),
      carried_of(carried, other),
      packets_of(packets + [packet], other),
    )
  } by {
    prove flows_of(ended + records, other) == flows_of(ended, other) + flows_of(records, other)
  }
}

proof fn counting_keeps_totals(
  ended: [Record],
  records: [Record],
  before: FlowTable,
  after: FlowTable,
  carried: [Flow],
  packets: [Header],
  packet: Header,
) {
  require keeps_totals(ended, before, carried, packets)
  require every measure: Measure {
    after.total(measure) + total(records, measure)
      == before.total(measure) + measure.of(packet.key, 1, packet.length)
  }

  claim keeps_totals(ended + records, after, carried, packets + [packet])
}

// While time goes forward, the least recently seen flow has been quiet the longest. So if it isn't
// idle, none is.
proof fn idle_flows_are_gone(
  flows: FlowTable,
  packets: [Header],
  packet: Header,
  timeouts: Timeouts,
) {
  require is_done_with_idle(flows, packet.time, timeouts)
  require if is_in_order_of_time(packets) {
    every flow in flows.flows() { packets.get(flow.seen)?.time == flow.last }
  }

  claim if is_in_order_of_time(packets + [packet]) {
    is_in_order_of_time(packets)
      and (every flow in flows.flows() { flow.last <= packet.time })
      and if flows.has_oldest_first() {
        every flow in flows.flows() { not is_idle(flow, packet.time, timeouts) }
      }
  }
}

// Whatever the times are, an idle flow that is left waits behind the oldest, which is live.
proof fn idle_flows_wait(
  records: [Record],
  flows: FlowTable,
  before: FlowTable,
  packets: [Header],
  now: Time,
  timeouts: Timeouts,
) {
  require moves_to(records, flows, before)
  require every flow in flows.flows() {
    before.flows().has(flow) and is_last_of(flow.key, packets, flow.seen)
  }

  require is_done_with_idle(flows, now, timeouts)

  claim every key: FlowKey {
    every flow in before.flows_of(key) {
      if flows.has_oldest_first() and is_idle(flow, now, timeouts) {
        (flows_of(records, key) == [flow] and flows.flows_of(key) == [])
          or waits(flow, before, now, timeouts)
      }
    }
  }
}
