// The terms that a Meter's claims are stated in.
part of meter

// ## Where the packets go

spec fn flows_of(records: [Record], key: FlowKey) -> [Flow] {
  records.filter(record => record.flow.key == key).map(record => record.flow)
}

spec fn carried_of(carried: [Flow], key: FlowKey) -> [Flow] {
  carried.filter(flow => flow.key == key)
}

spec fn packets_of(packets: [Header], key: FlowKey) -> [Header] {
  packets.filter(packet => packet.key == key)
}

// True if each carried flow and each packet is in exactly one record, of its own key. A key's first
// record sums up any carried flow and its first few packets, its second the next few, and so on.
pub spec fn covers(records: [Record], carried: [Flow], packets: [Header]) -> Bool {
  opaque
  every key: FlowKey {
    accounts_for(flows_of(records, key), carried_of(carried, key), packets_of(packets, key))
  }
}

// True if each carried flow and each packet is in exactly one record or open flow, of its own key.
spec fn keeps_accounts(
  records: [Record],
  flows: FlowTable,
  carried: [Flow],
  packets: [Header],
) -> Bool {
  opaque
  every key: FlowKey {
    accounts_for(
      flows_of(records, key) + flows.flows_of(key),
      carried_of(carried, key),
      packets_of(packets, key),
    )
  }
}

// True if each flow of `before` is now either in `records` or still in `flows`.
spec fn moves_to(records: [Record], flows: FlowTable, before: FlowTable) -> Bool {
  every key: FlowKey {
    flows_of(records, key) + flows.flows_of(key) == before.flows_of(key)
  }
}

pub spec fn total(records: [Record], measure: Measure) -> Int {
  records.sum(record => measure.of_flow(record.flow))
}

pub spec fn total_sent(carried: [Flow], packets: [Header], measure: Measure) -> Int {
  carried.sum(flow => measure.of_flow(flow))
    + packets.sum(packet => measure.of(packet.key, 1, packet.length))
}

// True if the records have as many bytes and packets as the carried flows and the packets, for each
// key and for all keys together.
pub spec fn adds_up(records: [Record], carried: [Flow], packets: [Header]) -> Bool {
  opaque
  every measure: Measure {
    total(records, measure) == total_sent(carried, packets, measure)
  }
}

// True if the records and the open flows together add up to the carried flows and the packets.
spec fn keeps_totals(
  records: [Record],
  flows: FlowTable,
  carried: [Flow],
  packets: [Header],
) -> Bool {
  opaque
  every measure: Measure {
    total(records, measure) + flows.total(measure) == total_sent(carried, packets, measure)
  }
}

// True if the meter has had no packets and no flow with this one's key, and this one isn't too
// long.
spec fn Meter.can_start_with(self, flow: Flow) -> Bool {
  @packets == []
    and flows_of(@records, flow.key) == []
    and @flows.flows_of(flow.key) == []
    and not @flows.has(flow.key)
    and lasts_at_most(flow, @settings.timeouts.active)
}

// ## When a flow ends

// True if `records` evicts just as many of the carried flows as a table of this size has no slots
// for, and those are the least recently seen, in their order.
pub spec fn evicts_the_excess(records: [Record], carried: [Flow], table_size: Int) -> Bool {
  records.size == max(carried.size - table_size, 0) and every at in 0..records.size {
    records[at].flow == carried[at] and records[at].reason == :evicted
  }
}

pub spec fn lasts_at_most(flow: Flow, limit: Duration) -> Bool {
  flow.last.micros() - flow.first.micros() <= limit.micros()
}

// True if the arrival of `packet` is cause to end a flow for the reason in its record. `flows` is
// the table afterward.
spec fn has_cause(record: Record, packet: Header, timeouts: Timeouts, flows: FlowTable) -> Bool {
  (first, last, now) = (record.flow.first.micros(), record.flow.last.micros(), packet.time.micros())
  (idle, active) = (timeouts.idle.micros(), timeouts.active.micros())
  is_own_flow = record.flow.key == packet.key
  match record.reason {
    :idle => now - last > idle or (is_own_flow and first - now > idle)
    :active => is_own_flow and (now - first > active or last - now > active)
    :evicted => not is_own_flow and flows.flows().size == flows.capacity
    :end => false
  }
}

spec fn is_idle(flow: Flow, now: Time, timeouts: Timeouts) -> Bool {
  now.micros() - flow.last.micros() > timeouts.idle.micros()
}

// A packet's own flow also counts as idle if it starts too long after the packet.
spec fn is_idle_for(flow: Flow, packet: Header, timeouts: Timeouts) -> Bool {
  is_idle(flow, packet.time, timeouts)
    or (flow.key == packet.key
      and flow.first.micros() - packet.time.micros() > timeouts.idle.micros())
}

// True if the flow's latest packet was within the idle timeout before `now`. A flow from the future
// is neither live nor idle.
spec fn is_live(flow: Flow, now: Time, timeouts: Timeouts) -> Bool {
  flow.last <= now and not is_idle(flow, now, timeouts)
}

// True if the table has a less recently seen flow that is live.
spec fn waits(flow: Flow, flows: FlowTable, now: Time, timeouts: Timeouts) -> Bool {
  any other in flows.flows() { other.seen < flow.seen and is_live(other, now, timeouts) }
}

// True if the least recently seen flow isn't idle, and nor is any other unless that one is live.
spec fn is_done_with_idle(flows: FlowTable, now: Time, timeouts: Timeouts) -> Bool {
  if flows.oldest is some(oldest) {
    not is_idle(oldest, now, timeouts)
      and if flows.has_oldest_first() and oldest.last > now {
        every flow in flows.flows() { not is_idle(flow, now, timeouts) }
      }
  }
}

// In the order in which keys were seen, a carried flow stands for its last packet.
spec fn sighting_of(flow: Flow) -> Header { Header { time: flow.last, key: flow.key, length: 0 } }

spec fn is_in_order_of_time(packets: [Header]) -> Bool {
  every later in 0..packets.size {
    every earlier in 0..later { packets[earlier].time <= packets[later].time }
  }
}

// True if no flow in the table is idle at the time of `packet`, unless time has gone backward.
pub spec fn Meter.holds_no_idle_flow(self, packet: Header) -> Bool {
  if is_in_order_of_time(@sightings) {
    every flow in @flows.flows() { not is_idle(flow, packet.time, @settings.timeouts) }
  }
}

// True if `packets[at]` is the last one that has this key.
spec fn is_last_of(key: FlowKey, packets: [Header], at: Int) -> Bool {
  0 <= at < packets.size
    and packets[at].key == key
    and every later in at + 1..packets.size { packets[later].key != key }
}

// True if each flow in the table has had a packet since the last one of any flow that `records`
// evicts.
pub spec fn Meter.evicted_least_recent(self, records: [Record]) -> Bool {
  every record in records {
    if record.reason == :evicted {
      is_last_of(record.flow.key, @sightings, record.flow.seen) and every flow in @flows.flows() {
        is_last_of(flow.key, @sightings, flow.seen) and flow.seen > record.flow.seen
      }
    }
  }
}
