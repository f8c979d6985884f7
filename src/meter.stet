// Groups packets into flows, and decides when each flow ends and becomes a record.
part meter_proofs

import ./flow { Flow, Measure, accounts_for }
import ./flow_table { Capacity, FlowTable }
import ./header { FlowKey, Header, Time }

// Why a flow's record was written.
pub type Reason = idle | active | evicted | end

pub data Record { flow: Flow, reason: Reason }

pub type Timeout = Duration where it >= 0s, "can't be negative"
pub data Timeouts { idle: Timeout, active: Timeout }

// `packets` is all that it has been given, and `records` all that it has returned.
pub type Meter {
  pub readonly timeouts: Timeouts,
  pub readonly flows: FlowTable,
  packet_count: Int = 0,
  pub readonly packets: ProofOnly<List<Header>> = proof_only([]),
  pub readonly records: ProofOnly<List<Record>> = proof_only([]),
}
  claim every flow in @flows.flows() { lasts_at_most(flow, @timeouts.active) }
  claim every record in @records { lasts_at_most(record.flow, @timeouts.active) }
  claim @packet_count == @packets.size
  claim every flow in @flows.flows() { is_last_of(flow.key, @packets, flow.seen) }
  claim if is_in_order_of_time(@packets) {
    every flow in @flows.flows() { @packets.get(flow.seen)?.time == flow.last }
  }

  claim keeps_accounts(@records, @flows, @packets)
  claim keeps_totals(@records, @flows, @packets)

// True if `packets[at]` is the last one that has this key.
spec fn is_last_of(key: FlowKey, packets: [Header], at: Int) -> Bool {
  0 <= at < packets.size
    and packets[at].key == key
    and every later in at + 1..packets.size { packets[later].key != key }
}

// True if each flow in the table has had a packet since the last one of any flow that `records`
// evicts.
pub spec fn Meter.evicted_least_recent(self, records: [Record]) -> Bool {
  every record in records {
    if record.reason == :evicted {
      is_last_of(record.flow.key, @packets, record.flow.seen) and every flow in @flows.flows() {
        is_last_of(flow.key, @packets, flow.seen) and flow.seen > record.flow.seen
      }
    }
  }
}

pub spec fn is_in_order_of_time(packets: [Header]) -> Bool {
  every later in 0..packets.size {
    every earlier in 0..later { packets[earlier].time <= packets[later].time }
  }
}

spec fn is_idle(flow: Flow, now: Time, timeouts: Timeouts) -> Bool {
  now.micros() - flow.last.micros() > timeouts.idle.micros()
}

// A packet's own flow also counts as idle if it starts too long after the packet.
spec fn is_idle_for(flow: Flow, packet: Header, timeouts: Timeouts) -> Bool {
  is_idle(flow, packet.time, timeouts)
    or (flow.key == packet.key
      and flow.first.micros() - packet.time.micros() > timeouts.idle.micros())
}

// True if the table has a less recently seen flow that isn't idle.
spec fn waits(flow: Flow, flows: FlowTable, now: Time, timeouts: Timeouts) -> Bool {
  any other in flows.flows() { other.seen < flow.seen and not is_idle(other, now, timeouts) }
}

// True if no flow in the table is idle at the time of `packet`, unless time has gone backward.
pub spec fn Meter.holds_no_idle_flow(self, packet: Header) -> Bool {
  if is_in_order_of_time(@packets) {
    every flow in @flows.flows() { not is_idle(flow, packet.time, @timeouts) }
  }
}

// True if each packet is in exactly one record or open flow, of its own key.
spec fn keeps_accounts(records: [Record], flows: FlowTable, packets: [Header]) -> Bool {
  opaque
  every key: FlowKey {
    accounts_for(flows_of(records, key) + flows.flows_of(key), packets_of(packets, key))
  }
}

// True if the records and the open flows together add up to the packets.
spec fn keeps_totals(records: [Record], flows: FlowTable, packets: [Header]) -> Bool {
  opaque
  every measure: Measure {
    total(records, measure) + flows.total(measure) == total_sent(packets, measure)
  }
}

pub spec fn flows_of(records: [Record], key: FlowKey) -> [Flow] {
  records.filter(record => record.flow.key == key).map(record => record.flow)
}

pub spec fn packets_of(packets: [Header], key: FlowKey) -> [Header] {
  packets.filter(packet => packet.key == key)
}

// True if each packet is in exactly one record, of its own key. A key's first record sums up its
// first few packets, its second record the next few, and so on.
pub spec fn covers(records: [Record], packets: [Header]) -> Bool {
  opaque
  every key: FlowKey {
    accounts_for(flows_of(records, key), packets_of(packets, key))
  }
}

// True if each flow of `before` is now either in `records` or still in `flows`.
spec fn moves_to(records: [Record], flows: FlowTable, before: FlowTable) -> Bool {
  every key: FlowKey {
    flows_of(records, key) + flows.flows_of(key) == before.flows_of(key)
  }
}

pub spec fn lasts_at_most(flow: Flow, limit: Duration) -> Bool {
  flow.last.micros() - flow.first.micros() <= limit.micros()
}

// True if the arrival of `packet` is cause to end a flow for the reason in its record. `flows` is
// the table afterward.
spec fn has_cause(record: Record, packet: Header, timeouts: Timeouts, flows: FlowTable) -> Bool {
  (first, last, now) = (record.flow.first.micros(), record.flow.last.micros(), packet.time.micros())
  (idle, active) = (timeouts.idle.micros(), timeouts.active.micros())
  is_own_flow = record.flow.key == packet.key
  match record.reason {
    :idle => now - last > idle or (is_own_flow and first - now > idle)
    :active => is_own_flow and (now - first > active or last - now > active)
    :evicted => not is_own_flow and flows.flows().size == flows.capacity
    :end => false
  }
}

pub spec fn total(records: [Record], measure: Measure) -> Int {
  records.sum(record => measure.of_flow(record.flow))
}

pub spec fn total_sent(packets: [Header], measure: Measure) -> Int {
  packets.sum(packet => measure.of(packet.key, 1, packet.length))
}

// True if the records have the packets' bytes and number, for each key and for all keys together.
pub spec fn adds_up(records: [Record], packets: [Header]) -> Bool {
  opaque
  every measure: Measure { total(records, measure) == total_sent(packets, measure) }
}

pub fn Meter.new(table_size: Capacity, timeouts: Timeouts) -> Meter {
  claim result.flows.capacity == table_size and result.flows.flows().size == 0
  claim result.timeouts == timeouts and result.packets == [] and result.records == []

  Meter { timeouts, flows: FlowTable.new(table_size) }
}

// Counts a packet, and returns the records of the flows that its arrival ends.
pub fn Meter.count(edit self, packet: Header) -> List<Record> {
  claim @packets == old @packets + [packet] and @records == old @records + result

  // Nothing is lost, counted twice or moved to another key.
  claim every measure: Measure {
    @flows.total(measure) + total(result, measure)
      == (old @flows).total(measure) + measure.of(packet.key, 1, packet.length)
  }

  claim @flows.capacity == old @flows.capacity and @timeouts == old @timeouts
  claim every record in result { lasts_at_most(record.flow, @timeouts.active) }
  claim every record in result { has_cause(record, packet, @timeouts, @flows) }

  // A packet never joins a flow that it's more than the idle timeout away from. A flow that ends
  // while it's idle ends for that reason, whatever others there are.
  claim every flow in (old @flows).flows_of(packet.key) {
    if is_idle_for(flow, packet, @timeouts) { flows_of(result, packet.key) == [flow] }
  }

  claim every record in result {
    if is_idle_for(record.flow, packet, @timeouts) { record.reason == :idle }
  }

  // A flow is evicted only for a new key, when the table is full and nothing else has left it.
  claim if result.any(record => record.reason == :evicted) {
    result.size == 1
      and (old @flows).flows().size == @flows.capacity
      and not (old @flows).has(packet.key)
  }

  // These are about a table whose order is right, as it is throughout any run that reaches the end
  // of `flush`.
  claim if @flows.has_oldest_first() {
    (old @flows).has_oldest_first()
      and @evicted_least_recent(result)
      and @holds_no_idle_flow(packet)
  }

  // Even with late packets, an idle flow is written now unless a less recently seen one isn't idle.
  claim every key: FlowKey {
    every flow in (old @flows).flows_of(key) {
      if @flows.has_oldest_first() and is_idle(flow, packet.time, @timeouts) {
        flows_of(result, key) == [flow] or waits(flow, old @flows, packet.time, @timeouts)
      }
    }
  }

  // The packet is now in a flow whose span includes it.
  claim any flow in @flows.flows() {
    flow.key == packet.key and flow.first <= packet.time <= flow.last
  }

  var records = end_idle_flows(edit @flows, @timeouts, packet.time)
  proof idle_flows_are_gone(@flows, @packets, packet, @timeouts)
  proof idle_flows_wait(records, @flows, old @flows, @packets, packet.time, @timeouts)
  if @flows.get(packet.key) is some(open) {
    if @timeouts.reason_to_split(open, packet.time) is some(reason) {
      records.push(Record { flow: open, reason })
      @flows.update(open, Flow.of(packet, @packet_count))
    } else {
      @flows.update(open, open.plus(packet, @packet_count))
    }
  } else {
    if @flows.size() == @flows.capacity { records.push(end_oldest(edit @flows, :evicted)) }
    @flows.add(Flow.of(packet, @packet_count))
  }

  @packet_count += 1
  proof counting_keeps_accounts(@records, records, old @flows, @flows, @packets, packet)
  proof counting_keeps_totals(@records, records, old @flows, @flows, @packets, packet)
  @packets = proof_only(@packets + [packet])
  @records = proof_only(@records + records)
  records
}

// Says why a packet at this time can't join the open flow that has its key, or none if it can.
// The packet may be earlier than the flow, so both timeouts are measured in both directions.
fn Timeouts.reason_to_split(self, flow: Flow, time: Time) -> Reason? {
  if time - flow.last > @idle or flow.first - time > @idle { return :idle }
  if max(flow.last, time) - min(flow.first, time) > @active { return :active }
  none
}

// Ends flows from the least recently seen on, until it comes to one that isn't idle.
//
// `now` is the time of the packet in hand, and not the latest time so far, which one packet from
// far in the future would leave stuck there.
fn end_idle_flows(edit flows: FlowTable, timeouts: Timeouts, now: Time) -> List<Record> {
  claim every measure: Measure {
    flows.total(measure) + total(result, measure) == (old flows).total(measure)
  }

  claim flows.capacity == old flows.capacity and moves_to(result, flows, old flows)
  claim every flow in flows.flows() { (old flows).flows().has(flow) }
  claim if flows.has_oldest_first() { (old flows).has_oldest_first() }
  claim if flows.oldest is some(oldest) { not is_idle(oldest, now, timeouts) }
  claim flows.flows().size + result.size == (old flows).flows().size
  claim every record in result {
    record.reason == :idle
      and now - record.flow.last > timeouts.idle
      and (old flows).flows().has(record.flow)
  }

  var records = List<Record>()
  while flows.oldest is some(oldest) and now - oldest.last > timeouts.idle {
    invariant moves_to(records, flows, old flows)

    records.push(end_oldest(edit flows, :idle))
  }

  records
}

// Ends all the flows that are left, starting with the least recently seen.
pub fn Meter.flush(edit self) -> List<Record> {
  claim every measure: Measure { total(result, measure) == (old @flows).total(measure) }
  claim every record in result { lasts_at_most(record.flow, @timeouts.active) }
  claim every record in result { record.reason == :end }
  claim @flows.flows().size == 0 and @timeouts == old @timeouts
  claim @packets == old @packets and @records == old @records + result
  claim (old @flows).has_oldest_first()
  claim covers(@records, @packets) and adds_up(@records, @packets)

  var records = List<Record>()
  while @flows.size() > 0 {
    invariant every measure: Measure {
      @flows.total(measure) + total(records, measure) == (old @flows).total(measure)
    }

    invariant moves_to(records, @flows, old @flows)
    invariant if @flows.has_oldest_first() { (old @flows).has_oldest_first() }

    records.push(end_oldest(edit @flows, :end))
  }

  @records = proof_only(@records + records)
  records
}

fn end_oldest(edit flows: FlowTable, reason: Reason) -> Record {
  proved require flows.flows().size > 0

  claim result.reason == reason and result.flow == old flows.oldest
  claim flows.is_without(old flows, result.flow)
  claim if flows.has_oldest_first() { (old flows).has_oldest_first() }
  claim never panics except [flow_table.out_of_order]

  Record { flow: flows.remove_oldest() else panic("the table is empty"), reason }
}
