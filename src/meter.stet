// Groups packets into flows, and decides when each flow ends and becomes a record.
part meter_resume, meter_terms, meter_proofs

import ./flow { Flow, Measure, accounts_for }
import ./flow_table { FlowTable }
import ./header { FlowKey, Header, Time }
import ./settings { Settings, Timeouts }

// Why a flow's record was written.
pub type Reason = idle | active | evicted | end

pub data Record { flow: Flow, reason: Reason }

// `turned_away` is the records of the carried flows that it had no slots for.
//
// For the claims, `carried` is the flows that it started with, `packets` all that it has been given
// since, and `records` all that it has ended. `sightings` is the order in which it has seen the
// keys.
pub type Meter {
  pub readonly settings: Settings,
  pub readonly flows: FlowTable,
  pub readonly turned_away: List<Record> = [],
  sighting_count: Int = 0,
  sightings: ProofOnly<List<Header>> = proof_only([]),
  pub readonly carried: ProofOnly<List<Flow>> = proof_only([]),
  pub readonly packets: ProofOnly<List<Header>> = proof_only([]),
  pub readonly records: ProofOnly<List<Record>> = proof_only([]),
}
  claim @flows.capacity == @settings.table_size and @flows.idle_timeout == @settings.timeouts.idle

  // Nothing spans longer than the active timeout.
  claim every flow in @flows.flows() { lasts_at_most(flow, @settings.timeouts.active) }
  claim every record in @records { lasts_at_most(record.flow, @settings.timeouts.active) }

  // A flow's `seen` is the position of its key's last sighting. Each carried flow counts as one,
  // and they come before the packets.
  claim @sightings == @carried.map(flow => sighting_of(flow)) + @packets
  claim @sighting_count == @sightings.size
  claim every flow in @flows.flows() { is_last_of(flow.key, @sightings, flow.seen) }
  claim if is_in_order_of_time(@sightings) {
    every flow in @flows.flows() { @sightings.get(flow.seen)?.time == flow.last }
  }

  // Each carried flow and each packet is in exactly one record or open flow.
  claim keeps_accounts(@records, @flows, @carried, @packets)
  claim keeps_totals(@records, @flows, @carried, @packets)

pub fn Meter.new(settings: Settings) -> Meter {
  claim result.settings == settings and result.flows.flows().size == 0
  claim result.carried == [] and result.packets == [] and result.records == []
  claim result.turned_away == []

  Meter { settings, flows: FlowTable.new(settings.table_size, settings.timeouts.idle) }
}

// Counts a packet, and returns the records of the flows that its arrival ends.
pub fn Meter.count(edit self, packet: Header) -> List<Record> {
  claim @packets == old @packets + [packet] and @records == old @records + result
  claim @carried == old @carried

  // Nothing is lost, counted twice or moved to another key.
  claim every measure: Measure {
    @flows.total(measure) + total(result, measure)
      == (old @flows).total(measure) + measure.of(packet.key, 1, packet.length)
  }

  claim @settings == old @settings
  claim every record in result { lasts_at_most(record.flow, @settings.timeouts.active) }
  claim every record in result { has_cause(record, packet, @settings.timeouts, @flows) }

  // A packet never joins a flow that it's more than the idle timeout away from. A flow that ends
  // while it's idle ends for that reason, whatever others there are.
  claim every flow in (old @flows).flows_of(packet.key) {
    if is_idle_for(flow, packet, @settings.timeouts) { flows_of(result, packet.key) == [flow] }
  }

  claim every record in result {
    if is_idle_for(record.flow, packet, @settings.timeouts) { record.reason == :idle }
  }

  // A flow is evicted only for a new key, when the table is full and nothing else has left it.
  claim if result.any(record => record.reason == :evicted) {
    result.size == 1
      and (old @flows).flows().size == @flows.capacity
      and not (old @flows).has(packet.key)
  }

  // These are about a table whose order is right, as it is throughout any run that reaches the end
  // of `flush`.
  claim if @flows.has_oldest_first() {
    (old @flows).has_oldest_first()
      and @evicted_least_recent(result)
      and @holds_no_idle_flow(packet)
  }

  // Even with late packets, an idle flow is written now unless a less recently seen one is live.
  claim every key: FlowKey {
    every flow in (old @flows).flows_of(key) {
      if @flows.has_oldest_first() and is_idle(flow, packet.time, @settings.timeouts) {
        flows_of(result, key) == [flow] or waits(flow, old @flows, packet.time, @settings.timeouts)
      }
    }
  }

  // The packet is now in a flow whose span includes it.
  claim any flow in @flows.flows() {
    flow.key == packet.key and flow.first <= packet.time <= flow.last
  }

  var records = end_idle_flows(edit @flows, @settings.timeouts, packet.time)
  proof idle_flows_are_gone(@flows, @sightings, packet, @settings.timeouts)
  proof idle_flows_wait(records, @flows, old @flows, @sightings, packet.time, @settings.timeouts)
  if @flows.get(packet.key) is some(open) {
    if reason_to_split(open, packet.time, @settings.timeouts) is some(reason) {
      records.push(Record { flow: open, reason })
      @flows.update(open, Flow.of(packet, @sighting_count))
    } else {
      @flows.update(open, open.plus(packet, @sighting_count))
    }
  } else {
    if @flows.size() == @flows.capacity { records.push(end_oldest(edit @flows, :evicted)) }
    @flows.add(Flow.of(packet, @sighting_count))
  }

  @sighting_count += 1
  proof counting_keeps_accounts(@records, records, old @flows, @flows, @carried, @packets, packet)
  proof counting_keeps_totals(@records, records, old @flows, @flows, @carried, @packets, packet)
  @sightings = proof_only(@sightings + [packet])
  @packets = proof_only(@packets + [packet])
  @records = proof_only(@records + records)
  records
}

// Says why a packet at this time can't join the open flow that has its key, or none if it can.
// The packet may be earlier than the flow, so both timeouts are measured in both directions.
fn reason_to_split(flow: Flow, time: Time, timeouts: Timeouts) -> Reason? {
  if time - flow.last > timeouts.idle or flow.first - time > timeouts.idle { return :idle }
  if max(flow.last, time) - min(flow.first, time) > timeouts.active { return :active }
  none
}

// Ends idle flows, until none is left or the least recently seen flow is live.
//
// `now` is the time of the packet in hand, and not the latest time so far, which one packet from
// far in the future would leave stuck there.
fn end_idle_flows(edit flows: FlowTable, timeouts: Timeouts, now: Time) -> List<Record> {
  proved require flows.idle_timeout == timeouts.idle

  claim every measure: Measure {
    flows.total(measure) + total(result, measure) == (old flows).total(measure)
  }

  claim flows.capacity == old flows.capacity and moves_to(result, flows, old flows)
  claim every flow in flows.flows() { (old flows).flows().has(flow) }
  claim if flows.has_oldest_first() { (old flows).has_oldest_first() }
  claim is_done_with_idle(flows, now, timeouts)
  claim flows.flows().size + result.size == (old flows).flows().size
  claim every record in result {
    record.reason == :idle
      and now - record.flow.last > timeouts.idle
      and (old flows).flows().has(record.flow)
  }

  var records = List<Record>()
  while flows.next_idle(now) is some(flow) {
    invariant moves_to(records, flows, old flows)

    flows.remove(flow)
    records.push(Record { flow, reason: :idle })
  }

  records
}

// Ends all the flows that are left, starting with the least recently seen.
pub fn Meter.flush(edit self) -> List<Record> {
  claim every measure: Measure { total(result, measure) == (old @flows).total(measure) }
  claim every record in result { lasts_at_most(record.flow, @settings.timeouts.active) }
  claim every record in result { record.reason == :end }
  claim @flows.flows().size == 0 and @settings == old @settings
  claim result.size == (old @flows).flows().size
  claim @carried == old @carried and @packets == old @packets and @records == old @records + result
  claim covers(@records, @carried, @packets) and adds_up(@records, @carried, @packets)

  // If the table's order had ever been wrong, emptying it would panic.
  claim (old @flows).has_oldest_first()

  var records = List<Record>()
  while @flows.size() > 0 {
    invariant every measure: Measure {
      @flows.total(measure) + total(records, measure) == (old @flows).total(measure)
    }

    invariant moves_to(records, @flows, old @flows)
    invariant records.size + @flows.flows().size == (old @flows).flows().size
    invariant if @flows.has_oldest_first() { (old @flows).has_oldest_first() }

    records.push(end_oldest(edit @flows, :end))
  }

  @records = proof_only(@records + records)
  records
}

fn end_oldest(edit flows: FlowTable, reason: Reason) -> Record {
  proved require flows.flows().size > 0

  claim result.reason == reason and result.flow == old flows.oldest
  claim flows.is_without(old flows, result.flow)
  claim if flows.has_oldest_first() { (old flows).has_oldest_first() }
  claim never panics except [flow_table.out_of_order]

  Record { flow: flows.remove_oldest() else panic("the table is empty"), reason }
}
