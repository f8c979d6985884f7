// Groups packets into flows, and decides when each flow ends and becomes a record.
import ./flow { Flow, Measure }
import ./flow_table { Capacity, FlowTable }
import ./header { Header }

// Why a flow's record was written.
pub type Reason = evicted | end

pub data Record { flow: Flow, reason: Reason }

pub type Meter { pub readonly flows: FlowTable }

pub spec fn total(records: [Record], measure: Measure) -> Int {
  records.sum(record => measure.of_flow(record.flow))
}

pub fn Meter.new(table_size: Capacity) -> Meter {
  claim result.flows.capacity == table_size and result.flows.flows().size == 0

  Meter { flows: FlowTable.new(table_size) }
}

// Counts a packet, and returns the records of the flows that its arrival ends.
pub fn Meter.count(edit self, packet: Header) -> List<Record> {
  // Nothing is lost, counted twice or moved to another key.
  claim every measure: Measure {
    @flows.total(measure) + total(result, measure)
      == (old @flows).total(measure) + measure.of(packet.key, 1, packet.length)
  }

  claim @flows.capacity == old @flows.capacity

  // A flow is evicted only to make room for a new one in a full table.
  claim every record in result {
    record.reason == :evicted
      and not (old @flows).has(packet.key)
      and @flows.flows().size == @flows.capacity
  }

  var records = List<Record>()
  flow = if @flows.remove(packet.key) is some(open) { open.plus(packet) } else { Flow.of(packet) }
  if @flows.size() == @flows.capacity { records.push(end_oldest(edit @flows, :evicted)) }
  @flows.add(flow)
  records
}

// Ends all the flows that are left, starting with the least recently seen.
pub fn Meter.flush(edit self) -> List<Record> {
  claim every measure: Measure { total(result, measure) == (old @flows).total(measure) }
  claim @flows.flows().size == 0

  var records = List<Record>()
  while @flows.size() > 0 {
    invariant every measure: Measure {
      @flows.total(measure) + total(records, measure) == (old @flows).total(measure)
    }

    records.push(end_oldest(edit @flows, :end))
  }

  records
}

fn end_oldest(edit flows: FlowTable, reason: Reason) -> Record {
  proved require flows.flows().size > 0

  claim result.reason == reason and result.flow == old flows.oldest
  claim flows.is_without(old flows, result.flow)
  claim never panics

  Record { flow: flows.remove_oldest() else panic("the table is empty"), reason }
}
