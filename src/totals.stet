// The counts that a run prints on standard error at its end.
import ./header { Header }
import ./meter { Reason, Record }
import ./state { KeptFlow }

pub data Traffic { packets: Int = 0, bytes: i128 = 0 }

pub fn Traffic.of(flows: [KeptFlow]) -> Traffic {
  claim result.packets == flows.sum(flow => flow.packets)
  claim result.bytes == flows.sum(flow => flow.bytes)

  Traffic { packets: flows.sum(flow => flow.packets), bytes: flows.sum(flow => flow.bytes) }
}

// `in_file` is added up from the headers and `in_records` from the records, so that a user can see
// that they agree. `packets` and `records` are all that has been added to them.
pub type Totals {
  pub readonly in_file: Traffic = Traffic {},
  pub readonly in_records: Traffic = Traffic {},
  records_by_reason: Map<Reason, Int> = Map(),
  pub readonly packets: ProofOnly<List<Header>> = proof_only([]),
  pub readonly records: ProofOnly<List<Record>> = proof_only([]),
}
  claim @in_file.packets == @packets.size
  claim @in_file.bytes == @packets.sum(packet => packet.length)
  claim @in_records.packets == meter.total(@records, :packets(none))
  claim @in_records.bytes == meter.total(@records, :bytes(none))

pub fn Totals.new() -> Totals {
  claim result.packets == [] and result.records == []

  Totals {}
}

pub fn Totals.add_packet(edit self, packet: Header) {
  claim @packets == old @packets + [packet] and @records == old @records

  @in_file.packets += 1
  @in_file.bytes += packet.length
  @packets = proof_only(@packets + [packet])
}

pub fn Totals.add_record(edit self, record: Record) {
  claim @records == old @records + [record] and @packets == old @packets

  @in_records.packets += record.flow.packets
  @in_records.bytes += record.flow.bytes
  @records_by_reason.increment(record.reason)
  @records = proof_only(@records + [record])
}

pub fn Totals.summary(self, rejected_headers: Int) -> Text {
  by_reason = Reason.all.map(reason => "{reason.name}={@records_by_reason.get(reason) else 0}")
  records = @records_by_reason.values().sum()
  """
    file:    packets={@in_file.packets} bytes={@in_file.bytes} rejected={rejected_headers}
    records: packets={@in_records.packets} bytes={@in_records.bytes} count={records}
    reasons: {by_reason.join(" ")}
    """
}

// The two more lines of a run that has a state.
pub fn flows_summary(carried: [KeptFlow], kept: [KeptFlow]) -> Text {
  """
    carried: {describe_flows(carried)}
    kept:    {describe_flows(kept)}
    """
}

fn describe_flows(flows: [KeptFlow]) -> Text {
  traffic = Traffic.of(flows)
  "packets={traffic.packets} bytes={traffic.bytes} flows={flows.size}"
}
