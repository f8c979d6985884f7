// What came of metering a run's files.
import ./flow { Flow }
import ./header { Header }
import ./meter { Record }
import ./totals { Totals }

// `files` is in the order that they were read. `kept` is the flows that were left open for the next
// run, the least recently seen first.
pub data Outcome { totals: Totals, files: List<FileOutcome>, kept: List<Flow> }

// What was read from one file. If two rejected headers in a row stopped it, `stopped_at` is the
// offset of the first.
pub data FileOutcome {
  name: Text,
  rejected_headers: Int = 0,
  stopped_at: Int? = none,
  packets: ProofOnly<List<Header>> = proof_only([]),
}

pub fn Outcome.summary(self) -> Text {
  @totals.summary(rejected_headers: @files.sum(file => file.rejected_headers))
}

// True if it counts each header of `file`, as a packet or as rejected.
pub spec fn FileOutcome.describes(self, file: [u8]) -> Bool {
  @packets == header.packets_in(file)
    and @rejected_headers == file.size.ceil_div(header.size) - @packets.size
}

// The records of the run, and those that the kept flows would have if they ended now.
pub spec fn Outcome.written_or_kept(self) -> [Record] {
  @totals.records + @kept.map(flow => Record { flow, reason: :end })
}

// True if `carried` plus `file` equals `records` plus `kept`, in packets and in bytes.
pub spec fn Outcome.balances(self, carried: [Flow]) -> Bool {
  carried.sum(flow => flow.packets) + @totals.in_file.packets
      == @totals.in_records.packets + @kept.sum(flow => flow.packets)
    and carried.sum(flow => flow.bytes) + @totals.in_file.bytes
      == @totals.in_records.bytes + @kept.sum(flow => flow.bytes)
}

pub proof fn Outcome.agrees(self, carried: [Flow]) {
  require meter.adds_up(@written_or_kept(), carried, @totals.packets)

  claim @balances(carried)
}
