// What the user sees: a line of CSV for each record, and the totals.
import addr { Addr }
import time { Timestamp }
import u128 { U128 }
import ./header { Header, IpVersion }
import ./meter { Reason, Record }

pub const column_names =
  "first,last,source,source_port,destination,destination_port,protocol,packets,bytes,reason\n"

// No field can hold a comma or a quote, so none needs quoting.
pub fn record_line(record: Record) -> Text {
  flow = record.flow
  key = flow.key
  times = "{time_text(flow.first)},{time_text(flow.last)}"
  source = "{ip_address(key.version, key.source)},{key.source_port}"
  destination = "{ip_address(key.version, key.destination)},{key.destination_port}"
  "{times},{source},{destination},{key.protocol},{flow.packets},{flow.bytes},{record.reason.name}\n"
}

fn time_text(moment: Moment) -> Text { Timestamp.of(moment).format_fixed(6) }

fn ip_address(version: IpVersion, address: U128) -> Addr {
  match version {
    :v4 => :v4(u32(address.low))
    :v6 => :v6(address.high, address.low)
  }
}

pub data Traffic { packets: Int = 0, bytes: i128 = 0 }

// `in_file` is added up from the headers and `in_records` from the records, so that a user can see
// that they agree.
pub data Totals {
  in_file: Traffic = Traffic {},
  in_records: Traffic = Traffic {},
  records_by_reason: Map<Reason, Int> = Map(),
  rejected_headers: Int = 0,
}

// True if the totals for the file are those of its contents.
pub spec fn Totals.describes(self, file: [u8]) -> Bool {
  packets = header.packets_in(file)
  @in_file.packets == packets.size
    and @in_file.bytes == packets.sum(packet => packet.length)
    and @rejected_headers == file.size.ceil_div(header.size) - packets.size
}

pub fn Totals.add_packet(edit self, packet: Header) {
  @in_file.packets += 1
  @in_file.bytes += packet.length
}

pub fn Totals.add_record(edit self, record: Record) {
  @in_records.packets += record.flow.packets
  @in_records.bytes += record.flow.bytes
  @records_by_reason.increment(record.reason)
}

pub fn Totals.summary(self) -> Text {
  by_reason = Reason.all.map(reason => "{reason.name}={@records_by_reason.get(reason) else 0}")
  records = @records_by_reason.values().sum()
  """
    file:    packets={@in_file.packets} bytes={@in_file.bytes} rejected={@rejected_headers}
    records: packets={@in_records.packets} bytes={@in_records.bytes} count={records}
    reasons: {by_reason.join(" ")}
    """
}
