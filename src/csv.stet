// The records as CSV: a line of column names, and then a line for each record.
part csv_proofs

import addr { Addr }
import time { Timestamp }
import u128 { U128 }
import ./header { IpVersion, Time }
import ./meter { Record }

pub const column_names =
  "first,last,source,source_port,destination,destination_port,protocol,packets,bytes,reason\n"

// All of the output of a run that has these records.
pub spec fn output_of(records: [Record]) -> [u8] {
  column_names.bytes + records.flat_map(record => line_of(record))
}

// A record's line of CSV, in the terms of std's specifications.
pub spec fn line_of(record: Record) -> [u8] {
  opaque
  fields_of(record).join(",") + "\n"
}

spec fn fields_of(record: Record) -> [[u8]] {
  flow = record.flow
  key = flow.key
  [
    time_field(flow.first),
    time_field(flow.last),
    addr.text_of(ip_address(key.version, key.source)),
    signed_decimal(key.source_port),
    addr.text_of(ip_address(key.version, key.destination)),
    signed_decimal(key.destination_port),
    signed_decimal(key.protocol),
    signed_decimal(flow.packets),
    signed_decimal(flow.bytes),
    record.reason.name.bytes,
  ]
}

// What a reader gets by splitting a line at its commas.
spec fn columns(line: [u8]) -> [[u8]] { (line.strip_suffix("\n") else []).parts(',') }

spec fn time_field(moment: Time) -> [u8] {
  micros = moment.micros()
  time.timestamp_text(micros / 1_000_000, zero_padded(micros % 1_000_000 * 1000, 9)[..6], 0)
}

// No field can hold a comma or a quote, so none needs quoting.
pub fn record_line(record: Record) -> Text {
  claim result == line_of(record) by { ten_fields_join(fields_of(record)) }

  flow = record.flow
  key = flow.key
  times = "{time_text(flow.first)},{time_text(flow.last)}"
  source = "{ip_address(key.version, key.source)},{key.source_port}"
  destination = "{ip_address(key.version, key.destination)},{key.destination_port}"
  "{times},{source},{destination},{key.protocol},{flow.packets},{flow.bytes},{record.reason.name}\n"
}

fn time_text(moment: Time) -> Text {
  claim result == time_field(moment)

  Timestamp.of(moment).format_fixed(6)
}

fn ip_address(version: IpVersion, address: U128) -> Addr {
  require version == :v6 or address.low <= 0xffff_ffff

  match version {
    :v4 => :v4(u32(address.low))
    :v6 => :v6(address.high, address.low)
  }
}

// A reader who splits a line at its commas gets back all of the record.
pub proof fn line_reads_back(record: Record) {
  spec fields = columns(line_of(record))
  spec flow = record.flow
  spec key = flow.key
  claim fields.size == 10
    and reads_as_time(fields[0], flow.first)
    and reads_as_time(fields[1], flow.last)
    and addr.parse_spec(fields[2]) == ip_address(key.version, key.source)
    and parsed_int(fields[3]) == key.source_port
    and addr.parse_spec(fields[4]) == ip_address(key.version, key.destination)
    and parsed_int(fields[5]) == key.destination_port
    and parsed_int(fields[6]) == key.protocol
    and parsed_int(fields[7]) == flow.packets
    and parsed_int(fields[8]) == flow.bytes
    and fields[9] == record.reason.name.bytes

  line_splits(record)
  time_reads_back(flow.first)
  time_reads_back(flow.last)
  addr.text_round_trip(ip_address(key.version, key.source))
  addr.text_round_trip(ip_address(key.version, key.destination))
  int_reads_back(key.source_port, 0)
  int_reads_back(key.destination_port, 0)
  int_reads_back(key.protocol, 0)
  int_reads_back(flow.packets, 0)
  int_reads_back(flow.bytes, 0)
}

spec fn reads_as_time(field: [u8], moment: Time) -> Bool {
  time.parsed_timestamp(field) is some((seconds, nanos, 0))
    and seconds * 1_000_000_000 + nanos == moment.micros() * 1000
}

// The addresses that are printed for a header's flow parse back to the bytes that the header had.
pub proof fn prints_the_same_addresses(bytes: [u8], record: Record) {
  require header.is_valid(bytes), record.flow.key == header.decode(bytes).key

  spec fields = columns(line_of(record))
  spec padding = if bytes[44] == 4 { 12 } else { 0 }
  claim fields.size == 10
    and reads_as_address(fields[2], bytes[8 + padding..24])
    and reads_as_address(fields[4], bytes[24 + padding..40])

  line_reads_back(record)
  key = record.flow.key
  address_has_its_bytes(bytes, 8, key.version, key.source)
  address_has_its_bytes(bytes, 24, key.version, key.destination)
}

spec fn reads_as_address(field: [u8], bytes: [u8]) -> Bool {
  addr.parse_spec(field) is some(address) and addr.bytes_of(address) == bytes
}
