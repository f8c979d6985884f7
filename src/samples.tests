// What tests are made of. `header_of` writes a header, and `record_of` is the line to expect for a
// record. A time is given as how long it is after the start of 1970.
import u128 { U128 }
import ./flow { Flow }
import ./header { FlowKey, Header }
import ./csv

// The key of TCP from 10.0.0.`number`, port 30000, to 10.0.0.9, port 80.
pub fn host(number: u8) -> FlowKey {
  FlowKey {
    version: :v4,
    source: U128 { low: 0x0a00_0000 + u64(number) },
    destination: U128 { low: 0x0a00_0009 },
    source_port: 30_000,
    destination_port: 80,
    protocol: 6,
  }
}

pub fn sample_packet(key: FlowKey, at: Duration, length: u32 = 100) -> Header {
  Header { time: Moment.epoch() + at, key, length }
}

// A flow of two packets, as a state would give it.
pub fn sample_flow(key: FlowKey, first: Duration, last: Duration) -> Flow {
  Flow.of(sample_packet(key, first), seen: 0).plus(sample_packet(key, last), seen: 0)
}

// The time that's this many ticks after 2023-11-14T22:13:20Z. A tick is 65,536 microseconds.
pub fn tick(count: Int) -> Duration { 1_700_000_000s + count * 65_536us }

// The bytes that a file has for one packet.
pub fn header_of(key: FlowKey, at: Duration, length: u32) -> List<u8> {
  sample_packet(key, at, length).encode()
}

// A header that is rejected for its IP version.
pub fn bad_header() -> List<u8> {
  var bytes = header_of(host(1), tick(0), 100)
  bytes[44] = 5
  bytes
}

// Three packets, of two flows.
pub fn sample_file() -> List<u8> {
  concat([header_of(host(1), 0s, 10), header_of(host(2), 1s, 20), header_of(host(1), 2s, 40)])
}

// The line that's expected for a record of an IPv4 flow. `counts` is its packets, bytes and reason.
// This shares no code with the program's own lines, so that it can check them.
pub fn record_of(key: FlowKey, first: Duration, last: Duration, counts: Str) -> Text {
  source = "{dotted(key.source)},{key.source_port}"
  destination = "{dotted(key.destination)},{key.destination_port}"
  "{time_text(first)},{time_text(last)},{source},{destination},{key.protocol},{counts}\n"
}

// All the output of a run that writes these records.
pub fn csv_of(records: [Text]) -> Text { csv.column_names + records.join("") }

fn dotted(address: U128) -> Text { u32(address.low).be_bytes().map(byte => "{byte}").join(".") }

fn time_text(at: Duration) -> Text {
  second = at.seconds()
  date = match second / 86_400 {
    0 => "1970-01-01"
    19_675 => "2023-11-14"
    else => panic("the tests use only two days")
  }

  clock = [second / 3600 % 24, second / 60 % 60, second % 60].map(part => part.zero_pad(2))
  "{date}T{clock.join(":")}.{(at.micros() % 1_000_000).zero_pad(6)}Z"
}
