// The packets and flows that tests are made of. A time is how long it is after the start of 1970.
import u128 { U128 }
import ./flow { Flow }
import ./header { FlowKey, Header }

// The key of TCP from 10.0.0.`number`, port 30000, to 10.0.0.9, port 80.
pub fn host(number: u8) -> FlowKey {
  FlowKey {
    version: :v4,
    source: U128 { low: 0x0a00_0000 + u64(number) },
    destination: U128 { low: 0x0a00_0009 },
    source_port: 30_000,
    destination_port: 80,
    protocol: 6,
  }
}

pub fn sample_packet(key: FlowKey, at: Duration, length: u32 = 100) -> Header {
  Header { time: Moment.epoch() + at, key, length }
}

// A flow of two packets. Its `seen` is from an earlier run, so a meter that carries it mustn't go
// by that.
pub fn sample_flow(key: FlowKey, first: Duration, last: Duration) -> Flow {
  Flow.of(sample_packet(key, first), seen: 7).plus(sample_packet(key, last), seen: 7)
}
