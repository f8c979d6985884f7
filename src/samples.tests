// Small values for tests, in which a flow is known by its source port.
import u128 { U128 }
import ./header { FlowKey, Header }

pub fn sample_key(source_port: u16) -> FlowKey {
  FlowKey {
    version: :v4,
    source: U128 { low: 0x0a00_0001 },
    destination: U128 { low: 0x0a00_0002 },
    source_port,
    destination_port: 53,
    protocol: 17,
  }
}

pub fn sample_packet(source_port: u16, at: Duration, length: u32 = 100) -> Header {
  Header { time: Moment.epoch() + at, key: sample_key(source_port), length }
}
