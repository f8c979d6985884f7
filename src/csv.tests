import ./flow { Flow }
import ./header { FlowKey, Header }
import ./samples { host, sample_packet }

test "a record is one line of CSV" {
  key = FlowKey { ..host(1), source_port: 4000, destination_port: 53, protocol: 17 }
  flow =
    Flow.of(sample_packet(key, 1s, 60), seen: 0).plus(sample_packet(key, 61s + 7us, 1500), seen: 1)
  expect record_line(Record { flow, reason: :evicted })
    == "1970-01-01T00:00:01.000000Z,1970-01-01T00:01:01.000007Z,"
      + "10.0.0.1,4000,10.0.0.9,53,17,2,1560,evicted\n"
}

test "IPv6 addresses are written in their usual form, and never as IPv4" {
  expect "{ip_address(:v6, U128 { high: 0x2001_0db8_0000_0000, low: 1 })}" == "2001:db8::1"
  expect "{ip_address(:v6, u128.zero)}" == "::"
  expect "{ip_address(:v6, U128 { low: 0x0a00_0001 })}" == "::a00:1"
  expect "{ip_address(:v6, U128 { low: 0xffff_0a00_0001 })}" == "::ffff:10.0.0.1"
}

test "a printed address gives back the bytes that the header had" (packet: Header) {
  bytes = packet.encode()
  line = record_line(Record { flow: Flow.of(header.decode(bytes), seen: 0), reason: :end })
  fields = line.split(',').list()
  padding = if bytes[44] == 4 { 12 } else { 0 }
  expect addr.parse(fields[2])?.bytes() == bytes[8 + padding..24]
  expect addr.parse(fields[4])?.bytes() == bytes[24 + padding..40]
}
