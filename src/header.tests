import codec

fn from_hex(fields: [Str]) -> List<u8> { codec.from_hex(fields.join("")) else panic("bad hex") }

fn ipv4_sample() -> List<u8> {
  from_hex([
    "00060a24181e4001",
    "000000000000000000000000c0000201",
    "000000000000000000000000ffffffff",
    "c35001bb",
    "0406",
    "000005dc",
  ])
}

test "every field of an IPv4 header is decoded" {
  key = FlowKey {
    version: :v4,
    source: U128 { low: 0xc000_0201 },
    destination: U128 { low: 0xffff_ffff },
    source_port: 50_000,
    destination_port: 443,
    protocol: 6,
  }

  expect decode(ipv4_sample())
    == Header { time: Moment.from_seconds(1_700_000_000) + 1us, key, length: 1500 }
}

test "an IPv6 address keeps all 128 bits" {
  bytes = from_hex([
    "0000000000000000",
    "20010db8010203040506070809101112",
    "ffffffffffffffffffffffffffffffff",
    "0000ffff",
    "0611",
    "ffffffff",
  ])

  header = decode(bytes)
  expect header.key.source == U128 { high: 0x2001_0db8_0102_0304, low: 0x0506_0708_0910_1112 }
  expect header.key.destination == u128.max_value
  expect header.encode() == bytes
}

test "a header that is cut short is rejected" {
  expect decode(ipv4_sample()[..each(0..size)]) fails :cut_short
}

test "an unknown IP version is rejected" {
  var bytes = ipv4_sample()
  bytes[44] = each(0, 5, 255)
  expect decode(bytes) fails :unknown_version
}

test "an IPv4 address with a bit set in its padding is rejected" {
  var bytes = ipv4_sample()
  bytes[each(8, 24) + each(0..12)] = 1
  expect decode(bytes) fails :address_too_wide
}

test "times go up to the end of the year 9999" {
  fields = ipv4_sample()[8..]
  expect "{decode(concat([u64(max_micros).be_bytes(), fields])).time}".starts_with(
    "9999-12-31T23:59:59.999"
  )

  too_late = each(u64(max_micros + 1), u64.max_value())
  expect decode(concat([too_late.be_bytes(), fields])) fails :time_too_late
}

test "a header that is written reads back" (header: Header) {
  expect decode(header.encode()) == header
}
