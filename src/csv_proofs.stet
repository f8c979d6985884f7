// Why a record's line reads back.
part of csv

proof fn time_reads_back(moment: Time) {
  claim reads_as_time(time_field(moment), moment)

  nanos = moment.micros() % 1_000_000 * 1000
  time.fraction_digits_give_nanos(nanos)
  time.timestamp_round_trip(moment.micros() / 1_000_000, zero_padded(nanos, 9)[..6], 0)
}

proof fn time_has_no_comma(moment: Time) { claim not time_field(moment).has(',') }

proof fn address_has_no_comma(address: Addr) { claim not addr.text_of(address).has(',') }

proof fn ten_fields_join(fields: [[u8]]) {
  require fields.size == 10

  claim fields.join(",")
    == fields[0]
      + ","
      + fields[1]
      + ","
      + fields[2]
      + ","
      + fields[3]
      + ","
      + fields[4]
      + ","
      + fields[5]
      + ","
      + fields[6]
      + ","
      + fields[7]
      + ","
      + fields[8]
      + ","
      + fields[9]
}

proof fn joined_fields_split(fields: [[u8]]) {
  require fields.size > 0, every field in fields { not field.has(',') }

  claim fields.join(",").parts(',') == fields

  (before, last) = (fields[..fields.size - 1], fields[fields.size - 1])
  if before.size > 0 { joined_fields_split(before) }
}

proof fn line_splits(record: Record) {
  claim columns(line_of(record)) == fields_of(record)

  flow = record.flow
  key = flow.key
  time_has_no_comma(flow.first)
  time_has_no_comma(flow.last)  // The prover can do without this, but it's part of the reason.
  address_has_no_comma(ip_address(key.version, key.source))
  address_has_no_comma(ip_address(key.version, key.destination))  // Likewise.
  joined_fields_split(fields_of(record))
}

proof fn address_has_its_bytes(bytes: [u8], at: Size, version: IpVersion, address: U128) {
  require at + 16 <= bytes.size
  require address.high == bytes.load_be64(at), address.low == bytes.load_be64(at + 8)
  require version == :v6 or (address.high == 0 and address.low <= 0xffff_ffff)

  claim addr.bytes_of(ip_address(version, address))
    == bytes[at + (if version == :v4 { 12 } else { 0 })..at + 16]

  (high, low) = (bytes[at..at + 8], bytes[at + 8..at + 16])
  loads_64(bytes, at + 8)
  if version == :v6 {
    big_endian_order(big_endian_bytes(address.high, 8), high)
  } else {
    // An IPv4 address fits in 32 bits, so its last 4 bytes hold all of it.
    prove big_endian(low[4..]) == address.low
  }
}
