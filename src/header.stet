// The probe's packet headers. Each is 50 bytes, with its numbers in big-endian order:
//
//     offset  size  field
//          0     8  time, in microseconds since the start of 1970 in UTC
//          8    16  source address
//         24    16  destination address
//         40     2  source port
//         42     2  destination port
//         44     1  IP version, 4 or 6
//         45     1  protocol
//         46     4  length of the packet in bytes
//
// An IPv4 address is in the last 4 bytes of its field, after 12 zeros.
import u128 { U128 }

pub const size = 50

// The last microsecond of the year 9999, after which RFC 3339 has no way to write a time.
const max_micros = 253_402_300_799_999_999

pub type Time = Moment where 0 <= it.micros() <= max_micros

pub table IpVersion | number: u8 {
  v4                | 4
  v6                | 6
}

// What the packets of one flow have in common.
pub data FlowKey {
  version: IpVersion,
  source: U128,
  destination: U128,
  source_port: u16,
  destination_port: u16,
  protocol: u8,
} where version == :v6 or (fits_ipv4(source) and fits_ipv4(destination))

pub data Header { time: Time, key: FlowKey, length: u32 }

pub table Rejection | message: LogLine {
  cut_short         | "the file ends partway through it"
  time_too_late     | "its time is after the year 9999"
  unknown_version   | "its IP version isn't 4 or 6"
  address_too_wide  | "it has an IPv4 address of more than 32 bits"
}

fn fits_ipv4(address: U128) -> Bool { address.high == 0 and address.low <= 0xffff_ffff }

// Which bytes are a header, in the layout's own terms.
pub spec fn is_valid(bytes: [u8]) -> Bool {
  bytes.size == size
    and bytes.load_be64(0) <= max_micros
    and (bytes[44] == 6
      or bytes[44] == 4 and every at in 0..12 { bytes[8 + at] == 0 and bytes[24 + at] == 0 })
}

// True if each field of `header` is what `bytes` has at that field's offset.
spec fn spells(bytes: [u8], header: Header) -> Bool {
  key = header.key
  bytes.size == size
    and header.time.micros() == bytes.load_be64(0)
    and key.source.high == bytes.load_be64(8)
    and key.source.low == bytes.load_be64(16)
    and key.destination.high == bytes.load_be64(24)
    and key.destination.low == bytes.load_be64(32)
    and key.source_port == bytes.load_be16(40)
    and key.destination_port == bytes.load_be16(42)
    and bytes[44] == (if key.version == :v4 { 4 } else { 6 })
    and key.protocol == bytes[45]
    and header.length == bytes.load_be32(46)
}

// The packets that a file lists, in order. The file is cut every 50 bytes, and each piece that is a
// valid header gives one packet.
pub spec fn packets_in(file: [u8]) -> [Header] {
  if file.is_empty() { return [] }
  start = (file.size - 1) / size * size
  piece = file[start..]
  packets_in(file[..start])
    + if is_valid(piece) {
      [decode(piece) catch _ { never }]
    } else {
      []
    }
}

// True if two headers in a row are rejected, and the first is at this offset. The second may be cut
// short.
pub spec fn rejects_two_at(file: [u8], at: Int) -> Bool {
  0 <= at < file.size - size
    and at % size == 0
    and not is_valid(file[at..at + size])
    and not is_valid(file[at + size..].first_items(size))
}

// True if the headers before this position never have two in a row that are rejected.
pub spec fn is_sound_before(file: [u8], position: Int) -> Bool {
  every at in 0..position - size { not rejects_two_at(file, at) }
}

// Decodes one header. `bytes` is shorter than `size` only at the end of a file.
pub fn decode(bytes: [u8]) -> Header {
  require bytes.size <= size

  // It yields every field of a valid header, and rejects all others.
  claim succeeds == is_valid(bytes)
  claim if succeeds { spells(bytes, result) }
  claim never panics
  claim terminates

  if bytes.size < size { fail Rejection.cut_short }

  micros = bytes.load_be64(0)
  if micros > max_micros { fail Rejection.time_too_late }

  version: IpVersion = match bytes[44] {
    4 => :v4
    6 => :v6
    else => fail Rejection.unknown_version
  }

  (source, destination) = (load_address(bytes, 8), load_address(bytes, 24))
  if version == :v4 and not (fits_ipv4(source) and fits_ipv4(destination)) {
    fail Rejection.address_too_wide
  }

  key = FlowKey {
    version,
    source,
    destination,
    source_port: bytes.load_be16(40),
    destination_port: bytes.load_be16(42),
    protocol: bytes[45],
  }

  Header { time: Moment.epoch() + Int(micros) * 1us, key, length: bytes.load_be32(46) }
}

fn load_address(bytes: [u8], at: Int) -> U128 {
  U128 { high: bytes.load_be64(at), low: bytes.load_be64(at + 8) }
}

// Writes a header as the probe does.
pub fn Header.encode(self) -> List<u8> {
  claim spells(result, self)

  var bytes = List<u8>()
  bytes.put_be64(u64(@time.micros()))
  put_address(edit bytes, @key.source)
  put_address(edit bytes, @key.destination)
  bytes.put_be16(@key.source_port)
  bytes.put_be16(@key.destination_port)
  bytes.push(@key.version.number)
  bytes.push(@key.protocol)
  bytes.put_be32(@length)
  bytes
}

fn put_address(edit bytes: List<u8>, address: U128) {
  bytes.put_be64(address.high)
  bytes.put_be64(address.low)
}

// A header that is read and written back gives the same bytes, and so do the addresses in it.
pub proof fn writes_back_the_same(bytes: [u8]) {
  require is_valid(bytes)

  claim decode(bytes).encode() == bytes
}
