// What one run leaves for the next. As a file, it's `signature`, a State in Stet's binary format,
// and the CRC-32 of both.
import bytes { Bytes }
import crc
import ./flow { Flow }
import ./header { FlowKey, Time }
import ./settings { Settings }

// No file of valid headers starts with this, since it would be a time after the year 9999.
pub const signature = "flowmeter state\n"

const checksum_size = 4

// A Flow without its `seen`, which also counts the packets of flows that have ended.
pub data KeptFlow { key: FlowKey, first: Time, last: Time, packets: Int, bytes: i128 }
  where first <= last

// `flows` starts with the least recently seen.
pub data State { settings: Settings, flows: List<KeptFlow> }

State is Bytes { is_saved = true }

// The shortest active timeout that all the flows fit in.
pub fn State.longest_span(self) -> Duration {
  @flows.map(flow => flow.last - flow.first).max() else 0s
}

pub fn KeptFlow.of(flow: Flow) -> KeptFlow {
  claim result.flow() == Flow { ..flow, seen: 0 }

  KeptFlow {
    key: flow.key,
    first: flow.first,
    last: flow.last,
    packets: flow.packets,
    bytes: flow.bytes,
  }
}

pub fn KeptFlow.flow(self) -> Flow {
  Flow { key: @key, first: @first, last: @last, packets: @packets, bytes: @bytes, seen: 0 }
}

pub fn State.encode(self) -> List<u8> {
  var contents = concat([signature, bytes.encode(self)])
  contents.put_be32(crc.crc32(0, contents))
  contents
}

// Returns none unless `contents` is a whole, undamaged state.
pub fn decode(contents: [u8]) -> State? {
  end = contents.size - checksum_size
  checksum = try contents.be32(end)
  if checksum != crc.crc32(0, contents[..end]) { return none }
  bytes.try_decode<State>(try contents[..end].strip_prefix(signature))
}

pub proof fn reads_back(state: State) { claim decode(state.encode()) == state }

pub proof fn shows_a_damaged_byte(state: State, at: Int, byte: u8) {
  spec contents = state.encode()

  require 0 <= at < contents.size, byte != contents[at]

  claim decode(contents.with_item_at(at, byte)) is none

  end = contents.size - checksum_size
  if at < end { crc.crc32_shows_change(0, contents[..end], at, byte) }
}
