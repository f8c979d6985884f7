import u128 { U128 }
import ./samples { host, sample_packet }
import ./settings { Timeouts }

fn sample_state() -> State {
  small = Flow.of(sample_packet(host(1), 5s), seen: 0)
  key = FlowKey { ..small.key, version: :v6, source: U128 { high: u64.max_value(), low: 1 } }
  large = Flow {
    ..small,
    key,
    last: small.last + 1us,
    packets: 1 << 40,
    bytes: i128(1 << 40) * (1 << 31),
  }

  State {
    settings: Settings { table_size: 2, timeouts: Timeouts { idle: 15s, active: 30m } },
    flows: [KeptFlow.of(small), KeptFlow.of(large)],
  }
}

test "a state reads back" (state: State) { expect decode(state.encode()) == state }

test "a state that is cut short or has grown isn't read" {
  contents = sample_state().encode()
  expect decode(contents) == sample_state()
  for size in 0..contents.size { expect decode(contents[..size]) is none }
  expect decode(contents + [0]) is none and decode(contents + contents) is none
}

test "a state with a damaged byte isn't read" {
  contents = sample_state().encode()
  for at in 0..contents.size {
    for bit in 0..8 {
      var damaged = copy contents
      damaged[at] ^= u8(1 << bit)
      expect decode(damaged) is none
    }
  }
}

test "a state that is cut short isn't read, even if its last bytes pass as a checksum" {
  contents = sample_state().encode()
  for size in 0..contents.size - checksum_size {
    start = contents[..size]
    expect decode(concat([start, crc.crc32(0, start).be_bytes()])) is none
  }
}
