import ./samples { host, sample_packet }

test "a flow spans its earliest and latest packets, in any order" {
  flow = Flow.of(sample_packet(host(1), 5s, 10), seen: 0)
    .plus(sample_packet(host(1), 9s, 20), seen: 1)
    .plus(sample_packet(host(1), 2s, 30), seen: 2)
    .plus(sample_packet(host(1), 4s, 40), seen: 3)

  expect (flow.first.seconds(), flow.last.seconds()) == (2, 9)
  expect flow.packets == 4 and flow.bytes == 100 and flow.seen == 3
}

test "a flow counts more bytes than an Int holds" {
  packet = sample_packet(host(1), 0s, 10)
  flow = Flow { ..Flow.of(packet, seen: 0), bytes: Int.max_value() }
  expect "{flow.plus(packet, seen: 1).bytes}" == "9223372036854775817"
}
