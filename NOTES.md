# Notes

## Open questions about the spec

- **What is the probe's layout?** SPEC.md names the fields, but not their sizes or order, and there is no sample file. This program defines a 50-byte layout. Check it against the real probe. Only src/header.stet reads it.
- **Can timestamps go backward?** SPEC.md doesn't say. We assume that they can, and count such packets like any others.
- **Should a packet from far in the future hold up the idle timeout?** Today it does. Once its flow is the least recently seen, later flows that go idle wait behind it until it's evicted or the file ends, and may be written as `end`. No packet is lost or miscounted.
- **Should a rejected header stop the run?** We report it, go on with the next one and exit with 1. Its length can't be trusted, so it is in no record, and isn't part of the file's byte total.

## Rules that must always hold

1. Every packet's bytes are counted in exactly one record, of its own flow, so the records' byte total equals the file's.
2. No record covers a span longer than the active timeout.
3. The table never holds more flows than its size.
4. A flow is never cut short without cause: it went idle, it ran too long, its slot was needed, or the file ended.
5. When a slot is needed, the least recently seen flow goes first.
6. A header is decoded whole or rejected whole.
7. An address that is read from a header and written back gives the same bytes.

## Other rules

- The two directions of a conversation are two flows. An IPv4 address and its IPv4-mapped IPv6 form are different addresses.
- A gap of exactly the idle timeout, or a span of exactly the active timeout, doesn't end a flow. A timeout may be 0s. If a packet is past both, the reason is `idle`.
- Time passes only with the packets' timestamps. Idle flows are ended before each packet is counted, so they free their slots before anything is evicted.
- The active timeout ends a flow only when its next packet arrives. If none does, the flow ends for one of the other reasons.
- "Least recently seen" goes by position in the file, and not by timestamp. Idle flows and the final flush are written in that order too.
- A packet that is earlier than its flow joins it, unless it is more than the idle timeout before the flow's first packet, or the span would exceed the active timeout. Then the flow ends, and the packet starts a new one. Other flows are never ended for being later than a packet.
- A packet from far in the future looks like a long silence, so all open flows go idle.
- If time goes backward, an idle flow can wait behind a less recently seen one that has a later time. It still ends as `idle` on its own next packet, but may otherwise be written as `evicted` or `end`.
- A packet of length 0 counts as a packet.
- If reading or writing fails, the run stops without flushing the table or printing totals.
