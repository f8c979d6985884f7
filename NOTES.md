# Notes

## Open questions about the spec

- **What is the probe's layout?** SPEC.md names the fields, but not their sizes or order, and there is no sample file. This program defines a 50-byte layout. Check it against the real probe. Only src/header.stet reads it.
- **Can timestamps go backward?** SPEC.md doesn't say. We assume that they can, and count such packets like any others, with no warning. So one timestamp from far in the future ends every open flow as `idle`. The alternative is to reject a header that jumps too far, which needs a limit.
- **Can a file mix probes whose clocks differ?** We assume not. If they differ by more than the idle timeout, the slower probe's flows are mostly kept whole, but while the least recently seen flow is from the future too, each of their packets may get its own record. No packet is lost or miscounted.
- **Is the file metered while the probe still writes it?** We assume not. A file is read up to the size that it had when it was opened, and later packets are left out with no warning. The alternative is to report that it grew, or to read on.
- **Should Ctrl-C or SIGTERM flush the table?** Today they end the run at once, and the open flows get no records. That matters if the input is a live pipe, which can't be read again.
- **Should the active timeout end a flow that has gone quiet?** Today it waits for the flow's next packet. Until then the flow keeps its slot, for at most the idle timeout, and may be written for another reason.

## Rules that must always hold

1. Every packet's bytes are counted in exactly one record, of its own flow, so the records' byte total equals the file's. If the run is stopped, that goes for the packets before the stop.
2. No record covers a span longer than the active timeout.
3. The table never holds more flows than its size.
4. A flow is never cut short without cause: it went idle, it ran too long, its slot was needed, or the file ended or the run was stopped.
5. When a slot is needed, the least recently seen flow goes first.
6. A header is decoded whole or rejected whole.
7. An address that is read from a header and written back gives the same bytes.
8. Without `--keep-going`, nothing that comes after two rejected headers in a row reaches a record or the totals, and such a run never exits with 0 or 1.
9. Nothing else in a file stops the run: a rejected header with no other next to it costs only itself.

## Other rules

- The two directions of a conversation are two flows. An IPv4 address and its IPv4-mapped IPv6 form are different addresses.
- A gap of exactly the idle timeout, or a span of exactly the active timeout, doesn't end a flow. A timeout may be 0s. If a packet is past both, the reason is `idle`.
- Time passes only with the packets' timestamps. Idle flows are ended before each packet is counted, so they free their slots before anything is evicted, unless they are waiting (see below).
- The active timeout ends a flow only when its next packet arrives. If none does, the flow ends for one of the other reasons.
- "Least recently seen" goes by position in the file, and not by timestamp. The final flush is written in that order too, and so are idle flows, except that those behind a flow from the future go by their last times.
- A packet that is earlier than its flow joins it, unless it is more than the idle timeout before the flow's first packet, or the span would exceed the active timeout. Then the flow ends, and the packet starts a new one. Other flows are never ended for being later than a packet.
- A packet from far in the future looks like a long silence, so all open flows go idle. Its own flow stays until it's evicted, time catches up or the file ends, but keeps no other from going idle. The same goes for the flows that are open when the clock is set back.
- If time goes backward, an idle flow waits for as long as the least recently seen flow is live, meaning that its last time is within the idle timeout before the packet in hand. That keeps traffic that comes steadily late from being cut short. A waiting flow keeps its slot. It still ends as `idle` on its own next packet, but may otherwise be written as `evicted` or `end`.
- A packet of length 0 counts as a packet.
- If reading or writing fails, the run stops without flushing the table or printing totals. A file that gets shorter while it's read is such a failure, and is reported as busy. If the report of a rejected header or of the stop can't be written, the records still are, and the exit code is 2 only if the totals are lost too.
