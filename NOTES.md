# Notes

## Open questions about the spec

None.

## Rules that must always hold

1. Every packet's bytes are counted in exactly one record, of its own flow, which a later run writes if the flow is kept in STATE. So in a run that finishes, `carried` plus `file` equals `records` plus `kept`, in packets and in bytes. If a file is stopped, that goes for its packets before the stop.
2. No record covers a span longer than the active timeout, even if its flow was carried. That's the timeout of the run that writes it, so a retune to one that a kept flow has passed is refused.
3. The table never holds more flows than its size, carried ones included, even if `--retune` has made it smaller.
4. A flow is never cut short without cause: it went idle, it ran too long, its slot was needed, a file was stopped, or the last file ended in a run that keeps no flows.
5. When a slot is needed, the least recently seen flow goes first.
6. A header is decoded whole or rejected whole.
7. An address that is read from a header and written back gives the same bytes.
8. Without `--keep-going`, nothing that comes after two rejected headers in a row in the same file reaches a record or the totals, and such a run never exits with 0 or 1.
9. Nothing else stops a file: a rejected header with no other next to it in its file costs only itself.
10. However the same files, in the same order, are shared among runs with the same options on one new STATE, the last with `--finish`, the records and their order are those of one run on them all. If no header is rejected, they're also those of the files joined into one.
11. A run that exits with 0, 1 or 3 has saved STATE, and one that fails or is refused never changes it. A killed run leaves the old STATE or the new one, whole, and the new one only if all its records were written.
12. No run changes a FILE.
13. STATE holds nothing of ended flows.
14. A run without `--state` writes no file. One with it changes only STATE and its lock. The new STATE is written under a hidden name beside it and then renamed, since rule 11 needs that.
15. A retune changes only the values that it's given.
16. README.md's job never replaces or removes a metered file or its records.
17. However jobs overlap or are ended, once a last one has run through and the flows are finished, the records and their order are those of one run on all the files.

## Other rules

- The two directions of a conversation are two flows. An IPv4 address and its IPv4-mapped IPv6 form are different addresses.
- A gap of exactly the idle timeout, or a span of exactly the active timeout, doesn't end a flow. A timeout may be 0s. If a packet is past both, the reason is `idle`.
- Time passes only with the packets' timestamps. Idle flows are ended before each packet is counted, so they free their slots before anything is evicted, unless they are waiting (see below).
- "Least recently seen" goes by position in the files, earlier runs' included, and not by timestamp. The final flush is written in that order too, and so are idle flows, except that those behind a flow from the future go by their last times.
- A packet that is earlier than its flow joins it, unless it is more than the idle timeout before the flow's first packet, or the span would exceed the active timeout. Then the flow ends, and the packet starts a new one. Other flows are never ended for being later than a packet.
- The flow of a packet from far in the future stays until it's evicted, time catches up or the table is flushed, but keeps no other from going idle. The same goes for the flows that are open when the clock is set back.
- If time goes backward, an idle flow waits for as long as the least recently seen flow is live, meaning that its last time is within the idle timeout before the packet in hand. That keeps traffic that comes steadily late from being cut short. A waiting flow keeps its slot. It still ends as `idle` on its own next packet, but may otherwise be written as `evicted` or `end`.
- A packet of length 0 counts as a packet.
- If reading or writing fails, the run stops without flushing the table or printing totals. A file that gets shorter while it's read is such a failure, and is reported as busy. If the report of a rejected header or of the stop can't be written, the records still are, and the exit code is 2 only if the totals are lost too.
- The column names are written once the first FILE is open, so a run that can't open it prints nothing on standard output.
- A run whose totals are lost exits with 2, so it mustn't have changed STATE. The totals are therefore printed once the new STATE is on disk, just before it takes the old one's place. If that last step fails, the run has printed totals and still exits with 2.
- If STATE's folder can't be synced after a save, the old STATE is put back and the run exits with 2. If that fails too, the new one stays, so the run counts as saved, and warns that a power cut could undo it.
- A report names a FILE as it was given, except that control characters and bytes that aren't UTF-8 are escaped.
- A STATE that is also one of the run's FILEs, or its standard input, is refused.
- If `--retune` leaves fewer slots than there are kept flows, the least recently seen are written as `evicted`, right after the column names, until the rest fit. That comes before any packet, so it goes even for flows that the first packet would show to be idle, and for a run with `--finish` or with no FILE.
- A new idle or active timeout ends no flow until a packet comes. A carried flow isn't split at gaps that it already has.
- `--retune` doesn't excuse a STATE whose flows don't fit the values that it remembers, which is refused as damaged.
- A STATE.lock that is a link to a missing file is refused, since taking the lock would create that file.
- The job's own exit code covers the files that it meters, and one that an ended job had metered but not put away. A stopped file may so be named twice.
- If a file in closed/ is changed or replaced after the job has metered it and before it's moved, its records are kept. What's now there isn't moved, and the next job refuses it for its name.
- The job runs the command on meter.state.job/copy, so that's the name in a message about STATE. If meter.state is a link, that folder is beside the file that it leads to.
- `--finish` leaves a STATE with no flows, and doesn't remove it. STATE doesn't remember `--keep-going` or `--retune`.
