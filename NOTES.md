# Notes

## Open questions about the spec

None.

## Rules that must always hold

1. Every packet's bytes are counted in exactly one record, of its own flow, which a later run writes if the flow is kept in STATE. So in a run that finishes, `carried` plus `file` equals `records` plus `kept`, in packets and in bytes. If a file is stopped, that goes for its packets before the stop.
2. No record spans longer than the active timeout of the run that writes it, even if its flow was carried.
3. The table never holds more flows than its size, carried ones included. When a slot is needed, the least recently seen flow goes first.
4. A flow is never cut short without cause: it went idle, it ran too long, its slot was needed, a file was stopped, or the last file ended in a run that keeps no flows.
5. A header is decoded whole or rejected whole, and an address that is read from one and written back gives the same bytes.
6. A file is stopped by two rejected headers in a row, unless the run has `--keep-going`, and by nothing else. Nothing after them in that file reaches a record or the totals, and the run never exits with 0 or 1. Any other rejected header costs only itself.
7. However the same files, in the same order, are shared among runs with the same options on one new STATE, the last with `--finish`, the records and their order are those of one run on them all. That goes for jobs too, however they overlap or are ended, once a last one has run through. If no header is rejected, the records are also those of the files joined into one.
8. A run that exits with 0, 1 or 3 has saved STATE, and one that fails or is refused never changes it. A killed run leaves the old STATE or the new one, whole, and the new one only if all its records were written.
9. A run never changes a FILE. It writes only STATE, by way of a hidden file beside it, and STATE's lock, so without `--state` it writes no file.
10. STATE holds nothing of ended flows.
11. A retune changes only the values that it's given.
12. The job never replaces or removes a metered file or its records.

## Other rules

### Flows and time

- The two directions of a conversation are two flows. An IPv4 address and its IPv4-mapped IPv6 form are different addresses. A packet of length 0 counts as a packet.
- A gap of exactly the idle timeout, or a span of exactly the active timeout, doesn't end a flow. A timeout may be 0s. If a packet is past both, the reason is `idle`.
- Time passes only with the packets' timestamps. Idle flows are ended before each packet is counted, so they free their slots before anything is evicted, unless they are waiting (see below).
- The active timeout waits for the flow's next packet. If none comes, the flow keeps its slot until it ends for another reason.
- "Least recently seen" goes by position in the files, earlier runs' included, and not by timestamp. The final flush is written in that order too, and so are idle flows, except that those behind a flow from the future go by their last times.
- A packet that is earlier than its flow joins it, unless it is more than the idle timeout before the flow's first packet, or the span would exceed the active timeout. Then the flow ends, and the packet starts a new one. Other flows are never ended for being later than a packet.
- The flow of a packet from far in the future stays until it's evicted, time catches up or the table is flushed, but keeps no other from going idle. The same goes for the flows that are open when the clock is set back.
- If time goes backward, an idle flow waits for as long as the least recently seen flow is live, meaning that its last time is within the idle timeout before the packet in hand. That keeps traffic that comes steadily late from being cut short. A waiting flow keeps its slot. It still ends as `idle` on its own next packet, but may otherwise be written as `evicted` or `end`.

### Output and failures

- The column names are written once the first FILE is open, so a run that can't open it prints nothing on standard output.
- Each FILE's headers and offsets start at its own first byte, so two rejected headers in different files aren't in a row. A last header that's cut short can be the second of two. A stop is reported with the offset of the first, and both count as `rejected`.
- A report names a FILE as it was given, except that control characters and bytes that aren't UTF-8 are escaped.
- If reading or writing fails, the run stops without flushing the table or printing totals. A file that gets shorter while it's read is such a failure, and is reported as busy. If the report of a rejected header or of the stop can't be written, the records still are, and the exit code is 2 only if the totals are lost too.
- A run whose totals are lost exits with 2, so it mustn't have changed STATE. The totals are therefore printed once the new STATE is on disk, just before it takes the old one's place. If that last step fails, the run has printed totals and still exits with 2.
- If STATE's folder can't be synced after a save, the old STATE is put back and the run exits with 2. If that fails too, the new one stays, so the run counts as saved, and warns that a power cut could undo it.

### STATE

- A run whose STATE is refused prints nothing on standard output. If STATE is a link, the save and the lock go by the file that it leads to.
- STATE remembers no options but the table size and the timeouts. `--finish` leaves it with no flows, and doesn't remove it.
- A STATE counts as damaged if its flows don't fit the values that it remembers, or two of them have the same key. One that is the run's standard input counts as a FILE.
- The flows that a smaller table evicts are written right after the column names, even if the first packet would show them to be idle, and even with `--finish`.
- A shorter idle timeout doesn't split a carried flow at gaps that it already has.

### The job

- The job goes on after a stopped file. Its own exit code covers the files that it meters, and one that an ended job had metered but not put away. A stopped file may so be named twice.
- If a file in closed/ is changed or replaced after the job has metered it and before it's moved, its records are kept. What's now there isn't moved, and the next job refuses it for its name.
- The records of the job's `--finish` or `--retune` are called LAST.then-TIME.csv, where LAST is the name of the last file that has records there, or 0 if none has.
- The job runs the command on meter.state.job/copy, so that's the name in a message about STATE. If meter.state is a link, that folder is beside the file that it leads to.
