# flowmeter

Builds flow records from a file of packet headers, in a flow table of fixed size. A flow is the packets that share an IP version, source and destination addresses and ports, and a protocol.

## Running it

Build it with `stet release -o out/flowmeter`.

    out/flowmeter [--table-size 65536] [--idle-timeout 15s] [--active-timeout 30m] [--keep-going] FILE

Those are the defaults. A FILE of `-` is standard input. Records go to standard output as CSV, and totals to standard error. This meters three packets that Python makes up:

```sh
python3 - <<'END' | out/flowmeter -
import socket, struct, sys
source, destination = (bytes(12) + socket.inet_aton(a) for a in ("192.0.2.1", "198.51.100.7"))
for second, length in (0, 60), (1, 1500), (60, 40):
    time = (1_700_000_000 + second) * 1_000_000
    sys.stdout.buffer.write(struct.pack(">Q16s16sHHBBI", time, source, destination, 50000, 443, 4, 6, length))
END
```

```text
first,last,source,source_port,destination,destination_port,protocol,packets,bytes,reason
2023-11-14T22:13:20.000000Z,2023-11-14T22:13:21.000000Z,192.0.2.1,50000,198.51.100.7,443,6,2,1560,idle
2023-11-14T22:14:20.000000Z,2023-11-14T22:14:20.000000Z,192.0.2.1,50000,198.51.100.7,443,6,1,40,end
file:    packets=3 bytes=1600 rejected=0
records: packets=3 bytes=1600 count=2
reasons: idle=1 active=0 evicted=0 end=1
```

| Reason | The record was written because |
|-|-|
| `idle` | the flow had no packets for longer than the idle timeout |
| `active` | its next packet would have made it span longer than the active timeout, and starts a new record |
| `evicted` | a new flow needed a slot in a full table, and this was the least recently seen |
| `end` | the file ended, or two rejected headers in a row stopped the run |

The exit code is 0 if every header was metered, 1 if some were rejected and skipped, 3 if two rejected headers in a row stopped the run, and 2 for a wrong command line or a failure to read or write, even after such a stop. If the output's reader goes away, as with `| head`, the run ends quietly with 141. Memory depends on the number of flows in the table, at roughly 340 bytes each, and not on the size of the file. After time has gone back by more than the idle timeout, a flow can take about twice that.

## The file

It is a run of 50-byte headers, with nothing before or between them. Numbers are unsigned and big-endian.

| Offset | Size | Field |
|-:|-:|-|
| 0 | 8 | time, in microseconds since the start of 1970 in UTC |
| 8 | 16 | source address. For IPv4, 12 zero bytes and then the address |
| 24 | 16 | destination address, likewise |
| 40 | 2 | source port |
| 42 | 2 | destination port |
| 44 | 1 | IP version, 4 or 6 |
| 45 | 1 | protocol |
| 46 | 4 | length of the packet in bytes |

A header is rejected if it is cut short, has another IP version, has an IPv4 address of more than 32 bits, or has a time after the year 9999. Each one is reported with its offset and left out of the byte totals. If it has no other next to it, the run goes on.

**Two rejected headers in a row stop the run,** whatever they were rejected for, and even if the second is the file's last. That's how a file looks once it has lost bytes, and nothing in it says where its headers begin again. Both are reported, and then this, with the offset of the first:

    flowmeter: stopped at byte 100, after two rejected headers in a row

Nothing after them is metered, reported or counted, and the run doesn't wait for the rest of a pipe. The open flows are written as `end`. The totals cover the input up to the stop, with both headers in `rejected`.

`--keep-going` turns the stop off, so every rejected header is reported and skipped, and the exit code is 1. It's for a file whose damage moved nothing, such as a block of zeros. **If the file has lost or gained bytes, it can make up records.** All the later headers are then read from the wrong place, and those that pass as valid give false addresses, times and byte counts, often huge ones. They go into the totals, and can end real flows as `idle`.

## Limits

- **Some damage passes as valid.** A header has no checksum, so one that is half one packet and half another, or has a changed byte in its time, addresses or length, can be metered as a real packet. Its record may have false addresses or a huge byte count. That can happen to the header where bytes were lost, just before a stop, and to any misplaced header that passes before two in a row have been rejected. If the bytes that were lost are a multiple of 50, the later headers stay in place, so the run isn't stopped and may exit with 0. Nor is it stopped by a loss so near the end that only one header is rejected.
- **Timestamps may go backward,** and no header is rejected for a jump in time. One from far in the future looks like a long silence, so it may end every open flow as `idle`.
- **A file should come from one clock.** Merging probes whose clocks differ may split flows into more records, though each packet is still counted once.
- **A file is read up to the size that it had when it was opened.** Packets that are added later are left out, with no warning.
- **Ctrl-C and SIGTERM end the run at once,** with no totals and no records for the open flows. To get those from a live pipe, end its writer.
- **The active timeout waits for the flow's next packet.** If none comes, the flow keeps its slot until it ends for one of the other reasons.

## What's proved

These hold for every input and every choice of options. The proofs trust what std claims of its own functions, and assume that the file doesn't change while it's read.

Of a run that finishes:

- It stops at the first two rejected headers in a row. If there are none, or with `--keep-going`, it reads the whole input. The lines below are about the input up to that stop.
- Each header is read once, and is counted in the `file` totals as a packet or as rejected.
- The output is the column names and a line for each record, and all of it has been flushed.
- Each packet is in exactly one printed record, of its own flow. A record's packets and bytes are those of its packets, and its `first` and `last` are their earliest and latest times.
- Each flow's records add up to its packets, and the `records` totals of packets and bytes equal the `file` totals.
- The exit code is 2 if writing the totals fails. Otherwise it's 3 if the run was stopped, 1 if a header was rejected, or else 0.

Of every run:

- Without `--keep-going`, after two rejected headers in a row, it doesn't ask for another header.
- The meter uses the table size, the timeouts and the `--keep-going` of the command line, and the table never holds more flows than `--table-size`.
- No record spans longer than the active timeout, even if packets are out of order.
- A flow is ended only if the reason in its record is true. For `evicted`, that means that the table was full and the packet's key wasn't in it. For `idle`, it goes by the time of the packet in hand, so one wrong timestamp can end flows that are still busy.
- A packet never joins a flow that it's more than the idle timeout away from.
- Once reading or flushing the output has failed, the table isn't flushed, no totals are printed, and the exit code is 2. A closed pipe ends the run before that, with 141.
- Decoding yields every field of a valid header, and rejects any other header whole.
- A record's line has ten columns, which parse back to its times, addresses, ports, protocol, counts and reason. The addresses parse back to the bytes that the header had.

A decoded header that is encoded again gives the same 50 bytes, though only the tests encode headers. It isn't proved that a run finishes, or that it never panics.

## What's checked as it runs

std's `lru` keeps the flows in order, but claims nothing about that order. So the table checks each flow that it updates or removes, and panics if that flow was passed over. The panic may come after a wrong record has been printed. Given that check, these are proved of a run that finishes:

- Each evicted flow was the least recently seen.
- A flow is written as soon as a packet shows it to be idle. If time has gone backward, it may wait, but only behind a less recently seen flow that is neither idle nor from the future.

Counters are checked for overflow, which would take 2^63 packets.

## What's only tested

- That the order check never fires, and the order in which idle flows and the final flush are written. The whole command is compared with simple models, on packets in order of time and out of it, and on a file of 300,000 packets.
- That a stopped run exits while its pipe is still open.
- The options' names and defaults, opening FILE, and the exit code for a wrong command line.
- The names of the columns.
- The text on standard error, including the reports of rejected headers and of the stop, and the counts of records and of reasons.
