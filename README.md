# flowmeter

Builds flow records from files of packet headers, in a flow table of fixed size. A flow is the packets that share an IP version, source and destination addresses and ports, and a protocol.

## Running it

Build it with `stet release -o out/flowmeter`.

    out/flowmeter [--table-size 65536] [--idle-timeout 15s] [--active-timeout 30m] [--keep-going]
                  [--state STATE [--retune] [--finish]] FILE...

Those are the defaults. A FILE of `-` is standard input, and has to be the only one. Records go to standard output as CSV, and totals to standard error. This meters three packets that Python makes up:

```sh
python3 - <<'END' | out/flowmeter -
import socket, struct, sys
source, destination = (bytes(12) + socket.inet_aton(a) for a in ("192.0.2.1", "198.51.100.7"))
for second, length in (0, 60), (1, 1500), (60, 40):
    time = (1_700_000_000 + second) * 1_000_000
    sys.stdout.buffer.write(struct.pack(">Q16s16sHHBBI", time, source, destination, 50000, 443, 4, 6, length))
END
```

```text
first,last,source,source_port,destination,destination_port,protocol,packets,bytes,reason
2023-11-14T22:13:20.000000Z,2023-11-14T22:13:21.000000Z,192.0.2.1,50000,198.51.100.7,443,6,2,1560,idle
2023-11-14T22:14:20.000000Z,2023-11-14T22:14:20.000000Z,192.0.2.1,50000,198.51.100.7,443,6,1,40,end
file:    packets=3 bytes=1600 rejected=0
records: packets=3 bytes=1600 count=2
reasons: idle=1 active=0 evicted=0 end=1
```

| Reason | The record was written because |
|-|-|
| `idle` | the flow had no packets for longer than the idle timeout |
| `active` | its next packet would have made it span longer than the active timeout, and starts a new record |
| `evicted` | a new flow needed a slot in a full table, or `--retune` left too few, and this was the least recently seen |
| `end` | the last file ended and the run keeps no flows, or two rejected headers in a row stopped a file |

The exit code is 0 if every header was metered, 1 if some were rejected and skipped, 3 if two rejected headers in a row stopped a file, and 2 for a wrong command line, a refused STATE or a failure to read or write, even after such a stop. If the output's reader goes away, as with `| head`, the run ends quietly with 141. Memory depends on the number of flows in the table, at roughly 340 bytes each, and not on the size of the files. After time has gone back by more than the idle timeout, a flow can take about twice that. `--state` adds up to about 180 bytes for each.

## Rotated files

Several FILEs are opened in turn, in the order given. They share one table, one line of column names and one set of totals, so a flow goes on from one file to the next. Each file's headers and offsets start at its own first byte, and the reports of its rejections and its stop begin `flowmeter: NAME: `. One that can't be read fails the run.

`--state STATE` does the same across runs. The run starts with the flows kept in the file STATE, or none if it's missing, and after the last FILE it keeps the open flows there instead of writing them. `--finish` writes them as `end` and keeps none, and needs no FILE. However the files are shared among runs with the same options, the records are those of one run on them all.

Two more lines of totals count the flows that the run started with, and those that it kept. `carried` plus `file` equals `records` plus `kept`.

    carried: packets=3 bytes=1520 flows=2
    kept:    packets=1 bytes=40 flows=1

A run that exits with 0, 1 or 3 has saved STATE. One that exits with 2 or 141 has left it as it was, so discard its output, even if that includes totals, and repeat it.

A STATE is refused, with exit code 2 and nothing on standard output, if:

- it holds flows that were kept with another table size or timeout, and the run has no `--retune`. The message gives the options to use. A STATE with no flows takes any.
- with `--retune`, one of its flows already spans longer than the new active timeout (see below).
- it's cut short or damaged, or isn't a state at all, such as an empty file.
- it's also one of the FILEs.
- STATE.lock is a link to a missing file.
- another run is using it. The lock is on an empty file, STATE.lock, which stays afterward and belongs to the user who first ran the command. A killed run doesn't keep the lock, so there's no need to remove that file, and removing it during a run would let another in.

## The job for rotated files

[job.sh](job.sh) meters each file as it's closed. It writes the records of closed/NAME.bin to records/NAME.csv, and moves the file to metered/. It needs `flock` and GNU coreutils. Have the probe move the file into closed/, under a name that sorts by time and never repeats, such as 20270107T090000Z.bin with the date and time in UTC, and then run `sh job.sh`.

**Jobs may overlap.** One that finds another running, or a run of the command on meter.state, waits for it and then meters all that's in closed/.

**A job may be ended at any moment,** even by SIGKILL or a move that fails. The next one puts things right and goes on. It needs what was left in meter.state.job/, records/.part and metered/.part for that, so leave those alone.

The job exits as the command does: with 2 for a failure or a refusal, or else 3 if a file was stopped, 1 if a header was rejected, and otherwise 0. It names a stopped file on standard error, and goes on with the later ones.

**The job refuses a file whose name it still has records or a metered file for,** since a name can't tell a new file from a copy. It names that file, and leaves it and the later ones in closed/. Remove the file if it's a copy, or else give it a new name that sorts in its turn.

When the probe is shut down, `sh job.sh --finish` writes the last flows. It first does all that a plain job does, and stops there if that fails or a file is refused. Its records go in records/ too, under a name such as 20270107T090000Z.then-TIME.csv, which sorts after the last one there. So records/*.csv has all the records, in order. Running the command on meter.state by hand is no substitute: it knows nothing of the files in closed/, and would cut short the flows that go on in them.

## Changing the table size or the timeouts

`--retune` lets the flows in STATE go on with other values. Give it with the next file or between two. If you use the job, give it to that:

```sh
sh job.sh --retune --table-size 200000 --idle-timeout 5s
```

As with `--finish`, the job first meters the files that are waiting, with the old values, and puts the retune's records in records/. Later jobs go by the new values, with no options. To start with other values than the defaults, do this before the first file.

A run with `--retune` starts with the kept flows, in their order, and changes only the values that it's given. **One that you leave out stays as STATE remembers it,** even if STATE has no flows, and is the default only if STATE is missing. STATE then remembers all three. Later runs either give `--retune` and no values, as the job does, or give each that isn't the default, since without `--retune` one that's left out is the default. A run that exits with 2 or 141 leaves the old ones. `--retune` needs `--state`, and may go with `--finish`.

- **A smaller table** may not hold all the kept flows. The least recently seen are then written at once as `evicted`, until the rest fit. So keep the output of a retune by hand, even if it has no FILE.
- **A new timeout** ends no flow until a packet comes.
- **A shorter active timeout is refused if a kept flow already spans longer,** since that flow can't be split and no record may be so long. The message gives the shortest timeout that would do. A much shorter timeout takes `--finish` first, since waiting doesn't help on a busy link, where some flow is always long.

## The file

It is a run of 50-byte headers, with nothing before or between them. Numbers are unsigned and big-endian.

| Offset | Size | Field |
|-:|-:|-|
| 0 | 8 | time, in microseconds since the start of 1970 in UTC |
| 8 | 16 | source address. For IPv4, 12 zero bytes and then the address |
| 24 | 16 | destination address, likewise |
| 40 | 2 | source port |
| 42 | 2 | destination port |
| 44 | 1 | IP version, 4 or 6 |
| 45 | 1 | protocol |
| 46 | 4 | length of the packet in bytes |

A header is rejected if it is cut short, has another IP version, has an IPv4 address of more than 32 bits, or has a time after the year 9999. Each one is reported with its offset and left out of the byte totals. If it has no other next to it in its file, the run goes on.

**Two rejected headers in a row stop their file,** whatever they were rejected for, and even if the second is the file's last. That's how a file looks once it has lost bytes, and nothing in it says where its headers begin again. Both are reported, and then this, with the offset of the first:

    flowmeter: stopped at byte 100, after two rejected headers in a row

Nothing after them in that file is metered, reported or counted, and the run doesn't wait for the rest of a pipe. All the open flows are written as `end`, even with `--state`, and any next FILE is read. The totals cover the file up to the stop, with both headers in `rejected`.

`--keep-going` turns the stop off, so every rejected header is reported and skipped, and the exit code is 1. It's for a file whose damage moved nothing, such as a block of zeros. **If the file has lost or gained bytes, it can make up records.** All the later headers are then read from the wrong place, and those that pass as valid give false addresses, times and byte counts, often huge ones. They go into the totals, and can end real flows as `idle`.

## Limits

- **A file that's given twice is counted twice,** in one run or in two. STATE doesn't remember which files it has seen. The job goes only by names, so it counts a copy again if that has a new name, or if both the first one's records and its metered file have been taken away.
- **A killed run may or may not have saved STATE.** It leaves the old one or the new one, whole, and the new one only if all its records were written. To be able to repeat such a run, work on a copy of STATE, as the job does. It may also leave part of a new STATE in a hidden file beside it, which the next save removes. The command doesn't sync its records to disk, so a power cut can lose some that STATE no longer has. The job does sync them.
- **Some damage passes as valid.** A header has no checksum, so one that is half one packet and half another, or has a changed byte in its time, addresses or length, can be metered as a real packet. Its record may have false addresses or a huge byte count. That can happen to the header where bytes were lost, just before a stop, and to any misplaced header that passes before two in a row have been rejected. If the bytes that were lost are a multiple of 50, the later headers stay in place, so the file isn't stopped and may exit with 0. Nor is it stopped by a loss so near the end that only one header is rejected.
- **Timestamps may go backward,** and no header is rejected for a jump in time. One from far in the future looks like a long silence, so it may end every open flow as `idle`.
- **A file should come from one clock.** Merging probes whose clocks differ may split flows into more records, though each packet is still counted once.
- **A file is read up to the size that it had when it was opened.** Packets that are added later are left out, with no warning.
- **Ctrl-C and SIGTERM end the run at once,** with no totals and no records for the open flows. To get those from a live pipe, end its writer.
- **The active timeout waits for the flow's next packet.** If none comes, the flow keeps its slot until it ends for one of the other reasons.

## What's proved

These hold for every input and every choice of options. The proofs trust what Stet's standard library claims of its own functions, and assume that no FILE changes during the run. It isn't proved that a run finishes, or that it never panics.

They are about one run of the command, and not about the job for rotated files. **The trip through STATE is only tested:** that a save puts the right bytes on the disk, that a failed one leaves the old STATE, and that the next run loads the same flows and values, in the same order. Below, the carried flows are whichever ones were loaded.

Of a run that finishes:

- It reads the FILEs in the order given, each up to its first two rejected headers in a row. If there are none, or with `--keep-going`, it reads the whole file. The lines below are about the files up to those stops.
- Each header is read once, and is counted as a packet or as rejected.
- The output is the column names and a line for each record, and all of it has been written out.
- Each packet and each carried flow is in exactly one printed record or kept flow, with the same addresses, ports and protocol. A record's packets and bytes are those of what went into it, and its `first` and `last` are their earliest and latest times. The same goes for a kept flow.
- `carried` plus `file` equals `records` plus `kept`, in packets and in bytes, and the same goes for each flow by itself.
- No flow outlasts a stop, and none is kept without `--state` or with `--finish`. A run that keeps flows writes none as `end` unless a file was stopped.
- The exit code is 2 if writing the totals or saving STATE fails. Otherwise it's 3 if a file was stopped, 1 if a header was rejected, or else 0.

Of every run:

- Without `--keep-going`, after two rejected headers in a row, it doesn't ask for another header from that file.
- It meters by the table size, the timeouts and the `--keep-going` of the command line. A value that's left out is the default, or with `--retune` that of the STATE that was loaded, if one was.
- The table never holds more flows than its size, carried ones included.
- No record spans longer than the active timeout, even if packets are out of order or its flow was carried.
- A flow is ended only if the reason in its record is true. It's `evicted` only when a new flow finds the table full, or there are more carried flows than slots. `idle` goes by the time of the packet being read, so one wrong timestamp can end flows that are still busy.
- A packet never joins a flow that it's more than the idle timeout away from.
- Once opening a FILE, reading it or writing the records out has failed, the open flows aren't written, no totals are printed, STATE isn't saved, and the exit code is 2. A closed pipe gives 141 instead.
- Without `--state`, it writes no file.

Of every run with `--state`:

- It starts with just the carried flows. Without `--retune`, it takes them only if they were kept with the same table size and timeouts. That `--retune` lifts this refusal, and that a good STATE isn't refused as damaged, are only tested.
- If there are more carried flows than slots, just the excess is evicted before the first packet, and those are the first in STATE's order.
- If STATE is refused for a long flow, that flow does span longer than the active timeout, and the timeout that's asked for is the shortest that would do.
- It saves only after all the records have been written out, and what it hands to the save is just the kept flows and its own table size and timeouts.
- The exit code is 0, 1 or 3 if the save reported success. Otherwise it's 2, unless a signal, a closed pipe or a panic ended the run.
- It saves or removes no file but STATE, and creates no other but STATE.lock, which it just locks. If STATE is a link, both go by the file that it leads to. The save is the standard library's, which writes a hidden file beside STATE and renames it. If STATE.lock is a link, it's followed, and refusing one that would create a file elsewhere is only tested.

Of the formats:

- Decoding yields every field of a valid header, and rejects any other header whole.
- A decoded header that is encoded again gives the same 50 bytes, though only the tests encode headers.
- A record's line has ten columns, which parse back to its times, addresses, ports, protocol, counts and reason. The addresses parse back to the bytes that the header had.
- A state that is turned into bytes and back is the same state, and is refused if any one byte was changed.

## What's checked as it runs

The standard library's `lru` keeps the flows in order, but claims nothing about that order. So the table checks each flow that it updates or removes, and panics if that flow was passed over. The panic may come after a wrong record has been printed. Given that check, these are proved of a run that finishes:

- Each evicted flow was the least recently seen, counting the carried flows as seen first, in the order that they were loaded.
- A flow is written as soon as a packet shows it to be idle. If time has gone backward, it may wait, but only behind a less recently seen flow that is neither idle nor from the future.

Counters are checked for overflow, which would take 2^63 packets.

## What's only tested

- That the order check never fires, and the order in which idle flows and the final flush are written. The whole command is compared with simple models, on packets in order of time and out of it, and on a file of 300,000 packets.
- That a stopped run exits while its pipe is still open.
- That runs on one STATE give the records of one run, in the same order, and of the joined files. This is tried on random files, with late packets and damage, and on the large one.
- That retuned runs give the records of a simple model, in order, whichever values are left out, on random files and on the large one. Also that a STATE from before `--retune` still opens.
- That a run that is refused, fails or is killed leaves STATE as it should, with a kill, a power cut or a disk error at each step of a save. Also that the lock keeps other runs out, and that a STATE is refused if it's cut short, isn't a state or is a FILE.
- The job: its records, its exit codes and its refusals, and that it replaces no records or metered file. Before and after each command that it runs, it's killed, the command fails or other jobs begin. It isn't tested with a power cut.
- The options' names and defaults, opening FILE, and the exit code for a wrong command line.
- The names of the columns.
- The text on standard error, including the reports of rejected headers, stops and refusals, and the counts of rejected headers, records, reasons and flows.
