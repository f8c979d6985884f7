# flowmeter

flowmeter is for network operators who can't keep full traffic captures. It reads the packet headers that a probe has written to a file, and writes one line of CSV, a *record*, for each flow. A flow is the packets that share an IP version, a protocol, and source and destination addresses and ports. The open flows are held in a table of fixed size, and each packet is counted in exactly one record.

## Metering a file

This builds the program, makes up a file of three packets and meters it:

```sh
stet build -o out/flowmeter
python3 - > out/sample.bin <<'END'
import socket, struct, sys
source, destination = (bytes(12) + socket.inet_aton(a) for a in ("192.0.2.1", "198.51.100.7"))
for second, length in (0, 60), (1, 1500), (60, 40):
    time = (1_700_000_000 + second) * 1_000_000
    sys.stdout.buffer.write(struct.pack(">Q16s16sHHBBI", time, source, destination, 50000, 443, 4, 6, length))
END
out/flowmeter out/sample.bin
```

The records go to standard output, and the three lines of totals to standard error:

```text
first,last,source,source_port,destination,destination_port,protocol,packets,bytes,reason
2023-11-14T22:13:20.000000Z,2023-11-14T22:13:21.000000Z,192.0.2.1,50000,198.51.100.7,443,6,2,1560,idle
2023-11-14T22:14:20.000000Z,2023-11-14T22:14:20.000000Z,192.0.2.1,50000,198.51.100.7,443,6,1,40,end
file:    packets=3 bytes=1600 rejected=0
records: packets=3 bytes=1600 count=2
reasons: idle=1 active=0 evicted=0 end=1
```

For real use, build it with `stet release -o out/flowmeter`, which also runs the proofs and the tests. These are its options, with their defaults:

    out/flowmeter [--table-size 65536] [--idle-timeout 15s] [--active-timeout 30m] [--keep-going]
                  [--state STATE [--retune] [--finish]] FILE...

Several FILEs are read in the order given. They share one table and one set of totals, so a flow goes on from one to the next. A FILE of `-` is standard input, and has to be the only one.

| Reason | The record was written because |
|-|-|
| `idle` | the flow had no packets for longer than the idle timeout |
| `active` | its next packet would have made it span longer than the active timeout, and so starts a new record |
| `evicted` | the table had no room, and this flow was the least recently seen |
| `end` | the last file ended and the run keeps no flows, or a damaged file was stopped |

| Exit code | Meaning |
|-:|-|
| 0 | Every header was metered. |
| 1 | Some headers were rejected and skipped. |
| 2 | The command line was wrong, STATE was refused, or reading or writing failed. This outranks 1 and 3. |
| 3 | A damaged file was stopped. |
| 141 | The output's reader went away while the run was still writing. |

## The file's layout

A file is a run of 50-byte headers, with nothing before or between them. Numbers are unsigned and big-endian.

| Offset | Size | Field |
|-:|-:|-|
| 0 | 8 | time, in microseconds since the start of 1970 in UTC |
| 8 | 16 | source address. For IPv4, 12 zero bytes and then the address |
| 24 | 16 | destination address, likewise |
| 40 | 2 | source port |
| 42 | 2 | destination port |
| 44 | 1 | IP version, 4 or 6 |
| 45 | 1 | protocol |
| 46 | 4 | length of the packet in bytes |

A header is rejected if it is cut short, has another IP version, has an IPv4 address of more than 32 bits, or has a time after the year 9999. It's skipped, and reported with its offset, and with its file's name if there are several.

**Two rejected headers in a row stop their file,** because that's how a file looks once it has lost bytes. The rest of that file isn't read, all the open flows are written as `end`, and the run goes on with any next FILE. `--keep-going` turns the stop off. Use it only if the damage moved nothing, as with a block of zeros, since headers that are read from the wrong place can make up records.

## Carrying flows from run to run

With `--state STATE`, a run starts with the flows in the file STATE, and keeps its open flows there instead of writing them. `--finish` writes them as `end`, and needs no FILE. However the files are shared among runs with the same options, the records are those of one run on them all. Two more lines of totals count the flows that the run started with, `carried`, and those that it left, `kept`.

A run that exits with 0, 1 or 3 has saved STATE. One that exits with 2 or 141 has left it as it was, so discard its output and repeat it.

A STATE is refused if it's damaged, isn't a state, is also a FILE or is in use by another run. Runs lock the empty file STATE.lock, which stays afterward, belongs to the first user and mustn't be a link to a missing file. A killed run doesn't keep the lock.

STATE remembers its table size and timeouts. While it holds flows, a run with other values is refused, and its message gives the options to use. **To change the values, add `--retune`,** with or without a FILE. A value that you leave out then stays as STATE remembers it, even if STATE has no flows. Without `--retune`, one that you leave out is the default.

- A smaller table evicts the least recently seen flows at once, until the rest fit, so keep the output of a retune.
- A new timeout ends no flow until a packet comes.
- A shorter active timeout is refused if a kept flow already spans longer. Use the timeout that the message gives, or `--finish` first.

## The job for rotated files

[job.sh](job.sh) meters a probe's files as they're closed, and carries the flows in meter.state. It needs `flock` and GNU coreutils, and runs in a folder that has out/flowmeter. Have the probe move each file into closed/, under a name that sorts by time and never repeats, and then run the job. This goes on from the example above:

```sh
mkdir -p closed
cp out/sample.bin closed/20231114T221320Z.bin
sh job.sh
sh job.sh --finish
cat records/*.csv
```

The job writes the records of closed/NAME.bin to records/NAME.csv, and moves the file to metered/. It exits as the command does, and names any file that was stopped.

Run `sh job.sh --finish` when the probe is shut down. To change a value, even before the first file, run `sh job.sh --retune --idle-timeout 5s` or the like, and later jobs will go by it. Both first meter the waiting files, and go no further if that fails. Their records get a name that sorts last, so records/*.csv has all the records in order. Don't finish meter.state by hand, which would cut short the flows that go on in closed/.

- **Jobs may overlap.** A job waits for any other job or run on meter.state.
- **A job may be ended at any moment,** even by SIGKILL. The next one puts things right from meter.state.job/, records/.part and metered/.part, so leave those alone.
- **A file is refused if records/ or metered/ already has its name.** It and the later files stay in closed/. Remove it if it's a copy, or else give it a new name that sorts in its turn.

## Limits

Of the input:

- **Damage can pass as valid,** since a header has no checksum. After lost bytes, every misplaced header may pass, so that no stop comes. In one trial, losing 9 bytes made 2 MB of traffic into 4.1 TB, with exit code 1. A changed byte, or the loss of a multiple of 50 bytes, may even give exit code 0.
- **A file that's given twice is counted twice,** in one run or in two. The job notices a copy only by its name.
- **Timestamps are trusted.** They may go backward, but one from far in the future may end every open flow as `idle`. Merging probes whose clocks differ may split flows into more records.
- **A file is read up to the size that it had when it was opened.** Packets that are added later are left out, with no warning.

Of a run:

- **Memory grows with the flows in the table,** by roughly 340 bytes each, or twice that after time has gone back by more than the idle timeout. `--state` adds up to about 180 bytes for each.
- **Ctrl-C and SIGTERM end a run at once,** with no totals and no records for the open flows. To get those from a live pipe, end its writer.

Of STATE:

- **A missing STATE counts as empty, even with `--finish`.** So a run with a mistyped name succeeds, and writes none of the kept flows.
- **`| head` can throw records away.** If the run has written everything before the reader goes, it succeeds. With ten flows, `--finish | head -3` exits with 0 and empties STATE.
- **A signal to a live pipe's run leaves flows in STATE that it had already written,** so the next run writes them again.
- **A killed run may or may not have saved STATE,** though it leaves a whole one. It may also leave a hidden file beside it, which the next save removes. To be able to repeat such a run, work on a copy of STATE, as the job does.
- **The lock can be got around,** by a hard link to STATE or by removing STATE.lock during a run. Two runs can then write the same flows.
- **A power cut can lose records that STATE no longer has,** since the command doesn't sync them to disk. The job does.

## What's proved

These hold of one run of the command, for every input and every choice of options. The proofs trust Stet's standard library, and assume that no FILE changes during the run. It isn't proved that a run finishes, or that it never panics. The carried flows are whichever ones were loaded from STATE.

In a run that finishes:

- The FILEs are read in order, each to its end or, without `--keep-going`, to its first two rejected headers in a row. Each header up to there is counted once, as a packet or as rejected.
- Each packet and each carried flow is in exactly one printed record or kept flow, with the same addresses, ports and protocol. Its counts and times are those of what went into it. So `carried` plus `file` equals `records` plus `kept`, in packets and in bytes.
- The output is the column names and a line for each record, and all of it has been written out.
- No flow outlasts a stop, and none is kept without `--state` or with `--finish`. A run that keeps flows writes none as `end` unless a file was stopped.
- The exit code is 2 if writing the totals or saving STATE fails, and otherwise 0, 1 or 3 as in the table above.

In every run:

- The table size, the timeouts and `--keep-going` are those of the command line. A value that's left out is the default, or with `--retune` that of any STATE that was loaded.
- The table never holds more flows than its size, and no record spans longer than the active timeout.
- A flow is ended only if the reason in its record is true, going by the time of the packet being read. A packet never joins a flow that it's more than the idle timeout away from.
- After a stop, no more of that file is asked for.
- Once opening a FILE, reading it or writing the records has failed, the open flows aren't written, no totals are printed and STATE isn't saved. The exit code is 2, unless a closed pipe has ended the run.
- No file is written but STATE, through the standard library's save, and STATE.lock. Without `--state`, none is.

In every run with `--state`:

- It starts with just the carried flows. Without `--retune`, they were kept with the same values. If they outnumber the slots, just the excess is evicted before the first packet, from the start of STATE's order.
- If STATE is refused for a long flow, that flow is too long, and the timeout that's asked for is the shortest that would do.
- It saves only after all the records have been written out, and hands the save just the kept flows and its own values. It exits with 0, 1 or 3 only if the save reported success.

Of the formats:

- Decoding yields every field of a valid header, and rejects any other header whole. Encoding it again gives the same 50 bytes.
- A record's line parses back to its times, addresses, ports, protocol, counts and reason.
- A state that is turned into bytes and back is the same state, and is refused if any one byte was changed.

## What's checked as it runs

The standard library's `lru` claims nothing about its order, so the table checks that order as it goes. It panics if a flow was passed over, though perhaps after a wrong record has been printed. Given that check, it's proved of a run that finishes that each evicted flow was the least recently seen. It's also proved that a flow is written as soon as a packet shows it to be idle, except that if time has gone backward, it may wait behind a less recently seen flow that is still live.

Counters are checked for overflow, which would take 2^63 packets.

## What's only tested

`stet test --scripts` runs the tests, which cover these:

- The records come in the right order, and the order check never fires. The command is compared with simple models, on late packets, on retunes and on a file of 300,000 packets.
- A save puts the right bytes on the disk, and the next run loads the same flows and values, even from an earlier version. So runs that share a STATE give the records of one run.
- A run that is refused, fails or is killed leaves STATE as it should, with a kill, a power cut or a disk error at each step of a save.
- The lock keeps other runs out, a STATE is refused when it should be and not otherwise, and a link at STATE.lock creates no other file.
- The job gives the right records, exit codes and refusals, and replaces no file. Before and after each command that it runs, it's killed, the command fails or other jobs begin. It isn't tested with a power cut.
- A stopped run exits while its pipe is still open.
- The options, their defaults, the columns' names and the text on standard error are right, including its counts of rejected headers, records, reasons and flows.

## Where things are

In src/, main.stet has the exit codes and the claims about the whole program. metering.stet passes the files' packets to meter.stet, which decides when each flow ends, and state_run.stet loads and saves STATE around that. A module's `_terms` file defines the words that its claims use. The .tests files are named for their subjects, and samples.tests has what they're all made of. The scripts in test/ run the built program and the job. [NOTES.md](NOTES.md) has the finer rules.
