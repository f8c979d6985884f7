# Reviews

## 2027-01-07, at db37780

I found no bug in the command itself. I found two in the job for rotated files that README.md tells users to run.

### Bugs

Both use that job, copied as it is, and three files in closed/: 0000.bin, 0001.bin and 0002.bin. Each has one 60-byte packet, from 0.0.0.0, 0.0.0.1 and 0.0.0.2 in turn, 60 s apart. Afterward, run `--finish`, and take its records with those in records/. The right answer is three records of one packet each, since SPEC.md counts each packet in exactly one record.

**1. Two jobs that overlap lose records and count a file twice.** README.md says to run the job each time that the probe closes a file, so one can start while another works through a backlog.

- Input: start a second job when the first has metered 0001.bin and hasn't yet moved it to metered/. To hit that every time, put an `mv` on the first job's PATH that sleeps for a second when it's given closed/0001.bin.
- It did: 0.0.0.0 is in no record, and 0.0.0.1 has `packets` 2 and `bytes` 120. The second job exits with 0. The first exits with 1, and `mv`'s complaint is the only sign. The packets still add up to 3.
- It needs no slow `mv`. With 12 files of 20,000 packets, and a second job started at a random moment during the first, 10 of 30 tries ended with the wrong number of packets, from 239,899 to 241,401 in place of 240,000.

**2. After an interrupted job, the next one does the same, with no warning.**

- Input: at that same moment, send SIGTERM to the job's process group, as a shutdown would. Then run the job again. The right answer is as above, or else a job that refuses to go on.
- It did: 0.0.0.0 is in no record, and 0.0.0.1 has 2 packets. Neither job warns, and the second exits with 0. With the 12 files and SIGTERM at a random moment, 7 of 30 tries ended with the wrong number of packets.
- The records are just as wrong if the move to metered/ fails once, and the job is run again. README.md's limits warn against repeating a killed run, but here the job repeats it unasked, and records that were already in records/ are lost too.

### For the owner to decide

README.md or NOTES.md names each of these. I tried them, and each could hurt a user.

- **A much shorter active timeout is refused on any link that has a long flow** (the open question in NOTES.md). Keep one flow with a packet every 10 s for 10 minutes. `--retune --active-timeout 1m` then exits with 2 and asks for 600s. The ticket's operator who "wants fresher records" still has to cut every flow with `--finish`.
- **A retune that leaves out the table size shrinks the table.** With 100,000 flows kept at `--table-size 200000`, `--retune --idle-timeout 5s` evicts 34,464 and exits with 0. With no FILE, it's easy not to keep that output, and it's the only copy of those records.
- **A missing STATE counts as empty,** even with `--finish`. A mistyped name exits with 0 and writes none of the kept flows.
- **A file that's given twice is counted twice,** with exit code 0. Both bugs above run into this.
- **A file that changes during the run can give a wrong answer with exit code 0.** Added packets are left out, and a file that's rewritten in place at the same size is metered as part old and part new. One that stays shorter fails the run, as it should.
- **Lost bytes can pass.** Losing 50 bytes drops a packet, with exit code 0. Losing one byte of a length turned a 60-byte packet into a record of 15,360 bytes, before the stop.
- **One wrong timestamp cuts flows short.** A packet that's an hour ahead ended every open flow as `idle`. And after a late packet, a live flow was evicted while one that had been idle for 101 s kept its slot.

### What I tried, and found right

- 16,000 runs against a model of my own, on 4,000 series of random files that share a STATE. They mixed retunes, refusals, stops, `--keep-going`, ties, exact timeouts, time going backward, the years 1970 and 9999, odd IPv6 addresses and the largest lengths and table size. Records, their order, exit codes and the `records`, `reasons`, `carried` and `kept` totals all agreed.
- Files of two million packets, with patterned keys, falling times or nothing but zeros, and retunes of two million flows. Each run took about 4 s or less, in the memory that README.md gives.
- A STATE that's cut or changed at each byte, reached through chains of links, or given an odd name. A link, folder or pipe at STATE.lock. Six runs at once on one STATE, 100 times. A kill during a save, after which the next save removed only its own hidden file.
- A FILE that's cut short or renamed over during the run, closed and non-blocking standard streams, several pipes as FILEs, the command piped into itself, and odd values for each option.

### What README.md calls proved

In a scratch copy, I made three slips at once: `--retune` wasn't passed to the loading of STATE, loading returned no flows, and saving wrote only three bytes. `stet prove` still passed. README.md had named only the second as a gap, and now names all three.

## 2027-01-07, at 321261f

A second review, of what the one above didn't try. I too found no bug in the command itself, and one more in README.md's job. The two above are still open.

### Bugs

**3. The job loses records, with no warning, when a file's name comes round again.** README.md asks only for "a name that sorts by time", and its own examples are 0900.bin and 0905.bin, which come back each day. A name with a date and a local time does too, when the clocks go back.

- Input: put 0900.bin in closed/, with a 60-byte packet from 0.0.0.1 and one from 0.0.0.2 60 s later, and run the job. Put the next day's 0900.bin there, with one packet from 0.0.0.3, and run it again. Then run `--finish`.
- The right answer is three records, since SPEC.md counts each packet in exactly one, or else a job that refuses the second file.
- It did: 0.0.0.1 is in no record, and both jobs exit with 0. The first day's records/0900.csv is replaced, and so is metered/0900.bin, so those records can't be made again.

### For the owner to decide

None of these breaks a rule, but each could hurt a user. I saw them all, except where I say otherwise.

- **A file that has lost bytes can still give made-up records all the way to its end, with exit code 1.** That's the fault that the stop was added for. README.md says that a misplaced header may pass, but not that every one may, so that the stop never comes. Take 2,000 TCP packets of 1,000 bytes, 0.1 s apart, from 200 hosts of one /24 to 198.51.100.7, and cut bytes out at offset 5,000. Each case below gives 1,899 false records, and reports only that the last header is cut short. Of the losses of 1 to 49 bytes, it's the only one that isn't stopped.
  - From 192.0.2.x, starting at 2027-01-01T18:08:00Z, lose 9 bytes. The totals say 4.1 TB in place of 2 MB. A byte of the time is read as the IP version, and it's 6 for 71 minutes in every 12.7 days. Starting at noon on 2027-01-07, all 49 losses are stopped.
  - From 192.168.6.x, starting at that noon, lose 28 bytes. The totals say 100 kB. Here the 6 comes from the address.
  - From 192.0.2.x, with a clock that was never set and says 1970, lose 1 byte. The totals say 486 MB.
- **The job exits with 0 after a stopped file,** and moves it to metered/ like any other. With 7 bytes lost near the start, it metered 2 of 100,000 packets, and only standard error said so. Exit code 3 was added so that a job could tell.
- **After README.md's retune, its job fails on every file,** since it gives no options, and the page doesn't say to add them. The message is clear and nothing is lost, but files pile up in closed/.
- **`--finish | head` can throw the kept flows away.** README.md says that `| head` gives 141, which leaves STATE as it was, but that's so only if the records don't fit in the pipe. With 10 flows it exited with 0 and emptied STATE in 20 of 20 tries, with 500 in 15, and with 756 in none.
- **Ending a live pipe's run with SIGTERM, under `--state`, counts carried flows twice.** Those that it had written are still in STATE, and the next run writes them again. Discarding the output loses the pipe's packets instead, since a pipe can't be read again.
- **Two runs can use one set of flows,** if STATE.lock is removed during a run, or STATE has a second name by a hard link. Both exit with 0, and both write the carried flows.
- **A power cut can lose records for good.** A trace shows that STATE is synced and the records aren't, and the job doesn't sync them either. I didn't cut the power.

### What I tried, and found right

- 4,420 runs of the built program with an error or a signal put into one system call after another, on a new STATE, an old one, `--finish` and `--retune`. Each that exited with 0 or 1 had the right records and STATE. Each other left the old STATE, or, if it was killed or crashed, the new one with all its records. Also low limits on open files and on file size.
- 4,000 random runs against the program from before `--retune` (a93e6f6), some on a STATE that it had saved. Output, exit codes and STATE were the same, byte for byte.
- One flow of 4.4 billion packets and over 2^64 bytes, kept in STATE and then finished. A stop at byte 4,500,000,000 of a file. 20,000 FILEs in one run, half of them stopped.
- 50 million packets through a full table, in order and with 30% late. Memory was the same as for 2 million.
- A named pipe whose writer comes late, readers of the output and of the totals that stall for 40 s and 20 s, standard input that's already partly read, and a gzipped file or text as a FILE.
- STATE's folder moved, or STATE replaced by a folder, during a run. STATE's permissions across saves, the longest names, and devices as STATE.
- The job with an empty file, spaces and `*` in names, a folder among the files, and a records/ that can't be written.

I didn't try a second user, or a network file system.
