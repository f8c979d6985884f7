# Reviews

## 2027-01-07, at db37780

I found no bug in the command itself. I found two in the job for rotated files that README.md tells users to run.

### Bugs

Both use that job, copied as it is, and three files in closed/: 0000.bin, 0001.bin and 0002.bin. Each has one 60-byte packet, from 0.0.0.0, 0.0.0.1 and 0.0.0.2 in turn, 60 s apart. Afterward, run `--finish`, and take its records with those in records/. The right answer is three records of one packet each, since SPEC.md counts each packet in exactly one record.

**1. Two jobs that overlap lose records and count a file twice.** README.md says to run the job each time that the probe closes a file, so one can start while another works through a backlog.

- Input: start a second job when the first has metered 0001.bin and hasn't yet moved it to metered/. To hit that every time, put an `mv` on the first job's PATH that sleeps for a second when it's given closed/0001.bin.
- It did: 0.0.0.0 is in no record, and 0.0.0.1 has `packets` 2 and `bytes` 120. The second job exits with 0. The first exits with 1, and `mv`'s complaint is the only sign. The packets still add up to 3.
- It needs no slow `mv`. With 12 files of 20,000 packets, and a second job started at a random moment during the first, 10 of 30 tries ended with the wrong number of packets, from 239,899 to 241,401 in place of 240,000.

**2. After an interrupted job, the next one does the same, with no warning.**

- Input: at that same moment, send SIGTERM to the job's process group, as a shutdown would. Then run the job again. The right answer is as above, or else a job that refuses to go on.
- It did: 0.0.0.0 is in no record, and 0.0.0.1 has 2 packets. Neither job warns, and the second exits with 0. With the 12 files and SIGTERM at a random moment, 7 of 30 tries ended with the wrong number of packets.
- The records are just as wrong if the move to metered/ fails once, and the job is run again. README.md's limits warn against repeating a killed run, but here the job repeats it unasked, and records that were already in records/ are lost too.

### For the owner to decide

README.md or NOTES.md names each of these. I tried them, and each could hurt a user.

- **A much shorter active timeout is refused on any link that has a long flow** (the open question in NOTES.md). Keep one flow with a packet every 10 s for 10 minutes. `--retune --active-timeout 1m` then exits with 2 and asks for 600s. The ticket's operator who "wants fresher records" still has to cut every flow with `--finish`.
- **A retune that leaves out the table size shrinks the table.** With 100,000 flows kept at `--table-size 200000`, `--retune --idle-timeout 5s` evicts 34,464 and exits with 0. With no FILE, it's easy not to keep that output, and it's the only copy of those records.
- **A missing STATE counts as empty,** even with `--finish`. A mistyped name exits with 0 and writes none of the kept flows.
- **A file that's given twice is counted twice,** with exit code 0. Both bugs above run into this.
- **A file that changes during the run can give a wrong answer with exit code 0.** Added packets are left out, and a file that's rewritten in place at the same size is metered as part old and part new. One that stays shorter fails the run, as it should.
- **Lost bytes can pass.** Losing 50 bytes drops a packet, with exit code 0. Losing one byte of a length turned a 60-byte packet into a record of 15,360 bytes, before the stop.
- **One wrong timestamp cuts flows short.** A packet that's an hour ahead ended every open flow as `idle`. And after a late packet, a live flow was evicted while one that had been idle for 101 s kept its slot.

### What I tried, and found right

- 16,000 runs against a model of my own, on 4,000 series of random files that share a STATE. They mixed retunes, refusals, stops, `--keep-going`, ties, exact timeouts, time going backward, the years 1970 and 9999, odd IPv6 addresses and the largest lengths and table size. Records, their order, exit codes and the `records`, `reasons`, `carried` and `kept` totals all agreed.
- Files of two million packets, with patterned keys, falling times or nothing but zeros, and retunes of two million flows. Each run took about 4 s or less, in the memory that README.md gives.
- A STATE that's cut or changed at each byte, reached through chains of links, or given an odd name. A link, folder or pipe at STATE.lock. Six runs at once on one STATE, 100 times. A kill during a save, after which the next save removed only its own hidden file.
- A FILE that's cut short or renamed over during the run, closed and non-blocking standard streams, several pipes as FILEs, the command piped into itself, and odd values for each option.

### What README.md calls proved

In a scratch copy, I made three slips at once: `--retune` wasn't passed to the loading of STATE, loading returned no flows, and saving wrote only three bytes. `stet prove` still passed. README.md had named only the second as a gap, and now names all three.
