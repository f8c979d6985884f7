#!/usr/bin/env python3
"""Meters a large file with the built program, $PROGRAM, and matches each packet to its record.

The file is written here from the documented layout, so this also checks the program's reading of
it. It mixes IPv4 with IPv6 and busy flows with brief ones, and some packets are out of order.
A few headers are damaged, though never two in a row, and the last is cut short.
The order of the records and their reasons are compared with a model of the rules in NOTES.md.
"""
import collections
import csv
import datetime
import io
import ipaddress
import os
import random
import struct
import subprocess

PACKETS = 300_000
SLOTS = 2000
SECOND = 1_000_000
IDLE, ACTIVE = 2 * SECOND, 5 * SECOND
LAYOUT = struct.Struct(">Q16s16sHHBBI")
EPOCH = datetime.datetime(1970, 1, 1, tzinfo=datetime.timezone.utc)
REJECTION = "flowmeter: rejected the header at byte"
rng = random.Random(1)


def random_key():
    version = rng.choice([4, 6])
    source, destination = (rng.randbytes(4 if version == 4 else 16).rjust(16, b"\0") for _ in "sd")
    return source, destination, rng.randrange(65536), rng.randrange(65536), version, rng.randrange(256)


def write_file(path):
    """Returns the packets in order as (key, time, length), and the offsets of the bad headers."""
    busy, brief = ([random_key() for _ in range(count)] for count in (50, 20_000))
    packets, rejected = [], []
    now = 1_700_000_000 * SECOND
    with open(path, "wb") as file:
        for index in range(PACKETS):
            # In a burst the table overflows, and between bursts flows go idle.
            is_burst = index // 30_000 % 2 == 0
            now += rng.randrange(100 if is_burst else 2_000)
            time = now - (rng.randrange(10 * SECOND) if rng.random() < 0.001 else 0)
            key = rng.choice(rng.choice([busy, brief]))
            length = rng.choice([40, 1500, rng.randrange(2**32)])
            file.write(LAYOUT.pack(time, *key, length))
            packets.append((key, time, length))
            if rng.random() < 0.001:
                rejected.append(file.tell())
                file.write(b"\xff" + rng.randbytes(LAYOUT.size - 1))  # Its time is too late.
        rejected.append(file.tell())
        file.write(LAYOUT.pack(time, *key, length)[:-1])
    return packets, rejected


def model_endings(runs):
    """Yields the key, the number of packets and the reason of each record, in order.

    Each of `runs` is its packets, its table size and its two timeouts.
    """
    flows = collections.OrderedDict()  # The times of each open flow, least recently seen first.

    def end(key, reason):
        return key, len(flows.pop(key)), reason

    for packets, slots, idle, active in runs:
        while len(flows) > slots:
            yield end(next(iter(flows)), "evicted")
        for key, time, _ in packets:
            while flows:
                due = next(iter(flows))
                if max(flows[due]) > time:  # A flow from the future keeps no other waiting.
                    due = min(flows, key=lambda other: max(flows[other]))
                if time - max(flows[due]) <= idle:
                    break
                yield end(due, "idle")
            if key in flows:
                first, last = min(flows[key]), max(flows[key])
                if not first - idle <= time <= last + idle:
                    yield end(key, "idle")
                elif not last - active <= time <= first + active:
                    yield end(key, "active")
            elif len(flows) == slots:
                yield end(next(iter(flows)), "evicted")
            flows.setdefault(key, []).append(time)
            flows.move_to_end(key)
    for key in list(flows):
        yield end(key, "end")


def key_of(record):
    source, destination = (ipaddress.ip_address(record[name]) for name in ("source", "destination"))
    return (
        source.packed.rjust(16, b"\0"),
        destination.packed.rjust(16, b"\0"),
        int(record["source_port"]),
        int(record["destination_port"]),
        source.version,
        int(record["protocol"]),
    )


def micros(text):
    moment = datetime.datetime.fromisoformat(text.replace("Z", "+00:00"))
    return (moment - EPOCH) // datetime.timedelta(microseconds=1)


packets, rejected = write_file("in")
file_bytes = sum(length for _, _, length in packets)
options = ["--table-size", f"{SLOTS}", "--idle-timeout", f"{IDLE}us", "--active-timeout", f"{ACTIVE}us"]
run = subprocess.run([os.environ["PROGRAM"], "in", *options], capture_output=True, text=True)
assert run.returncode == 1, run.stderr

# Each record has to account for exactly the next few packets of its key.
queues = collections.defaultdict(collections.deque)
for key, time, length in packets:
    queues[key].append((time, length))

reasons = collections.Counter()
endings = model_endings([(packets, SLOTS, IDLE, ACTIVE)])
for record in csv.DictReader(io.StringIO(run.stdout)):
    key = key_of(record)
    queue = queues[key]
    times, lengths = zip(*(queue.popleft() for _ in range(int(record["packets"]))))
    assert int(record["bytes"]) == sum(lengths), record
    assert (micros(record["first"]), micros(record["last"])) == (min(times), max(times)), record
    assert max(times) - min(times) <= ACTIVE, record
    assert (key, len(times), record["reason"]) == next(endings), record
    reasons[record["reason"]] += 1

assert not any(queues.values()), "some packets are in no record"
assert len(reasons) == 4 and reasons["end"] <= SLOTS, reasons
assert run.stderr.splitlines() == [
    *(f"{REJECTION} {at}: its time is after the year 9999" for at in rejected[:-1]),
    f"{REJECTION} {rejected[-1]}: the file ends partway through it",
    f"file:    packets={PACKETS} bytes={file_bytes} rejected={len(rejected)}",
    f"records: packets={PACKETS} bytes={file_bytes} count={sum(reasons.values())}",
    "reasons: " + " ".join(f"{name}={reasons[name]}" for name in ("idle", "active", "evicted", "end")),
], run.stderr

# A pipe delivers the same file in other pieces.
with open("in", "rb") as file:
    contents = file.read()
command = [os.environ["PROGRAM"], "-", *options]
piped = subprocess.run(command, input=contents, capture_output=True)
assert (piped.returncode, piped.stdout.decode(), piped.stderr.decode()) == (1, run.stdout, run.stderr)

# Here the whole headers are followed by a copy of the file that has lost its first byte. None of
# that copy may reach the records or the totals.
stopped = subprocess.run(command, input=contents[: rejected[-1]] + contents[1:], capture_output=True)
assert (stopped.returncode, stopped.stdout.decode()) == (3, run.stdout), stopped.stderr
assert stopped.stderr.decode().splitlines()[len(rejected) - 1 :] == [
    *(f"{REJECTION} {rejected[-1] + at}: its time is after the year 9999" for at in (0, LAYOUT.size)),
    f"flowmeter: stopped at byte {rejected[-1]}, after two rejected headers in a row",
    f"file:    packets={PACKETS} bytes={file_bytes} rejected={len(rejected) + 1}",
    *run.stderr.splitlines()[-2:],
], stopped.stderr

# The file is rotated into pieces, which are metered in one run, and then in a run each.
cuts = [0, *sorted(rng.randrange(PACKETS) * LAYOUT.size for _ in range(11)), len(contents)]
pieces = [f"piece{index}" for index in range(len(cuts) - 1)]
for name, start, end in zip(pieces, cuts, cuts[1:]):
    with open(name, "wb") as file:
        file.write(contents[start:end])

together = subprocess.run([os.environ["PROGRAM"], *pieces, *options], capture_output=True, text=True)
assert (together.returncode, together.stdout) == (1, run.stdout), together.stderr
assert together.stderr.splitlines()[-3:] == run.stderr.splitlines()[-3:], together.stderr

lines = []
for argument in *pieces, "--finish":
    command = [os.environ["PROGRAM"], "--state", "state", argument, *options]
    alone = subprocess.run(command, capture_output=True, text=True)
    assert alone.returncode in (0, 1), alone.stderr
    lines += alone.stdout.splitlines()[1:]
assert lines == run.stdout.splitlines()[1:]

# Each piece is metered with its own values. The active timeout only grows, so none is refused.
runs, records, start = [], [], 0
for index, name in enumerate(pieces):
    size = cuts[index + 1] - cuts[index]
    count = -(-size // LAYOUT.size) - sum(cuts[index] <= at < cuts[index + 1] for at in rejected)
    slots, idle, active = (SLOTS, 100, 2 * SLOTS)[index % 3], rng.randrange(2 * IDLE), (index + 1) * SECOND
    runs.append((packets[start : start + count], slots, idle, active))
    start += count
    values = ["--table-size", f"{slots}", "--idle-timeout", f"{idle}us", "--active-timeout", f"{active}us"]
    finish = ["--finish"] if name == pieces[-1] else []
    command = [os.environ["PROGRAM"], "--state", "state", "--retune", name, *values, *finish]
    retuned = subprocess.run(command, capture_output=True, text=True)
    assert retuned.returncode in (0, 1), retuned.stderr
    for record in csv.DictReader(io.StringIO(retuned.stdout)):
        assert micros(record["last"]) - micros(record["first"]) <= active, record
        records.append(record)
assert sum(int(record["bytes"]) for record in records) == file_bytes
assert [(key_of(r), int(r["packets"]), r["reason"]) for r in records] == list(model_endings(runs))
