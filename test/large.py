#!/usr/bin/env python3
"""Meters a large file with the built program, $PROGRAM, and matches each packet to its record.

The file mixes IPv4 with IPv6 and busy flows with brief ones, and some packets are out of order.
A few headers are damaged, though never two in a row, and the last is cut short.
"""
import collections
import csv
import datetime
import functools
import io
import ipaddress
import pathlib
import random
import subprocess

from large_model import model_endings
from support import HEADER_SIZE, PROGRAM, SECOND, Key, header, run_tests

PACKET_COUNT = 300_000
SLOTS, IDLE, ACTIVE = 2000, 2 * SECOND, 5 * SECOND
EPOCH = datetime.datetime(1970, 1, 1, tzinfo=datetime.timezone.utc)
REJECTION = "flowmeter: rejected the header at byte"

Packet = collections.namedtuple("Packet", "key time length")
Entry = collections.namedtuple("Entry", "header packet")  # A damaged header's packet is None.
Run = collections.namedtuple("Run", "code out err")


def random_key(rng):
    version = rng.choice([4, 6])
    source, destination = (rng.randbytes(4 if version == 4 else 16).rjust(16, b"\0") for _ in "sd")
    return Key(source, destination, rng.randrange(65536), rng.randrange(65536), version, rng.randrange(256))


def random_entries(rng):
    busy, brief = ([random_key(rng) for _ in range(count)] for count in (50, 20_000))
    now = 1_700_000_000 * SECOND
    for index in range(PACKET_COUNT):
        # In a burst the table overflows, and between bursts flows go idle.
        is_burst = index // 30_000 % 2 == 0
        now += rng.randrange(100 if is_burst else 2_000)
        time = now - (rng.randrange(10 * SECOND) if rng.random() < 0.001 else 0)
        packet = Packet(rng.choice(rng.choice([busy, brief])), time, rng.choice([40, 1500, rng.randrange(2**32)]))
        yield Entry(header(*packet), packet)
        if rng.random() < 0.001:
            yield Entry(b"\xff" + rng.randbytes(HEADER_SIZE - 1), None)  # Its time is too late.
    yield Entry(header(*packet)[:-1], None)


def contents_of(entries):
    return b"".join(entry.header for entry in entries)


def packets_of(entries):
    return [entry.packet for entry in entries if entry.packet]


ENTRIES = list(random_entries(random.Random(1)))
CONTENTS, PACKETS = contents_of(ENTRIES), packets_of(ENTRIES)
REJECTED_OFFSETS = [index * HEADER_SIZE for index, entry in enumerate(ENTRIES) if not entry.packet]
FILE_BYTES = sum(packet.length for packet in PACKETS)


def run(*arguments, values=(SLOTS, IDLE, ACTIVE), piped=b""):
    slots, idle, active = values
    options = ["--table-size", f"{slots}", "--idle-timeout", f"{idle}us", "--active-timeout", f"{active}us"]
    done = subprocess.run([PROGRAM, *arguments, *options], input=piped, capture_output=True)
    return Run(done.returncode, done.stdout.decode(), done.stderr.decode())


@functools.cache
def whole_run():
    """One run on the whole file. The first two tests check it, and the others compare with it."""
    pathlib.Path("in").write_bytes(CONTENTS)
    return run("in")


def write_pieces():
    """Rotates the file into a dozen pieces. Returns the packets of each, by its name."""
    cuts = [0, *sorted(random.Random(2).sample(range(PACKET_COUNT), 11)), len(ENTRIES)]
    pieces = {}
    for index, (start, end) in enumerate(zip(cuts, cuts[1:])):
        pathlib.Path(f"piece{index}").write_bytes(contents_of(ENTRIES[start:end]))
        pieces[f"piece{index}"] = packets_of(ENTRIES[start:end])
    return pieces


def records_of(outcome):
    return list(csv.DictReader(io.StringIO(outcome.out)))


def key_of(record):
    source, destination = (ipaddress.ip_address(record[name]) for name in ("source", "destination"))
    return Key(
        source.packed.rjust(16, b"\0"),
        destination.packed.rjust(16, b"\0"),
        int(record["source_port"]),
        int(record["destination_port"]),
        source.version,
        int(record["protocol"]),
    )


def micros(text):
    moment = datetime.datetime.fromisoformat(text.replace("Z", "+00:00"))
    return (moment - EPOCH) // datetime.timedelta(microseconds=1)


def test_each_record_has_the_next_few_packets_of_its_key_and_ends_as_in_the_model():
    queues = collections.defaultdict(collections.deque)
    for key, time, length in PACKETS:
        queues[key].append((time, length))

    endings = model_endings([(PACKETS, SLOTS, IDLE, ACTIVE)])
    for record in records_of(whole_run()):
        key = key_of(record)
        times, lengths = zip(*(queues[key].popleft() for _ in range(int(record["packets"]))))
        assert int(record["bytes"]) == sum(lengths), record
        assert (micros(record["first"]), micros(record["last"])) == (min(times), max(times)), record
        assert max(times) - min(times) <= ACTIVE, record
        assert (key, len(times), record["reason"]) == next(endings), record
    assert not any(queues.values()), "some packets are in no record"


def test_the_rejections_and_the_totals():
    whole = whole_run()
    reasons = collections.Counter(record["reason"] for record in records_of(whole))
    assert whole.code == 1, whole.err
    assert len(reasons) == 4 and reasons["end"] <= SLOTS, reasons
    assert whole.err.splitlines() == [
        *(f"{REJECTION} {at}: its time is after the year 9999" for at in REJECTED_OFFSETS[:-1]),
        f"{REJECTION} {REJECTED_OFFSETS[-1]}: the file ends partway through it",
        f"file:    packets={PACKET_COUNT} bytes={FILE_BYTES} rejected={len(REJECTED_OFFSETS)}",
        f"records: packets={PACKET_COUNT} bytes={FILE_BYTES} count={sum(reasons.values())}",
        "reasons: " + " ".join(f"{name}={reasons[name]}" for name in ("idle", "active", "evicted", "end")),
    ], whole.err


def test_a_pipe_gives_the_same_as_a_file():
    assert run("-", piped=CONTENTS) == whole_run()


def test_nothing_after_a_lost_byte_reaches_the_records_or_the_totals():
    # The whole headers are followed by a copy of the file that has lost its first byte.
    stop, whole = REJECTED_OFFSETS[-1], whole_run()
    stopped = run("-", piped=CONTENTS[:stop] + CONTENTS[1:])
    assert (stopped.code, stopped.out) == (3, whole.out), stopped.err
    assert stopped.err.splitlines()[len(REJECTED_OFFSETS) - 1 :] == [
        *(f"{REJECTION} {at}: its time is after the year 9999" for at in (stop, stop + HEADER_SIZE)),
        f"flowmeter: stopped at byte {stop}, after two rejected headers in a row",
        f"file:    packets={PACKET_COUNT} bytes={FILE_BYTES} rejected={len(REJECTED_OFFSETS) + 1}",
        *whole.err.splitlines()[-2:],
    ], stopped.err


def test_one_run_on_the_pieces_gives_the_records_and_the_totals_of_the_whole():
    together, whole = run(*write_pieces()), whole_run()
    assert (together.code, together.out) == (1, whole.out), together.err
    assert together.err.splitlines()[-3:] == whole.err.splitlines()[-3:], together.err


def test_a_run_for_each_piece_gives_the_records_of_the_whole():
    lines = []
    for argument in *write_pieces(), "--finish":
        alone = run("--state", "state", argument)
        assert alone.code in (0, 1), alone.err
        lines += alone.out.splitlines()[1:]
    assert lines == whole_run().out.splitlines()[1:]


def test_pieces_that_each_have_their_own_values_end_as_in_the_model():
    rng, pieces, runs, records = random.Random(3), write_pieces(), [], []
    for index, (name, packets) in enumerate(pieces.items()):
        # The active timeout only grows, so no retune is refused.
        slots, idle, active = (SLOTS, 100, 2 * SLOTS)[index % 3], rng.randrange(2 * IDLE), (index + 1) * SECOND
        runs.append((packets, slots, idle, active))
        finish = ["--finish"] if index == len(pieces) - 1 else []
        retuned = run("--state", "state", "--retune", name, *finish, values=(slots, idle, active))
        assert retuned.code in (0, 1), retuned.err
        for record in records_of(retuned):
            assert micros(record["last"]) - micros(record["first"]) <= active, record
            records.append(record)

    assert sum(int(record["bytes"]) for record in records) == FILE_BYTES
    endings = [(key_of(record), int(record["packets"]), record["reason"]) for record in records]
    assert endings == list(model_endings(runs))


run_tests(globals())
