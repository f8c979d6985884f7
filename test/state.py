#!/usr/bin/env python3
"""Tests --state with the built program, $PROGRAM, for what takes real processes, pipes and links."""
import os
import pathlib
import signal
import struct
import subprocess
import time

PROGRAM = os.environ["PROGRAM"]
FLOWS = 65_536  # A full table, whose records don't fit in a pipe.

# The state isn't below the working folder.
for folder in "states", "work":
    os.mkdir(folder)
state = pathlib.Path("states/s").resolve()
os.chdir("work")


def write_flows(name, sources):
    headers = (struct.pack(">20xI20xBBI", source, 4, 17, 60) for source in sources)
    pathlib.Path(name).write_bytes(b"".join(headers))


def start(*arguments, name=state, **streams):
    pipes = dict.fromkeys(["stdin", "stdout", "stderr"], subprocess.PIPE)
    return subprocess.Popen([PROGRAM, "--state", name, *arguments], **(pipes | streams))


def run(code, *arguments, **options):
    process = start(*arguments, **options)
    out, err = process.communicate(timeout=60)
    assert process.returncode == code, (arguments, process.returncode, err)
    return out, err


def saved():
    return state.read_bytes() if state.exists() else None


def expect_refusal(reason, *arguments, **options):
    before = saved()
    out, err = run(2, *arguments, **options)
    assert out == b"" and b"state" in err and reason in err and saved() == before, err


write_flows("first", range(FLOWS))
write_flows("second", range(FLOWS, 2 * FLOWS))
os.symlink(state, "link")

# All of this holds of a state that is missing, and then of one that has flows.
for _ in range(2):
    before = saved()

    # A run has the lock by the time that it prints the column names.
    with start("-") as holder:
        assert holder.stdout.readline().startswith(b"first,last,")
        for name in state, "link":
            expect_refusal(b"another run is using it", "first", name=name)
        run(0, "first", name=f"{state}2")
        holder.kill()
    assert saved() == before

    with start("first", "second") as unread:
        unread.stdout.close()
        assert unread.wait(timeout=60) == -signal.SIGPIPE  # A shell shows this as 141.
    assert saved() == before

    if os.access("/dev/full", os.W_OK):
        with open("/dev/full", "wb") as full:
            for lost in "stdout", "stderr":
                run(2, "first", **{lost: full})
                assert saved() == before

    # The totals' reader has gone away.
    reader, writer = os.pipe()
    os.close(reader)
    run(2, "first", stderr=writer)
    os.close(writer)
    assert saved() == before

    run(0, "first", name="link")
    assert os.path.islink("link") and saved() != before

expect_refusal(b"it's also a FILE", "link")
with open(state, "rb") as redirected:
    expect_refusal(b"it's also a FILE", "-", stdin=redirected)

# What isn't a state is refused at once, and gets no lock file.
os.mkfifo("pipe")
for name in "first", "pipe", ".", "no/folder":
    expect_refusal(b"can't use", "second", name=name)
assert sorted(os.listdir()) == ["first", "link", "pipe", "second"]

# A link in the lock's place can't make a run create another file.
os.symlink("elsewhere", "planted.lock")
expect_refusal(b"its lock file is a link to a missing file", "first", name="planted")
assert not os.path.exists("elsewhere") and not os.path.exists("planted")
os.remove("planted.lock")
os.symlink("second", "planted.lock")
run(0, "first", name="planted")

# A refusal gives the remembered values in a form that can be given back.
for timeout in "1us", "1001001us", "90m", "99999999h":
    run(0, "first", "--idle-timeout", timeout, name="odd")
    remembered = run(2, "--finish", name="odd")[1].split(b"kept with")[1].split()
    run(0, "--finish", *remembered, name="odd")

# A retune of one timeout leaves a table that's larger than the default as it is.
write_flows("many", range(100_000))
run(0, "many", "--table-size", "200000", name="wide")
totals = run(0, "--retune", "--idle-timeout", "5s", name="wide")[1]
assert b" evicted=0 " in totals and totals.endswith(b" flows=100000\n"), totals

# Whenever a run is killed, the state is the old one, or the new one after all the records.
before = saved()
began = time.monotonic()
records = run(0, "second")[0]
duration = time.monotonic() - began
after = saved()
for step in range(30):
    state.write_bytes(before)
    with open("out", "wb") as out, start("second", stdout=out) as killed:
        time.sleep(duration * step / 25)
        killed.kill()
    assert saved() == before or (saved() == after and pathlib.Path("out").read_bytes() == records)

# The next save clears away any part of a new state that a killed run left.
run(0, "--finish")
assert sorted(os.listdir(state.parent)) == ["s", "s.lock", "s2", "s2.lock"]
