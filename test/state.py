#!/usr/bin/env python3
"""Tests --state with the built program, $PROGRAM, for what takes real processes, pipes and links."""
import os
import pathlib
import signal
import subprocess
import tempfile
import time

from support import PROGRAM, one_from_each, run_tests

FLOWS = 65_536  # A full table, whose records don't fit in a pipe.
FILES = {"first": one_from_each(range(FLOWS)), "second": one_from_each(range(FLOWS, 2 * FLOWS))}


def write_files():
    for name, contents in FILES.items():
        pathlib.Path(name).write_bytes(contents)


def new_state(has_flows):
    """Writes FILES, and returns the path of a state that is missing or has the flows of `first`.

    The state has a folder of its own, which isn't below the working one.
    """
    write_files()
    state = pathlib.Path(tempfile.mkdtemp(dir="..")).resolve() / "s"
    if has_flows:
        run(0, state, "first")
    return state


def missing_and_full_states():
    return [new_state(has_flows=False), new_state(has_flows=True)]


def link_to(state):
    """Makes a link to the state in the working folder, and returns its name."""
    link = pathlib.Path("link")
    link.unlink(missing_ok=True)
    link.symlink_to(state)
    return link


def saved(state):
    """The state's bytes, or None if it isn't a file."""
    return state.read_bytes() if state.is_file() else None


def start(state, *arguments, **streams):
    pipes = dict.fromkeys(["stdin", "stdout", "stderr"], subprocess.PIPE)
    return subprocess.Popen([PROGRAM, "--state", state, *arguments], **(pipes | streams))


def run(code, state, *arguments, **streams):
    """Checks a run's exit code, and returns its standard output and its standard error."""
    process = start(state, *arguments, **streams)
    out, err = process.communicate(timeout=60)
    assert process.returncode == code, (arguments, process.returncode, err)
    return out, err


def expect_refusal(reason, state, *arguments, **streams):
    before = saved(state)
    out, err = run(2, state, *arguments, **streams)
    assert out == b"" and b"state" in err and reason in err and saved(state) == before, err


def test_a_run_keeps_others_from_its_state_until_it_is_killed():
    for state in missing_and_full_states():
        before = saved(state)
        with start(state, "-") as holder:
            # A run has the lock by the time that it prints the column names.
            assert holder.stdout.readline().startswith(b"first,last,")
            for name in state, link_to(state):
                expect_refusal(b"another run is using it", name, "first")
            run(0, state.with_name("s2"), "first")
            holder.kill()
        assert saved(state) == before

        run(0, state, "first")
        assert sorted(os.listdir(state.parent)) == ["s", "s.lock", "s2", "s2.lock"]


def test_the_state_stays_if_the_reader_of_the_records_goes_away():
    for state in missing_and_full_states():
        before = saved(state)
        with start(state, "first", "second") as unread:
            unread.stdout.close()
            assert unread.wait(timeout=60) == -signal.SIGPIPE  # A shell shows this as 141.
        assert saved(state) == before


def test_the_state_stays_if_the_reader_of_the_totals_goes_away():
    for state in missing_and_full_states():
        before = saved(state)
        reader, writer = os.pipe()
        os.close(reader)
        run(2, state, "first", stderr=writer)
        os.close(writer)
        assert saved(state) == before


def test_the_state_stays_if_the_records_or_the_totals_go_to_a_full_disk():
    if not os.access("/dev/full", os.W_OK):
        return
    for state in missing_and_full_states():
        before = saved(state)
        with open("/dev/full", "wb") as full:
            for lost in "stdout", "stderr":
                run(2, state, "first", **{lost: full})
                assert saved(state) == before


def test_a_state_is_saved_where_its_link_leads():
    for state in missing_and_full_states():
        before, link = saved(state), link_to(state)
        run(0, link, "first")
        assert link.is_symlink() and saved(state) != before
        assert sorted(os.listdir()) == ["first", "link", "second"]


def test_a_state_is_refused_as_a_file_by_any_name():
    state = new_state(has_flows=True)
    expect_refusal(b"it's also a FILE", state, link_to(state))
    with open(state, "rb") as redirected:
        expect_refusal(b"it's also a FILE", state, "-", stdin=redirected)


def test_what_is_not_a_state_is_refused_at_once_and_gets_no_lock_file():
    write_files()
    os.mkfifo("pipe")
    for name in "first", "pipe", ".", "no/folder":
        expect_refusal(b"can't use", pathlib.Path(name), "second")
    assert sorted(os.listdir()) == ["first", "pipe", "second"]


def test_a_link_in_the_place_of_the_lock_creates_no_other_file():
    state = new_state(has_flows=False)
    lock = state.with_name("s.lock")
    lock.symlink_to("elsewhere")
    expect_refusal(b"its lock file is a link to a missing file", state, "first")
    assert os.listdir(state.parent) == ["s.lock"]

    lock.unlink()
    lock.symlink_to(os.path.abspath("second"))
    run(0, state, "first")


def test_a_refusal_gives_the_remembered_values_in_a_form_that_can_be_given_back():
    state = new_state(has_flows=False)
    for timeout in "1us", "1001001us", "90m", "99999999h":
        run(0, state, "first", "--idle-timeout", timeout)
        remembered = run(2, state, "--finish")[1].split(b"kept with")[1].split()
        run(0, state, "--finish", *remembered)


def test_a_retune_of_one_timeout_leaves_a_table_that_is_larger_than_the_default():
    pathlib.Path("many").write_bytes(one_from_each(range(100_000)))
    run(0, "wide", "many", "--table-size", "200000")
    totals = run(0, "wide", "--retune", "--idle-timeout", "5s")[1]
    assert b" evicted=0 " in totals and totals.endswith(b" flows=100000\n"), totals


def test_a_killed_run_leaves_the_old_state_or_the_new_one_after_all_the_records():
    state = new_state(has_flows=True)
    before = saved(state)
    began = time.monotonic()
    records = run(0, state, "second")[0]
    duration = time.monotonic() - began
    after = saved(state)
    for step in range(30):
        state.write_bytes(before)
        with open("out", "wb") as out, start(state, "second", stdout=out) as killed:
            time.sleep(duration * step / 25)
            killed.kill()
        assert saved(state) == before or (saved(state) == after and pathlib.Path("out").read_bytes() == records)

    # The next save clears away any part of a new state that a killed run left.
    run(0, state, "--finish")
    assert sorted(os.listdir(state.parent)) == ["s", "s.lock"]


run_tests(globals())
