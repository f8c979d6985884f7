#!/usr/bin/env python3
"""Tests that the job for rotated files may be ended at any moment."""
import os
import random
import re
import signal
import subprocess
import time

from job_files import LINKED_FILES, REJECTED, THREE_FILES, TWO_FILES, packet
from job_site import (
    Site, by_hand, expect_exit, for_each, just_before_the_second_file_is_moved, kill, let_run, one_run,
)
from support import PROGRAM, run_tests


def test_an_interrupted_job():
    site = Site(THREE_FILES)
    with site.paused(just_before_the_second_file_is_moved()) as job:
        os.killpg(job.pid, signal.SIGTERM)
        expect_exit(job, -signal.SIGTERM)
    site.run(0)
    assert site.finish() == one_run(THREE_FILES.values())


def test_a_job_may_be_ended_at_any_moment():
    def check(ending, index, moment):
        site = Site(TWO_FILES)
        with site.paused(index) as job:
            if ending == "killed":
                kill(job)
            elif ending == "failed":
                (site.path / "failing").touch()
            else:
                job.kill()  # Its command is left to go on, as the next job begins.
                following = site.start()
                let_run(following)
        if ending == "failed":
            expect_exit(job, 2)
        elif ending == "orphaned":
            expect_exit(job, -signal.SIGKILL)
            expect_exit(following, 0)

        site.close("0002.bin", LINKED_FILES["0002.bin"])
        site.run(0)
        site.expect_done(LINKED_FILES, expected)

    expected, moments = one_run(LINKED_FILES.values()), list(enumerate(Site(TWO_FILES).moments(0)))
    for_each(((ending, *moment) for ending in ("killed", "failed", "orphaned") for moment in moments), check)


def test_a_move_to_another_disk_may_be_cut_short():
    def check(size):
        site = Site(THREE_FILES)
        with site.paused(index) as job:
            kill(job)
        target = site.path / (site.path / "moments").read_text().split()[-1]
        (target / "0001.bin" if target.is_dir() else target).write_bytes(THREE_FILES["0001.bin"][:size])
        site.run(0)
        site.expect_done(THREE_FILES, one_run(THREE_FILES.values()))

    index = just_before_the_second_file_is_moved()
    for_each([(0,), (20,), (50,)], check)


def test_the_note_of_an_earlier_job_sh_is_still_understood():
    # This is what a job left if it was ended just after its run counted.
    name, contents = "0000\n", packet(1, 0) + packet(2, 60) + REJECTED
    site = Site({f"{name}.bin": contents})
    for folder in "records", "meter.state.job":
        (site.path / folder).mkdir()
    command = [PROGRAM, "--state", "meter.state", f"closed/{name}.bin"]
    (site.path / "records/.part").write_bytes(subprocess.run(command, cwd=site.path, capture_output=True).stdout)
    checksum = subprocess.run(["cksum"], input=contents, capture_output=True, check=True).stdout
    (site.path / "meter.state.job/note").write_bytes(b"1\n" + checksum + f"{name}.csv\n".encode())

    site.run(1)
    site.expect_done({f"{name}.bin": contents}, one_run([contents]))


def test_a_name_may_come_round_again_after_a_job_was_ended():
    def check(index, _):
        site = Site({"0900.bin": first_day})
        with site.paused(index) as job:
            kill(job)

        # If the first file is still in closed/, the probe replaces it.
        metered = site.files("metered")
        site.close("0900.bin", next_day)
        following = site.start()
        err = following.communicate(timeout=60)[1]
        if site.files("closed"):
            assert following.returncode == 2 and "refused closed/0900.bin" in err, err
            assert site.files("closed") == {"0900.bin": next_day}
            assert site.files("metered") == metered or site.files("metered") == {"0900.bin": first_day}
            (site.path / "closed/0900.bin").unlink()
            assert site.finish() == one_run([first_day])
        else:
            assert following.returncode == 0 and metered == {}, err
            site.expect_done({"0900.bin": next_day}, one_run([next_day]))

    first_day, next_day = packet(1, 0) + packet(2, 60), packet(3, 86_400)
    for_each(enumerate(Site({"0900.bin": first_day}).moments(0)), check)


def test_a_stop_is_reported_even_if_its_job_is_ended():
    def check(index, _):
        site = Site(files)
        with site.paused(index) as job:
            first_err = kill(job)
        following = site.start()
        err = following.communicate(timeout=60)[1]
        assert report in first_err + err and following.returncode == (3 if report in err else 0), err
        site.expect_done(files, one_run(files.values()))

    files, report = {"0000.bin": packet(1, 0) + 2 * REJECTED}, "closed/0000.bin was stopped"
    for_each(enumerate(Site(files).moments(3)), check)


def test_job_after_job_may_be_killed_at_random():
    def check(seed):
        rng, site, kept = random.Random(seed), Site(files), {}
        for _ in range(15):
            jobs = [site.start() for _ in range(rng.randrange(1, 3))]
            for job in jobs:
                time.sleep(rng.random() * 0.1)
                rng.choice([os.kill, os.killpg])(job.pid, rng.choice([signal.SIGTERM, signal.SIGKILL]))
            for job in jobs:
                err = job.communicate(timeout=60)[1]
                assert job.returncode in (0, -signal.SIGTERM, -signal.SIGKILL), err

            # Whatever has once had a name there keeps it, and is the same file.
            now = site.everything()
            assert kept.items() <= now.items()
            kept = {path: now[path] for path in now if re.search(r"/(records|metered)/\d+\.\w+$", f"{path}")}
        site.run(0)
        site.expect_done(files, expected)

    files = {f"{at:04}.bin": b"".join(packet(at * 500 + host, at * 10) for host in range(1000)) for at in range(12)}
    expected = one_run(files.values())
    for_each(((seed,) for seed in range(8)), check)


def test_finishing_and_retuning_after_a_job_was_ended():
    def check(arguments, index, _):
        site = Site(TWO_FILES)
        with site.paused(index) as job:
            kill(job)
        site.run(0, *arguments.split())
        site.close("0002.bin", LINKED_FILES["0002.bin"])
        assert site.finish() == expected[arguments] and site.files("metered") == LINKED_FILES

    expected = {
        arguments: by_hand(LINKED_FILES, "closed/0000.bin closed/0001.bin", arguments, "--finish closed/0002.bin")
        for arguments in ("--finish", "--retune --table-size 1")
    }
    moments = list(enumerate(Site(TWO_FILES).moments(0)))
    for_each(((arguments, *moment) for arguments in expected for moment in moments), check)


def test_finishing_and_retuning_may_be_ended_and_repeated():
    def ready():
        site = Site(TWO_FILES)
        site.run(0)
        return site

    def check(arguments, index, _):
        site = ready()
        with site.paused(index, *arguments.split()) as job:
            kill(job)
        site.run(0, *arguments.split())
        assert site.finish() == expected

    for arguments in "--finish", "--retune --table-size 1":
        expected = by_hand(TWO_FILES, "closed/0000.bin closed/0001.bin", arguments, "--finish")
        for_each(((arguments, *moment) for moment in enumerate(ready().moments(0, *arguments.split()))), check)


def test_a_run_by_hand_is_kept_out_of_a_job_and_loses_nothing_after_one():
    def check(index, _):
        site = linked_site()
        command = [PROGRAM, "--state", "meter.state", "--finish"]
        with site.paused(index) as job:
            if index >= locked:
                assert b"another run is using it" in subprocess.run(command, cwd=site.path, capture_output=True).stderr
            kill(job)
        # The killed job's lock may outlast its standard error by a moment.
        subprocess.run(["flock", "out/real.state.lock", "true"], cwd=site.path, check=True)
        finished = subprocess.run(command, cwd=site.path, capture_output=True, check=True)
        records = finished.stdout.splitlines()[1:] + site.finish()
        hosts = [record.split(b",")[2] for record in records for _ in range(int(record.split(b",")[7]))]
        assert sorted(hosts) == [b"0.0.0.0", b"0.0.0.1", b"0.0.0.9", b"0.0.0.9"]
        assert (site.path / "meter.state").is_symlink()

    def linked_site():
        site = Site(TWO_FILES)
        (site.path / "meter.state").symlink_to("out/real.state")
        return site

    moments = linked_site().moments(0)
    locked = moments.index("after flock 9")
    for_each(enumerate(moments), check)


run_tests(globals())
