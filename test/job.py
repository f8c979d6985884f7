#!/usr/bin/env python3
"""Tests the job for rotated files: its names, exit codes and retunes, and jobs that overlap."""
import itertools
import random
import re
import subprocess

from job_files import LINKED_FILES, REJECTED, THREE_FILES, TWO_FILES, packet
from job_site import (
    Site, by_hand, expect_exit, for_each, just_before_the_second_file_is_moved, let_run, one_run,
)
from support import PROGRAM, run_tests


def test_a_name_that_comes_round_again():
    first_day, next_day = packet(1, 0) + packet(2, 60), packet(3, 86_400)
    site = Site({"0900.bin": first_day})
    site.run(0)
    site.close("0900.bin", next_day)
    before = site.everything()
    assert "closed/0900.bin" in site.run(2)
    assert site.everything() == before

    (site.path / "closed/0900.bin").rename(site.path / "closed/0900b.bin")
    site.run(0)
    assert site.finish() == one_run([first_day, next_day])


def test_no_history_of_names_costs_a_record_or_a_metered_file():
    def check(seed):
        rng, site = random.Random(seed), Site({})
        metered, records = [], []
        for day in range(8):
            for name in rng.sample(["a", "b", "c d", "-e", "*", "f.bin", "g\n"], rng.randrange(4)):
                contents = b"".join(packet(rng.randrange(3), day * 10) for _ in range(rng.randrange(3)))
                site.close(f"{name}.bin", contents)

            before = {folder: site.files(folder) for folder in ("closed", "records", "metered")}
            taken = {name[:-4] for name in before["records"] | before["metered"]}
            names = list(before["closed"])
            count = next((at for at, name in enumerate(names) if name[:-4] in taken), len(names))
            done, left = names[:count], names[count:]
            err = site.run(2 if left else 0)
            assert not left or f"closed/{left[0]}" in err, err

            assert site.files("closed") == {name: before["closed"][name] for name in left}
            assert site.files("metered") == before["metered"] | {name: before["closed"][name] for name in done}
            now = site.files("records")
            assert now == before["records"] | {f"{name[:-4]}.csv": now[f"{name[:-4]}.csv"] for name in done}
            metered += [before["closed"][name] for name in done]
            records += [line for name in done for line in now[f"{name[:-4]}.csv"].splitlines()[1:]]

            # The operator takes some files away, which may free their names.
            for folder in before:
                for name in site.files(folder):
                    if rng.random() < 0.4:
                        (site.path / folder / name).unlink()

        for folder in "closed", "records":
            for name in site.files(folder):
                (site.path / folder / name).unlink()
        assert records + site.finish() == one_run(metered)

    for_each(((seed,) for seed in range(10)), check)


def test_a_stopped_file():
    whole = b"".join(packet(host, 0) for host in range(100_000))
    files = {"0000.bin": whole[:110] + whole[117:], "0001.bin": packet(1, 60)}
    site = Site(files)
    assert "closed/0000.bin was stopped" in site.run(3)
    assert site.files("metered") == files and site.finish() == one_run(files.values())


def test_the_exit_code_is_that_of_one_run_on_the_same_files():
    def check(*files):
        site, paths = Site({}), [f"closed/{index}.bin" for index in range(3)]
        for path, contents in zip(paths, files):
            (site.path / path).mkdir() if contents is None else (site.path / path).write_bytes(contents)

        command = subprocess.run([PROGRAM, *paths], cwd=site.path, capture_output=True, text=True)
        err = site.run(command.returncode)
        assert re.findall(r"(\S+) was stopped", err) == re.findall(r"(\S+): stopped at", command.stderr), err

        readable = list(itertools.takewhile(lambda contents: contents is not None, files))
        assert list(site.files("metered").values()) == readable
        for path in paths[len(readable) :]:
            (site.path / path).rename(site.path / f"{path}.aside")
        assert site.finish() == one_run(readable)

    # None stands for a folder, which can't be read.
    kinds = [packet(1, 0), packet(2, 0) + REJECTED, packet(3, 0) + 2 * REJECTED, None]
    for_each(itertools.product(kinds, repeat=3), check)


def test_two_jobs_at_once():
    site = Site(THREE_FILES)
    with site.paused(just_before_the_second_file_is_moved()) as first:
        second = site.start()
        let_run(second)
    expect_exit(second, 0)
    assert site.files("metered") == THREE_FILES
    expect_exit(first, 0)
    assert site.finish() == one_run(THREE_FILES.values())


def test_other_jobs_may_begin_at_any_moment():
    def check(index, _):
        site = Site(TWO_FILES)
        with site.paused(index) as first:
            site.close("0002.bin", LINKED_FILES["0002.bin"])
            others = [site.start(), site.start()]
            let_run(others[0])
        for job in *others, first:
            expect_exit(job, 0)
            assert site.files("metered") == LINKED_FILES
        site.expect_done(LINKED_FILES, expected)

    expected = one_run(LINKED_FILES.values())
    for_each(enumerate(Site(TWO_FILES).moments(0)), check)


def test_the_job_goes_on_with_the_values_of_each_retune():
    files = {f"000{at}.bin": b"".join(packet(host, at * 10) for host in range(12)) for at in range(3)}
    site, runs = Site({}), []
    for name, contents in files.items():
        for arguments in "--retune --idle-timeout 11s", *(f"--retune --table-size {size}" for size in range(12, 1, -1)):
            site.run(0, *arguments.split())
            runs.append(arguments)
        site.close(name, contents)
        site.run(0, "--retune", "--table-size", "12")
        runs += [f"closed/{name}", "--table-size 12"]
    assert site.finish() == by_hand(files, *runs, "--finish")


def test_a_refusal_changes_nothing():
    site = Site(TWO_FILES)
    site.run(0)
    before = site.everything()
    assert "at least --active-timeout 10s" in site.run(2, "--retune", "--active-timeout", "1s")
    for arguments in "--retune --table-size 0", "--retune --help", "--finish -h", "--table-size 5", "0000.bin":
        site.run(2, *arguments.split())
    assert site.everything() == before

    # The flows may go on in the file that's refused.
    site.close("0001.bin", packet(9, 20))
    before = site.everything()
    assert "refused closed/0001.bin" in site.run(2, "--finish") and site.everything() == before

    (site.path / "closed/0001.bin").rename(site.path / "closed/0002.bin")
    (site.path / "meter.state").write_bytes(b"")
    before = site.everything()
    assert "it isn't a state" in site.run(2) and site.everything() == before

    (site.path / "meter.state.lock").unlink()
    (site.path / "meter.state.lock").symlink_to("elsewhere")
    assert "meter.state.lock" in site.run(2) and not (site.path / "elsewhere").exists()


run_tests(globals())
