#!/usr/bin/env python3
"""Tests the job for rotated files, as it stands in README.md, with the built program, $PROGRAM."""
import concurrent.futures
import contextlib
import itertools
import os
import pathlib
import random
import re
import signal
import struct
import subprocess
import tempfile
import time

PROGRAM = os.environ["PROGRAM"]
README = (pathlib.Path(__file__).resolve().parent.parent / "README.md").read_text()
JOB = pathlib.Path("job.sh").resolve()
JOB.write_text(re.search(r"```sh\n(#!/bin/sh\n.*?)```", README, re.DOTALL)[1])
REJECTED = bytes(50)

# The job runs every command through this. There is a moment before each and one after it, which are
# listed in the file `moments`. At the one numbered $PAUSE_AT, it waits until `paused` is removed,
# and then fails if the file `failing` is there.
TOOLS = pathlib.Path("tools").resolve()
TOOLS.mkdir()
(TOOLS / "flowmeter").write_text("""#!/bin/sh
tool=${0##*/}
[ "$tool" != flowmeter ] || tool=$PROGRAM
[ -n "${PAUSE_AT-}" ] || exec "$tool" "$@"
PATH=$REAL_PATH
moment() {
  echo "$*" >> moments
  count=0
  while read -r _; do count=$((count + 1)); done < moments
  [ "$count" = "$PAUSE_AT" ] || return 0
  : > paused
  for _ in $(seq 6000); do [ -e paused ] || break; sleep 0.01; done
  [ -e failing ] || return 0
  [ "$tool" = "$PROGRAM" ] && exit 101 || exit 1
}
moment before "${0##*/}" "$@"
"$tool" "$@"
code=$?
moment after "${0##*/}" "$@"
exit "$code"
""")
(TOOLS / "flowmeter").chmod(0o755)
for tool in "cat", "cksum", "cp", "date", "flock", "ls", "mkdir", "mv", "realpath", "rm", "sync":
    (TOOLS / tool).symlink_to("flowmeter")


def packet(host, second):
    """The header of 60 bytes from 0.0.0.`host`."""
    return struct.pack(">Q12xI20xBBI", (1_700_000_000 + second) * 1_000_000 + 32, host, 4, 17, 60)


def one_run(files, *options):
    """The records of one run of the command on files with these contents."""
    folder = pathlib.Path(tempfile.mkdtemp(dir="."))
    paths = [folder / f"{index}" for index in range(len(files))]
    for path, contents in zip(paths, files):
        path.write_bytes(contents)
    return subprocess.run([PROGRAM, os.devnull, *paths, *options], capture_output=True).stdout.splitlines()[1:]


def kill(job):
    """Kills a job and its commands, and returns its standard error."""
    os.killpg(job.pid, signal.SIGKILL)
    return expect_exit(job, -signal.SIGKILL)


def expect_exit(job, code):
    """Waits for a job, checks its exit code and returns its standard error."""
    err = job.communicate(timeout=60)[1]
    assert job.returncode == code, (job.returncode, code, err)
    return err


def let_run(job):
    """Gives a job the time to end, unless it's waiting for another."""
    with contextlib.suppress(subprocess.TimeoutExpired):
        job.wait(timeout=0.3)


def for_each(cases, check):
    def labeled(case):
        try:
            check(*case)
        except Exception as failure:
            raise AssertionError(f"failed at {case}") from failure

    with concurrent.futures.ThreadPoolExecutor(8) as pool:
        list(pool.map(labeled, cases))


class Site:
    """A new folder that the job runs in, with these files in closed/."""

    def __init__(self, files):
        self.path = pathlib.Path(tempfile.mkdtemp(dir=".")).resolve()
        for folder in "closed", "out":
            (self.path / folder).mkdir()
        (self.path / "out/flowmeter").symlink_to(TOOLS / "flowmeter")
        for name, contents in files.items():
            self.close(name, contents)

    def close(self, name, contents):
        (self.path / "open").write_bytes(contents)
        (self.path / "open").rename(self.path / "closed" / name)

    def start(self, *arguments, pause_at=None):
        # With nothing else on its PATH, the job can run no command that has no moments.
        pausing = {"PAUSE_AT": f"{pause_at}", "PATH": f"{TOOLS}", "REAL_PATH": os.environ["PATH"]}
        return subprocess.Popen(
            ["/bin/sh", JOB, *arguments],
            cwd=self.path,
            env=os.environ | ({} if pause_at is None else pausing),
            stderr=subprocess.PIPE,
            text=True,
            start_new_session=True,
        )

    def run(self, code, *arguments):
        return expect_exit(self.start(*arguments), code)

    def moments(self, code, *arguments):
        """Runs the job, and lists the moments at which it could have been paused."""
        expect_exit(self.start(*arguments, pause_at=0), code)
        return (self.path / "moments").read_text().splitlines()

    @contextlib.contextmanager
    def paused(self, index, *arguments):
        """Starts a job, and holds it at the moment with this index until the block ends."""
        (self.path / "moments").unlink(missing_ok=True)
        job = self.start(*arguments, pause_at=index + 1)
        while not (self.path / "paused").exists():
            assert job.poll() is None, job.stderr.read()
            time.sleep(0.005)
        try:
            yield job
        finally:
            (self.path / "paused").unlink()

    def expect_done(self, files, records):
        """Checks that these files are metered, with nothing left over, and finishes the flows."""
        assert self.files("closed") == {} and self.files("metered") == files
        assert list(self.files("records")) == [name.replace(".bin", ".csv") for name in files]
        assert self.finish() == records

    def files(self, folder):
        return {path.name: path.read_bytes() for path in sorted((self.path / folder).glob("*"))}

    def everything(self):
        paths = (path for path in self.path.rglob("*") if path.is_file() and not path.is_symlink())
        return {path: (path.stat().st_ino, path.read_bytes()) for path in paths}

    def records(self):
        return [line for csv in self.files("records").values() for line in csv.splitlines()[1:]]

    def finish(self):
        """Finishes the flows, and returns all the records."""
        self.run(0, "--finish")
        return self.records()


def test_a_name_that_comes_round_again():
    first_day, next_day = packet(1, 0) + packet(2, 60), packet(3, 86_400)
    site = Site({"0900.bin": first_day})
    site.run(0)
    site.close("0900.bin", next_day)
    before = site.everything()
    assert "closed/0900.bin" in site.run(2)
    assert site.everything() == before

    (site.path / "closed/0900.bin").rename(site.path / "closed/0900b.bin")
    site.run(0)
    assert site.finish() == one_run([first_day, next_day])


def test_no_history_of_names_costs_a_record_or_a_metered_file():
    def check(seed):
        rng, site = random.Random(seed), Site({})
        metered, records = [], []
        for day in range(8):
            for name in rng.sample(["a", "b", "c d", "-e", "*", "f.bin", "g\n"], rng.randrange(4)):
                contents = b"".join(packet(rng.randrange(3), day * 10) for _ in range(rng.randrange(3)))
                site.close(f"{name}.bin", contents)

            before = {folder: site.files(folder) for folder in ("closed", "records", "metered")}
            taken = {name[:-4] for name in before["records"] | before["metered"]}
            names = list(before["closed"])
            count = next((at for at, name in enumerate(names) if name[:-4] in taken), len(names))
            done, left = names[:count], names[count:]
            err = site.run(2 if left else 0)
            assert not left or f"closed/{left[0]}" in err, err

            assert site.files("closed") == {name: before["closed"][name] for name in left}
            assert site.files("metered") == before["metered"] | {name: before["closed"][name] for name in done}
            now = site.files("records")
            assert now == before["records"] | {f"{name[:-4]}.csv": now[f"{name[:-4]}.csv"] for name in done}
            metered += [before["closed"][name] for name in done]
            records += [line for name in done for line in now[f"{name[:-4]}.csv"].splitlines()[1:]]

            # The operator takes some files away, which may free their names.
            for folder in before:
                for name in site.files(folder):
                    if rng.random() < 0.4:
                        (site.path / folder / name).unlink()

        for folder in "closed", "records":
            for name in site.files(folder):
                (site.path / folder / name).unlink()
        assert records + site.finish() == one_run(metered)

    for_each(((seed,) for seed in range(10)), check)


def test_a_stopped_file():
    whole = b"".join(packet(host, 0) for host in range(100_000))
    files = {"0000.bin": whole[:110] + whole[117:], "0001.bin": packet(1, 60)}
    site = Site(files)
    assert "closed/0000.bin was stopped" in site.run(3)
    assert site.files("metered") == files and site.finish() == one_run(files.values())


def test_the_exit_code_is_that_of_one_run_on_the_same_files():
    def check(*files):
        site, paths = Site({}), [f"closed/{index}.bin" for index in range(3)]
        for path, contents in zip(paths, files):
            (site.path / path).mkdir() if contents is None else (site.path / path).write_bytes(contents)

        command = subprocess.run([PROGRAM, *paths], cwd=site.path, capture_output=True, text=True)
        err = site.run(command.returncode)
        assert re.findall(r"(\S+) was stopped", err) == re.findall(r"(\S+): stopped at", command.stderr), err

        readable = list(itertools.takewhile(lambda contents: contents is not None, files))
        assert list(site.files("metered").values()) == readable
        for path in paths[len(readable) :]:
            (site.path / path).rename(site.path / f"{path}.aside")
        assert site.finish() == one_run(readable)

    # None stands for a folder, which can't be read.
    kinds = [packet(1, 0), packet(2, 0) + REJECTED, packet(3, 0) + 2 * REJECTED, None]
    for_each(itertools.product(kinds, repeat=3), check)


THREE_FILES = {f"000{host}.bin": packet(host, host * 60) for host in range(3)}


def just_before_the_second_file_is_moved():
    moments = Site(THREE_FILES).moments(0)
    return next(at for at, moment in enumerate(moments) if moment.startswith("before mv closed/0001.bin"))


def test_two_jobs_at_once():
    site = Site(THREE_FILES)
    with site.paused(just_before_the_second_file_is_moved()) as first:
        second = site.start()
        let_run(second)
    expect_exit(second, 0)
    assert site.files("metered") == THREE_FILES
    expect_exit(first, 0)
    assert site.finish() == one_run(THREE_FILES.values())


def test_an_interrupted_job():
    site = Site(THREE_FILES)
    with site.paused(just_before_the_second_file_is_moved()) as job:
        os.killpg(job.pid, signal.SIGTERM)
        expect_exit(job, -signal.SIGTERM)
    site.run(0)
    assert site.finish() == one_run(THREE_FILES.values())


# Each file ends a flow of the one before it, and goes on with another.
LINKED_FILES = {f"000{at}.bin": packet(at, at * 10 - 6) + packet(9, at * 10) for at in range(3)}
TWO_FILES = dict(list(LINKED_FILES.items())[:2])


def test_other_jobs_may_begin_at_any_moment():
    def check(index, _):
        site = Site(TWO_FILES)
        with site.paused(index) as first:
            site.close("0002.bin", LINKED_FILES["0002.bin"])
            others = [site.start(), site.start()]
            let_run(others[0])
        for job in *others, first:
            expect_exit(job, 0)
            assert site.files("metered") == LINKED_FILES
        site.expect_done(LINKED_FILES, expected)

    expected = one_run(LINKED_FILES.values())
    for_each(enumerate(Site(TWO_FILES).moments(0)), check)


def test_a_job_may_be_ended_at_any_moment():
    def check(ending, index, moment):
        site = Site(TWO_FILES)
        with site.paused(index) as job:
            if ending == "killed":
                kill(job)
            elif ending == "failed":
                (site.path / "failing").touch()
            else:
                job.kill()  # Its command is left to go on, as the next job begins.
                following = site.start()
                let_run(following)
        if ending == "failed":
            expect_exit(job, 2)
        elif ending == "orphaned":
            expect_exit(job, -signal.SIGKILL)
            expect_exit(following, 0)

        site.close("0002.bin", LINKED_FILES["0002.bin"])
        site.run(0)
        site.expect_done(LINKED_FILES, expected)

    expected, moments = one_run(LINKED_FILES.values()), list(enumerate(Site(TWO_FILES).moments(0)))
    for_each(((ending, *moment) for ending in ("killed", "failed", "orphaned") for moment in moments), check)


def test_a_move_to_another_disk_may_be_cut_short():
    def check(size):
        site = Site(THREE_FILES)
        with site.paused(index) as job:
            kill(job)
        target = site.path / (site.path / "moments").read_text().split()[-1]
        (target / "0001.bin" if target.is_dir() else target).write_bytes(THREE_FILES["0001.bin"][:size])
        site.run(0)
        site.expect_done(THREE_FILES, one_run(THREE_FILES.values()))

    index = just_before_the_second_file_is_moved()
    for_each([(0,), (20,), (50,)], check)


def test_a_name_may_come_round_again_after_a_job_was_ended():
    def check(index, _):
        site = Site({"0900.bin": first_day})
        with site.paused(index) as job:
            kill(job)

        # If the first file is still in closed/, the probe replaces it.
        metered = site.files("metered")
        site.close("0900.bin", next_day)
        following = site.start()
        err = following.communicate(timeout=60)[1]
        if site.files("closed"):
            assert following.returncode == 2 and "refused closed/0900.bin" in err, err
            assert site.files("closed") == {"0900.bin": next_day}
            assert site.files("metered") == metered or site.files("metered") == {"0900.bin": first_day}
            (site.path / "closed/0900.bin").unlink()
            assert site.finish() == one_run([first_day])
        else:
            assert following.returncode == 0 and metered == {}, err
            site.expect_done({"0900.bin": next_day}, one_run([next_day]))

    first_day, next_day = packet(1, 0) + packet(2, 60), packet(3, 86_400)
    for_each(enumerate(Site({"0900.bin": first_day}).moments(0)), check)


def test_a_stop_is_reported_even_if_its_job_is_ended():
    def check(index, _):
        site = Site(files)
        with site.paused(index) as job:
            first_err = kill(job)
        following = site.start()
        err = following.communicate(timeout=60)[1]
        assert report in first_err + err and following.returncode == (3 if report in err else 0), err
        site.expect_done(files, one_run(files.values()))

    files, report = {"0000.bin": packet(1, 0) + 2 * REJECTED}, "closed/0000.bin was stopped"
    for_each(enumerate(Site(files).moments(3)), check)


def test_job_after_job_may_be_killed_at_random():
    def check(seed):
        rng, site, kept = random.Random(seed), Site(files), {}
        for _ in range(15):
            jobs = [site.start() for _ in range(rng.randrange(1, 3))]
            for job in jobs:
                time.sleep(rng.random() * 0.1)
                rng.choice([os.kill, os.killpg])(job.pid, rng.choice([signal.SIGTERM, signal.SIGKILL]))
            for job in jobs:
                err = job.communicate(timeout=60)[1]
                assert job.returncode in (0, -signal.SIGTERM, -signal.SIGKILL), err

            # Whatever has once had a name there keeps it, and is the same file.
            now = site.everything()
            assert kept.items() <= now.items()
            kept = {path: now[path] for path in now if re.search(r"/(records|metered)/\d+\.\w+$", f"{path}")}
        site.run(0)
        site.expect_done(files, expected)

    files = {f"{at:04}.bin": b"".join(packet(at * 500 + host, at * 10) for host in range(1000)) for at in range(12)}
    expected = one_run(files.values())
    for_each(((seed,) for seed in range(8)), check)


def by_hand(files, *runs):
    """The records of these runs of the command on one STATE, with the files in closed/."""
    site, records = Site(files), []
    for arguments in runs:
        command = [PROGRAM, "--state", "s", "--retune", *arguments.split()]
        records += subprocess.run(command, cwd=site.path, capture_output=True, check=True).stdout.splitlines()[1:]
    return records


def test_finishing_and_retuning_after_a_job_was_ended():
    def check(arguments, index, _):
        site = Site(TWO_FILES)
        with site.paused(index) as job:
            kill(job)
        site.run(0, *arguments.split())
        site.close("0002.bin", LINKED_FILES["0002.bin"])
        assert site.finish() == expected[arguments] and site.files("metered") == LINKED_FILES

    expected = {
        arguments: by_hand(LINKED_FILES, "closed/0000.bin closed/0001.bin", arguments, "--finish closed/0002.bin")
        for arguments in ("--finish", "--retune --table-size 1")
    }
    moments = list(enumerate(Site(TWO_FILES).moments(0)))
    for_each(((arguments, *moment) for arguments in expected for moment in moments), check)


def test_finishing_and_retuning_may_be_ended_and_repeated():
    def ready():
        site = Site(TWO_FILES)
        site.run(0)
        return site

    def check(arguments, index, _):
        site = ready()
        with site.paused(index, *arguments.split()) as job:
            kill(job)
        site.run(0, *arguments.split())
        assert site.finish() == expected

    for arguments in "--finish", "--retune --table-size 1":
        expected = by_hand(TWO_FILES, "closed/0000.bin closed/0001.bin", arguments, "--finish")
        for_each(((arguments, *moment) for moment in enumerate(ready().moments(0, *arguments.split()))), check)


def test_the_job_goes_on_with_the_values_of_each_retune():
    files = {f"000{at}.bin": b"".join(packet(host, at * 10) for host in range(12)) for at in range(3)}
    site, runs = Site({}), []
    for name, contents in files.items():
        for arguments in "--retune --idle-timeout 11s", *(f"--retune --table-size {size}" for size in range(12, 1, -1)):
            site.run(0, *arguments.split())
            runs.append(arguments)
        site.close(name, contents)
        site.run(0, "--retune", "--table-size", "12")
        runs += [f"closed/{name}", "--table-size 12"]
    assert site.finish() == by_hand(files, *runs, "--finish")


def test_a_refusal_changes_nothing():
    site = Site(TWO_FILES)
    site.run(0)
    before = site.everything()
    assert "at least --active-timeout 10s" in site.run(2, "--retune", "--active-timeout", "1s")
    for arguments in "--retune --table-size 0", "--retune --help", "--finish -h", "--table-size 5", "0000.bin":
        site.run(2, *arguments.split())
    assert site.everything() == before

    # The flows may go on in the file that's refused.
    site.close("0001.bin", packet(9, 20))
    before = site.everything()
    assert "refused closed/0001.bin" in site.run(2, "--finish") and site.everything() == before

    (site.path / "closed/0001.bin").rename(site.path / "closed/0002.bin")
    (site.path / "meter.state").write_bytes(b"")
    before = site.everything()
    assert "it isn't a state" in site.run(2) and site.everything() == before

    (site.path / "meter.state.lock").unlink()
    (site.path / "meter.state.lock").symlink_to("elsewhere")
    assert "meter.state.lock" in site.run(2) and not (site.path / "elsewhere").exists()


def test_a_run_by_hand_is_kept_out_of_a_job_and_loses_nothing_after_one():
    def check(index, _):
        site = linked_site()
        command = [PROGRAM, "--state", "meter.state", "--finish"]
        with site.paused(index) as job:
            if index >= locked:
                assert b"another run is using it" in subprocess.run(command, cwd=site.path, capture_output=True).stderr
            kill(job)
        # The killed job's lock may outlast its standard error by a moment.
        subprocess.run(["flock", "out/real.state.lock", "true"], cwd=site.path, check=True)
        finished = subprocess.run(command, cwd=site.path, capture_output=True, check=True)
        records = finished.stdout.splitlines()[1:] + site.finish()
        hosts = [record.split(b",")[2] for record in records for _ in range(int(record.split(b",")[7]))]
        assert sorted(hosts) == [b"0.0.0.0", b"0.0.0.1", b"0.0.0.9", b"0.0.0.9"]
        assert (site.path / "meter.state").is_symlink()

    def linked_site():
        site = Site(TWO_FILES)
        (site.path / "meter.state").symlink_to("out/real.state")
        return site

    moments = linked_site().moments(0)
    locked = moments.index("after flock 9")
    for_each(enumerate(moments), check)


for name, test in list(globals().items()):
    if name.startswith("test_"):
        test()
