"""Runs job.sh, the job for rotated files, with the built program, $PROGRAM."""
import concurrent.futures
import contextlib
import os
import pathlib
import signal
import subprocess
import tempfile
import time

from job_files import THREE_FILES
from support import PROGRAM

JOB = pathlib.Path(__file__).resolve().parent.parent / "job.sh"

# The job runs every command through this, by a link that has the command's name. There is a moment
# before each and one after it, which are listed in the file `moments`. At the one numbered
# $PAUSE_AT, it waits until `paused` is removed, and then fails if the file `failing` is there.
WRAPPER_SCRIPT = """#!/bin/sh
tool=${0##*/}
[ "$tool" != flowmeter ] || tool=$PROGRAM
[ -n "${PAUSE_AT-}" ] || exec "$tool" "$@"
PATH=$REAL_PATH
moment() {
  echo "$*" >> moments
  count=0
  while read -r _; do count=$((count + 1)); done < moments
  [ "$count" = "$PAUSE_AT" ] || return 0
  : > paused
  for _ in $(seq 6000); do [ -e paused ] || break; sleep 0.01; done
  [ -e failing ] || return 0
  [ "$tool" = "$PROGRAM" ] && exit 101 || exit 1
}
moment before "${0##*/}" "$@"
"$tool" "$@"
code=$?
moment after "${0##*/}" "$@"
exit "$code"
"""
WRAPPER = pathlib.Path("wrapper.sh").resolve()
TOOLS = pathlib.Path("tools").resolve()


def install_tools():
    WRAPPER.write_text(WRAPPER_SCRIPT)
    WRAPPER.chmod(0o755)
    TOOLS.mkdir()
    for tool in "cat", "cksum", "cp", "date", "flock", "ls", "mkdir", "mv", "realpath", "rm", "sync":
        (TOOLS / tool).symlink_to(WRAPPER)


install_tools()


class Site:
    """A new folder that the job runs in, with these files in closed/."""

    def __init__(self, files):
        self.path = pathlib.Path(tempfile.mkdtemp(dir=".")).resolve()
        for folder in "closed", "out":
            (self.path / folder).mkdir()
        (self.path / "out/flowmeter").symlink_to(WRAPPER)
        for name, contents in files.items():
            self.close(name, contents)

    def close(self, name, contents):
        (self.path / "open").write_bytes(contents)
        (self.path / "open").rename(self.path / "closed" / name)

    def start(self, *arguments, pause_at=None):
        # With nothing else on its PATH, the job can run no command that has no moments.
        pausing = {"PAUSE_AT": f"{pause_at}", "PATH": f"{TOOLS}", "REAL_PATH": os.environ["PATH"]}
        return subprocess.Popen(
            ["/bin/sh", JOB, *arguments],
            cwd=self.path,
            env=os.environ | ({} if pause_at is None else pausing),
            stderr=subprocess.PIPE,
            text=True,
            start_new_session=True,
        )

    def run(self, code, *arguments):
        return expect_exit(self.start(*arguments), code)

    def moments(self, code, *arguments):
        """Runs the job, and lists the moments at which it could have been paused."""
        expect_exit(self.start(*arguments, pause_at=0), code)
        return (self.path / "moments").read_text().splitlines()

    @contextlib.contextmanager
    def paused(self, index, *arguments):
        """Starts a job, and holds it at the moment with this index until the block ends."""
        (self.path / "moments").unlink(missing_ok=True)
        job = self.start(*arguments, pause_at=index + 1)
        while not (self.path / "paused").exists():
            assert job.poll() is None, job.stderr.read()
            time.sleep(0.005)
        try:
            yield job
        finally:
            (self.path / "paused").unlink()

    def expect_done(self, files, records):
        """Checks that these files are metered, with nothing left over, and finishes the flows."""
        assert self.files("closed") == {} and self.files("metered") == files
        assert list(self.files("records")) == [name.replace(".bin", ".csv") for name in files]
        assert self.finish() == records

    def files(self, folder):
        return {path.name: path.read_bytes() for path in sorted((self.path / folder).glob("*"))}

    def everything(self):
        paths = (path for path in self.path.rglob("*") if path.is_file() and not path.is_symlink())
        return {path: (path.stat().st_ino, path.read_bytes()) for path in paths}

    def records(self):
        return [line for csv in self.files("records").values() for line in csv.splitlines()[1:]]

    def finish(self):
        """Finishes the flows, and returns all the records."""
        self.run(0, "--finish")
        return self.records()


def kill(job):
    """Kills a job and its commands, and returns its standard error."""
    os.killpg(job.pid, signal.SIGKILL)
    return expect_exit(job, -signal.SIGKILL)


def expect_exit(job, code):
    """Waits for a job, checks its exit code and returns its standard error."""
    err = job.communicate(timeout=60)[1]
    assert job.returncode == code, (job.returncode, code, err)
    return err


def let_run(job):
    """Gives a job the time to end, unless it's waiting for another."""
    with contextlib.suppress(subprocess.TimeoutExpired):
        job.wait(timeout=0.3)


def for_each(cases, check):
    """Calls `check` with each tuple of arguments, several at a time."""

    def labeled(case):
        try:
            check(*case)
        except Exception as failure:
            raise AssertionError(f"failed at {case}") from failure

    with concurrent.futures.ThreadPoolExecutor(8) as pool:
        list(pool.map(labeled, cases))


def just_before_the_second_file_is_moved():
    """The index of that moment, in a job on THREE_FILES."""
    moments = Site(THREE_FILES).moments(0)
    return next(at for at, moment in enumerate(moments) if moment.startswith("before mv closed/0001.bin"))


def one_run(files):
    """The records of one run of the command on files with these contents."""
    folder = pathlib.Path(tempfile.mkdtemp(dir="."))
    paths = [folder / f"{index}" for index in range(len(files))]
    for path, contents in zip(paths, files):
        path.write_bytes(contents)
    paths = paths or [os.devnull]  # The command needs a FILE, so an empty one stands for none.
    return subprocess.run([PROGRAM, *paths], capture_output=True).stdout.splitlines()[1:]


def by_hand(files, *runs):
    """The records of these runs of the command on one STATE, with the files in closed/."""
    site, records = Site(files), []
    for arguments in runs:
        command = [PROGRAM, "--state", "s", "--retune", *arguments.split()]
        records += subprocess.run(command, cwd=site.path, capture_output=True, check=True).stdout.splitlines()[1:]
    return records
