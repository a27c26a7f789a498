"""Starts real jobs, and runs the built program on them."""
import contextlib
import os
import re
import signal
import subprocess
import sys
import time

NO_DEADLOCK, DEADLOCK, POSSIBLE, UNCLEAR = 0, 1, 3, 4
JOBS = os.path.join(os.path.dirname(os.path.abspath(__file__)), "..", "jobs")


def sample(name):
    return [os.path.join(JOBS, name)]


def python(code):
    imports = "import fcntl, os, signal, struct, subprocess, threading, time\n"
    return [sys.executable, "-c", imports + code]


@contextlib.contextmanager
def running(command):
    job = subprocess.Popen(
        command,
        start_new_session=True,
        stdin=subprocess.DEVNULL,
        stdout=subprocess.DEVNULL,
        env={**os.environ, "TMPDIR": os.getcwd()},
    )
    try:
        yield job
    finally:
        with contextlib.suppress(ProcessLookupError):
            os.killpg(job.pid, signal.SIGKILL)
        job.wait()


def examine(job, interval="50ms", wrapper=()):
    command = [*wrapper, os.environ["PROGRAM"], "--interval", interval, str(job.pid)]
    run = subprocess.run(command, capture_output=True, encoding="utf-8", timeout=120)
    assert run.stderr == "", run.stderr
    return run.returncode, run.stdout


def await_report(job, verdict, *patterns):
    """Looks until the job has got going. Not even on the way may it be wrongly called deadlocked."""
    deadline = time.monotonic() + 30
    while True:
        code, report = examine(job)
        assert verdict == DEADLOCK or code != DEADLOCK, report
        if code == verdict and all(re.search(pattern, report) for pattern in patterns):
            return report
        assert time.monotonic() < deadline, f"expected {verdict} and {patterns}, but got:\n{report}"


def follow_advice(job, report):
    """Stops what the report suggests, after which the job has to finish."""
    for pid in re.search(r"`kill ([\d ]+)`", report)[1].split():
        with contextlib.suppress(ProcessLookupError):
            os.kill(int(pid), signal.SIGTERM)
    job.wait(timeout=30)


def check(command, verdict, *patterns):
    with running(command) as job:
        report = await_report(job, verdict, *patterns)
        if verdict == DEADLOCK:
            follow_advice(job, report)
