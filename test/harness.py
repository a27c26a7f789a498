"""Starts real jobs, and runs the built program on them."""
import contextlib
import fcntl
import glob
import os
import pathlib
import re
import resource
import signal
import subprocess
import sys
import time

NO_DEADLOCK, DEADLOCK, POSSIBLE, UNCLEAR = 0, 1, 3, 4
JOBS = os.path.join(os.path.dirname(os.path.abspath(__file__)), "..", "jobs")

# The scripts run side by side, and the tool reads every process on the machine.
MACHINE = open(__file__)
fcntl.flock(MACHINE, fcntl.LOCK_SH)


def run_alone():
    """Waits until no other script is running, and keeps them out."""
    fcntl.flock(MACHINE, fcntl.LOCK_EX)


def sample(name):
    return [os.path.join(JOBS, name)]


def python(code):
    imports = "import fcntl, os, signal, struct, subprocess, threading, time\n"
    return [sys.executable, "-c", imports + code]


@contextlib.contextmanager
def running(command, stdout=subprocess.DEVNULL):
    job = subprocess.Popen(
        command,
        start_new_session=True,
        stdin=subprocess.DEVNULL,
        stdout=stdout,
        env={**os.environ, "TMPDIR": os.getcwd()},
    )
    try:
        yield job
    finally:
        with contextlib.suppress(ProcessLookupError):
            os.killpg(job.pid, signal.SIGKILL)
        job.wait()


def examine(job, interval="50ms", wrapper=(), options=()):
    command = [*wrapper, os.environ["PROGRAM"], "--interval", interval, *options, str(job.pid)]
    run = subprocess.run(command, capture_output=True, encoding="utf-8", timeout=120)
    assert run.stderr == "", run.stderr
    return run.returncode, run.stdout


def last_output(job, verdict=NO_DEADLOCK):
    """The lines of the section that --tail adds."""
    code, report = examine(job, options=["--tail"])
    assert code == verdict, report
    section = re.search(r"\n\nLast output:\n(.*)\n\nCommands:\n", report, re.S)
    return [line.strip() for line in section[1].split("\n")]


def cpu_seconds():
    usage = resource.getrusage(resource.RUSAGE_CHILDREN)
    return usage.ru_utime + usage.ru_stime


def cost_of_examining(job):
    before = cpu_seconds()
    examine(job)
    return round(cpu_seconds() - before, 1)


def await_report(job, verdict, *patterns):
    """Looks until the job has got going. Not even on the way may it be wrongly called deadlocked."""
    deadline = time.monotonic() + 30
    while True:
        code, report = examine(job)
        assert verdict == DEADLOCK or code != DEADLOCK, report
        is_settled = "kept starting faster" not in report  # Or the advice would promise less.
        if code == verdict and is_settled and all(re.search(text, report) for text in patterns):
            return report
        assert time.monotonic() < deadline, f"expected {verdict} and {patterns}, but got:\n{report}"


def named(report, pattern):
    """The IDs of the processes that are named in the lines that have this pattern."""
    lines = [line for line in report.splitlines() if re.search(pattern, line)]
    return set(re.findall(r"\((\d+)[,)]", "".join(lines)))


def children_of(job):
    """The IDs of the top process's children, oldest first."""
    return pathlib.Path(f"/proc/{job.pid}/task/{job.pid}/children").read_text().split()


def waits_of(pid):
    """The system calls that a process's threads are in. There are none once it has exited."""
    calls = []
    for task in glob.glob(f"/proc/{pid}/task/*"):
        with contextlib.suppress(FileNotFoundError, ProcessLookupError):
            if "\nState:\tZ" not in pathlib.Path(task, "status").read_text():
                calls.append(pathlib.Path(task, "syscall").read_text())
    return calls


def comes_true(condition, seconds=30):
    deadline = time.monotonic() + seconds
    while not condition():
        if time.monotonic() > deadline:
            return False
        time.sleep(0.01)
    return True


def follow_advice(job, report):
    """Runs the report's commands as written, and holds it to its word. The job has to finish too."""
    freed = {pid: waits_of(pid) for pid in re.findall(r"That frees .*? \((\d+)", report)}
    stopped = []
    for condition, command in re.findall(r"(a few seconds later, run )?`(kill [^`]+)`", report):
        pids = re.findall(r"\d+", command)
        if condition and comes_true(lambda: not any(map(waits_of, pids)), seconds=0.5):
            continue
        subprocess.run(command, shell=True, stderr=subprocess.DEVNULL)  # Some may be gone already.
        stopped += pids

    assert stopped, report
    for pid in stopped:
        assert comes_true(lambda: not waits_of(pid)), f"{pid} is still there after:\n{report}"
    for pid, waits in freed.items():
        assert comes_true(lambda: waits_of(pid) != waits), f"{pid} wasn't freed by:\n{report}"
    job.wait(timeout=30)


def check(command, verdict, *patterns, stdout=subprocess.DEVNULL, is_stuck=False):
    """Follows the advice if it's a deadlock, or the job is known to be stuck. Returns the report."""
    with running(command, stdout) as job:
        report = await_report(job, verdict, *patterns)
        if verdict == DEADLOCK or is_stuck:
            follow_advice(job, report)
        return report
