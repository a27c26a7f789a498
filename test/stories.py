#!/usr/bin/env python3
# What the report says of small real jobs, whose standard descriptors all lead to /dev/null.
import os
import re
import subprocess

from harness import (
    DEADLOCK, NO_DEADLOCK, UNCLEAR, await_report, check, children_of, comes_true, examine,
    follow_advice, named, python, running, waits_of,
)

CANT_REPORT = 2

# The jobs inherit this script's standard error, which would be one more thing to poll.
SILENCE = ["sh", "-c", 'exec "$@" 2> /dev/null', "sh"]


def shell(script):
    return SILENCE + ["sh", "-c", script]


def script(code):
    return SILENCE + python(code)


# More looks, and a report that can't be written.
with running(SILENCE + ["flock", "l", "flock", "l", "true"]) as job:
    await_report(job, DEADLOCK)
    code, report = examine(job, options=["--looks", "5"])
    assert code == DEADLOCK and "lasted through all 5 looks" in report, report
    with open("/dev/full", "w") as full:
        command = [os.environ["PROGRAM"], "--interval", "50ms", "--looks", "5", str(job.pid)]
        run = subprocess.run(command, stdout=full, stderr=subprocess.PIPE, text=True, timeout=120)
    assert run.returncode == CANT_REPORT and "the report was lost" in run.stderr, run
os.remove("l")  # The next case mustn't queue behind a holder that's still dying.

# Two deadlocks, each with its own advice.
with running(shell("flock a flock a true & flock b flock b true & wait")) as job:
    report = await_report(job, DEADLOCK, r"(?s)\ADeadlock:.*\nDeadlock:")
    everyone = dict(re.findall(r"(?m)^ *(\d+)  (.*)", report.split("Commands:")[1]))
    stories = report.split("The other processes:")[0].split("Deadlock:")[1:]
    told = []
    for story in stories:
        (stopped,), (freed,) = named(story, "  Stop "), named(story, "That frees")
        told.append((everyone[stopped], everyone[freed]))
        assert named(story, "isn't enough for sh") == {str(job.pid)}, report
    assert sorted(told) == [
        (f"flock {file} true", f"flock {file} flock {file} true") for file in "ab"
    ], report
    follow_advice(job, report)
    assert comes_true(lambda: not any(map(waits_of, everyone))), report

# A lock on a deleted file.
check(
    shell("exec 8>l 9>l; rm l; flock 8; flock 9; true"),
    DEADLOCK,
    r"(?s)flock \((\d+)\) is waiting for a lock on a deleted file \(its descriptor 9\)"
    r".*it:\n  Stop flock \(\1\), with `kill \1`\.\n  That frees sh ",
)

# A child that hasn't been collected.
with running(script("os.fork() or os._exit(0); time.sleep(100)")) as job:
    uncollected = "has exited, and its parent hasn't collected it yet"
    report = await_report(job, NO_DEADLOCK, uncollected)
    assert named(report, uncollected) == set(children_of(job)), report

# A splice from an empty pipe.
with running(script("""
(source, feeder), (_, sink) = os.pipe(), os.pipe()
if os.fork() == 0:
    os.close(feeder)
    os.splice(source, sink, 1)
    os._exit(0)
os.wait()
""")) as job:
    report = await_report(job, DEADLOCK)
    (child,) = children_of(job)
    assert f"({child}) is waiting to read an empty pipe" in report, report
    assert named(report, "  Stop ") == {child}, report
    assert named(report, "That frees") == {str(job.pid)}, report
    follow_advice(job, report)

# A mutex that's taken twice.
report = check(
    script("mutex = threading.Lock(); mutex.acquire(); mutex.acquire()"),
    UNCLEAR,
    "is waiting on something of its own, such as a mutex or a queue",
)
assert "kill" not in report, report

# Nobody reads xz's output, but it has no input pipe, so it isn't taken to want room.
with open("in", "wb") as file:
    file.write(os.urandom(3_000_000))
with running(script("subprocess.Popen(['xz', '-0c', 'in'], stdout=subprocess.PIPE).wait()")) as job:
    report = await_report(job, UNCLEAR, "xz .* is waiting for events", "isn't known who could wake xz")
    assert not re.search("kill|probably", report), report
