#!/usr/bin/env python3
# A lock's waiter is said to be freed only if nobody can get in ahead of it.
import contextlib
import os
import re

from harness import DEADLOCK, await_report, follow_advice, python, running
from snippets import LOCK_BYTES


def flock(mode):
    return f"fcntl.flock(lock, fcntl.LOCK_{mode})"


def posix(first, last):
    return f"fcntl.lockf(lock, fcntl.LOCK_EX, {last - first + 1}, {first})"


def open_file(first, last):
    return f"lock_bytes(lock, {first}, {last})"


def waiter(request):
    """Keeps the lock once it has it, so that whoever lost goes on waiting."""
    return python(LOCK_BYTES + f"lock = open('lock', 'w'); {request}; time.sleep(300)")


def expect_advice(held, wanted, freed=0, turns=None, outside=()):
    """The holder is stuck on its own pipe, and has a child for each lock that's wanted."""
    holder = python(LOCK_BYTES + f"""
lock = open('lock', 'w')
{held}
for child in {[waiter(request) for request in wanted]!r}: subprocess.Popen(child)
os.write(os.pipe()[1], bytes(4 << 20))
""")
    with contextlib.ExitStack() as jobs:
        job = jobs.enter_context(running(holder))
        queued = f"(?s)(held up too.*){{{len(wanted)}}}"
        await_report(job, DEADLOCK, queued)
        for request in outside:
            await_report(jobs.enter_context(running(waiter(request))), DEADLOCK, "held up too")

        report = await_report(job, DEADLOCK, queued)
        assert re.findall(r"`(kill .*?)`", report) == [f"kill {job.pid}"], report
        assert report.count("That frees") == freed and "In turn" not in report, report
        sentences = [line.strip() for line in report.splitlines() if "take turns" in line]
        assert [re.sub(r"\S+ \(\d+\)", "W", line) for line in sentences] == (
            [f"The lock on {os.path.realpath('lock')} would be released, and {turns}, in no set order."]
            if turns else []
        ), report
        follow_advice(job, report)
    os.remove("lock")  # The next case mustn't queue behind a waiter that's still dying.


expect_advice(flock("EX"), [flock("EX")] * 3, turns="W, W and W would take turns")
expect_advice(flock("EX"), [flock("SH")] * 3, freed=3)
expect_advice(posix(0, 9), [posix(0, 4), posix(5, 9)], freed=2)
expect_advice(open_file(0, 9), [open_file(0, 4), open_file(5, 9)], freed=2)
expect_advice(
    posix(0, 9), [posix(0, 4), posix(4, 5), posix(6, 9)], freed=1, turns="W and W would take turns"
)
for lock in flock("EX"), posix(0, 9), open_file(0, 9):
    expect_advice(lock, [lock], outside=[lock], turns="W would take turns with one other process")
