#!/usr/bin/env python3
# Real jobs in which /proc doesn't show who asked for which bytes of a file.
import contextlib
import os
import re
import subprocess

from harness import (
    DEADLOCK, NO_DEADLOCK, POSSIBLE, await_report, children_of, comes_true, named, python, running,
    waits_of,
)
from snippets import LOCK_BYTES

WORKERS = LOCK_BYTES + """
(ready, announcer), (gate, opener) = os.pipe(), os.pipe()
for first, second in PAIRS:
    if os.fork() == 0:
        file = open('db', 'a')
        lock_bytes(file, first, first)
        os.write(announcer, b'!')
        os.read(gate, 1)
        lock_bytes(file, second, second)
        time.sleep(100)
        os._exit(0)
    os.read(ready, 1)
os.write(opener, bytes(len(PAIRS)))
for _ in PAIRS: os.wait()
"""
HAS_SETTLED = r"(?s)\A(?!.*(ran between|read or wrote|empty pipe|is running))"
NAMES_FILE = r"What couldn't be seen:\n(  .*\n)*  .*which bytes of /\S+/db"


def is_waiting_for_a_lock(pid):
    return any(call.split()[2:3] == ["0x26"] for call in waits_of(pid))  # F_OFD_SETLKW


@contextlib.contextmanager
def workers(pairs):
    """Each holds the first byte of its pair, and has asked for the second."""
    with running(python(f"PAIRS = {pairs}" + WORKERS)) as job:
        waiting = sum(first != second for first, second in pairs)
        assert comes_true(lambda: sum(map(is_waiting_for_a_lock, children_of(job))) == waiting)
        yield job
    os.remove("db")  # The next case mustn't queue behind a worker that's still dying.


def check_workers(pairs, verdict, is_unseen):
    """Any cycle is that of the first two workers."""
    with workers(pairs) as job:
        report = await_report(job, verdict, HAS_SETTLED)
        assert bool(re.search(NAMES_FILE, report)) == is_unseen, report
        assert ("may be waiting for" in report) == is_unseen, report
        assert ("can release that lock" in report) != is_unseen, report
        if verdict != NO_DEADLOCK:
            cycle = children_of(job)[:2]
            assert named(report, r"\A(Possible d|D)eadlock:") >= set(cycle), report
            subprocess.run(re.search(r"`(kill .*?)`", report)[1], shell=True, check=True)
            assert comes_true(lambda: not any(map(is_waiting_for_a_lock, cycle))), report


check_workers([(0, 1), (1, 0), (5, 5), (6, 5)], POSSIBLE, is_unseen=True)
check_workers([(0, 1), (1, 0), (2, 0), (3, 2)], DEADLOCK, is_unseen=True)
check_workers([(0, 1), (1, 0)], DEADLOCK, is_unseen=False)
check_workers([(0, 0), (1, 0), (2, 1)], NO_DEADLOCK, is_unseen=False)

# This is only a slow queue, but its requests could form a cycle.
with workers([(0, 0), (1, 0), (2, 1), (3, 2)]) as job:
    report = await_report(job, POSSIBLE, HAS_SETTLED, NAMES_FILE)
    assert named(report, "may be waiting for each other") == set(children_of(job)[1:3]), report

# A POSIX request names its process, but not its thread.
with running(python("""
(ready, announcer), (request, requester) = os.pipe(), os.pipe()
file = open('db', 'a')
for byte, wait in (5, lambda: time.sleep(100)), (0, lambda: os.read(request, 1)):
    if os.fork() == 0:
        os.close(requester)
        fcntl.lockf(file, fcntl.LOCK_EX, 1, byte)
        os.write(announcer, b'!')
        wait()
        os._exit(0)
    os.read(ready, 1)
threading.Thread(target=fcntl.lockf, args=[file, fcntl.LOCK_EX, 1, 5]).start()
fcntl.lockf(file, fcntl.LOCK_EX, 1, 0)
""")) as job:
    await_report(job, POSSIBLE, NAMES_FILE, "is waiting to read an empty pipe", "has another thread")
