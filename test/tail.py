#!/usr/bin/env python3
# What --tail shows of real jobs.
import contextlib
import os
import re
import time
from pathlib import Path

from harness import (
    DEADLOCK, NO_DEADLOCK, await_report, examine, last_output, python, run_alone, running,
)

HERE = os.getcwd()
ASLEEP = r"sleep \(.*\) is sleeping"
RECENT = r"Last written \d+ seconds? ago\."


@contextlib.contextmanager
def shell(command, verdict=NO_DEADLOCK, ready=ASLEEP):
    with running(["sh", "-c", f"exec 2>/dev/null; exec {command}"]) as job:
        await_report(job, verdict, ready)
        yield job


def expect(lines, *patterns):
    assert len(lines) == len(patterns) and all(map(re.fullmatch, patterns, lines)), lines


def heading(file, *writers):
    return f"{re.escape(HERE)}/{file}, from " + " and ".join(rf"{who} \(\d+\)" for who in writers) + ":"


# The line follows the open file, and never its name.
with shell("sh -c 'echo start; echo exported 40 rows; sleep 100; true' >log 2>&1") as job:
    LINE, OLD = "Last line: exported 40 rows", r"Last written 3 hours ago\."
    expect(last_output(job), heading("log", "sh", "sleep"), RECENT, LINE)
    os.utime("log", (time.time() - 200 * 60,) * 2)
    expect(last_output(job), heading("log", "sh", "sleep"), OLD, LINE)
    assert "Last output" not in examine(job)[1]

    os.rename("log", "log.1")
    Path("log").write_text("new\n")
    expect(last_output(job), heading("log.1", "sh", "sleep"), OLD, LINE)

    os.remove("log.1")
    for decoy in "log.1", "log.1 (deleted)":
        Path(decoy).write_text("new\n")
        expect(last_output(job), "A file that has been deleted, from sh .*", OLD, LINE)

Path("out").write_text("step 2\n")
Path("err").write_text("warning: slow\n\n  \n")
with shell("flock l flock l true >>out 2>>err", DEADLOCK, "Stop flock") as job:
    expect(
        last_output(job, DEADLOCK),
        heading("out", "flock", "flock"), RECENT, "Last line: step 2",
        heading("err", "flock", "flock"), RECENT, "Last line: warning: slow",
    )
    advice = [
        re.search(r"Stop .*", examine(job, options=options)[1])[0] for options in ([], ["--tail"])
    ]
    assert advice[0] == advice[1], advice

with shell("sleep 100 >>log") as job:
    for contents, shown in [
        (b"10%\r20%\r30%", "Last line: 30%"),
        (b"a\r\nb\r\n", "Last line: b"),
        (b"", "Found no line in it."),
        (b"old\n" + b"\n" * 70_000, "Found no line in its last 64 KiB."),
        (b"old" + b"\n" * 65_533, "Last line: old"),
        (b"old" + b"\n" * 65_534, "Last line, whose start may be missing: ld"),
        (b"\x1b[2J\xff" + b"x" * 300, "Last line: \ufffd[2J\ufffd" + "x" * 114 + "…"),
    ]:
        Path("log").write_bytes(contents)
        expect(last_output(job), heading("log", "sleep"), RECENT, re.escape(shown))

Path("other").write_text("secret\n")
with shell("flock held sleep 100 >>other"), shell("flock held true") as job:
    assert last_output(job) == ["The job has no output to show."]
    assert "secret" not in examine(job, options=["--tail"])[1]

NO_TIME = "No time is shown: Linux doesn't reliably record .*"
for place, *entry in [
    ("os.pipe()[1]", "A pipe, .*", NO_TIME, "No line is shown: reading a pipe .*"),
    ("os.mkfifo('fifo') or os.open('fifo', os.O_RDWR)", ".*/fifo, .*", RECENT, "No line .* pipe .*"),
    ("(pair := socket.socketpair())[0].fileno()", "A socket, .*", NO_TIME, "No line .* socket .*"),
    ("os.openpty()[1]", "/dev/pts/.*", "Last written .* 8 seconds later.", "No line .* terminal .*"),
    ("os.open('/dev/zero', os.O_WRONLY)", "/dev/zero, .*", NO_TIME, "No line .* ordinary file."),
    ("os.open('/proc/self/comm', os.O_WRONLY)", "/proc/.*", NO_TIME, "No line .* ordinary file."),
    ("os.memfd_create('log')", "A file that has been deleted, .*", RECENT, "Last line: said"),
]:
    with running(python(f"""
import socket
os.dup2({place}, 1)
os.dup2(1, 2)
os.write(1, b'said')
time.sleep(100)
""")) as job:
        await_report(job, NO_DEADLOCK, "sleeping on a timer")
        expect(last_output(job), *entry)

# A descriptor that keeps being redirected never puts one file's line under the other's name.
with running(python("""
files = [os.open(name, os.O_WRONLY | os.O_CREAT) for name in ('ping', 'pong')]
for file, name in zip(files, (b'ping', b'pong')): os.write(file, name)
os.dup2(os.open(os.devnull, os.O_WRONLY), 2)
open('/proc/self/comm', 'wb', 0).write(b'ready')
for _ in range(100_000_000):
    for file in files: os.dup2(file, 1)
""")) as job:
    await_report(job, NO_DEADLOCK, r"ready \(")
    for _ in range(20):
        lines = last_output(job)
        if lines[-1].startswith("Last line"):
            assert lines[0].startswith(f"{HERE}/{lines[-1].split()[-1]}, "), lines


def seconds_to_examine(job, options):
    start = time.monotonic()
    examine(job, options=options)
    return time.monotonic() - start


run_alone()
with open("huge", "wb") as huge:
    huge.seek(50 * 10**9)
    huge.write(b"\ndone\n")
with shell("sleep 100 >>huge") as job:
    os.remove("huge")
    assert last_output(job)[2] == "Last line: done"
    assert seconds_to_examine(job, ["--tail"]) < seconds_to_examine(job, []) + 1
