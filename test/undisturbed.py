#!/usr/bin/env python3
# Looking drains no byte, sends no signal and doesn't even wake the job.
import fcntl
import os
import re
import struct
import subprocess
import termios

from harness import NO_DEADLOCK, UNCLEAR, await_report, examine, python, running


def condition(job):
    with open(f"/proc/{job.pid}/status") as status:
        return re.findall(r"^(?:State|SigPnd|ShdPnd|\w+_ctxt_switches):.*", status.read(), re.M)


def expect_undisturbed(job):
    before = condition(job)
    for _ in range(5):
        examine(job)
    assert condition(job) == before


def unread_bytes(pipe):
    return struct.unpack("i", fcntl.ioctl(pipe, termios.FIONREAD, bytes(4)))[0]


# With its signals blocked, any that was sent would show as pending.
WRITER = python("""
signal.pthread_sigmask(signal.SIG_BLOCK, signal.valid_signals())
os.write(1, bytes(range(256)) * 8192)
""")
with subprocess.Popen(WRITER, stdout=subprocess.PIPE) as job:
    await_report(job, NO_DEADLOCK, "full pipe")  # Its reader, this script, is polling the tool.
    queued = unread_bytes(job.stdout)
    expect_undisturbed(job)
    assert unread_bytes(job.stdout) == queued
    assert job.stdout.read() == bytes(range(256)) * 8192

# Merely opening a named pipe's other end would release this job.
OPENER = python("""
os.mkfifo('inbox')
handle = os.open('inbox', os.O_PATH)
os.open('inbox', os.O_WRONLY)
""")
with running(OPENER) as job:
    await_report(job, UNCLEAR, "to open the other end")
    expect_undisturbed(job)
