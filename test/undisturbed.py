#!/usr/bin/env python3
# Looking drains no byte, sends no signal and doesn't even wake the job.
import fcntl
import os
import re
import signal
import struct
import subprocess
import termios

from harness import NO_DEADLOCK, UNCLEAR, await_report, examine, python, running


def condition(job):
    with open(f"/proc/{job.pid}/status") as status:
        return re.findall(r"^(?:State|SigPnd|ShdPnd|\w+_ctxt_switches):.*", status.read(), re.M)


def expect_undisturbed(job):
    before = condition(job)
    for _ in range(5):
        examine(job)
    assert condition(job) == before


def unread_bytes(pipe):
    return struct.unpack("i", fcntl.ioctl(pipe, termios.FIONREAD, bytes(4)))[0]


# With its signals blocked, any that was sent would show as pending.
WRITER = python("""
signal.pthread_sigmask(signal.SIG_BLOCK, signal.valid_signals())
os.write(1, bytes(range(256)) * 8192)
""")
with subprocess.Popen(WRITER, stdout=subprocess.PIPE) as job:
    await_report(job, NO_DEADLOCK, "full pipe")  # Its reader, this script, is polling the tool.
    queued = unread_bytes(job.stdout)
    expect_undisturbed(job)
    assert unread_bytes(job.stdout) == queued
    assert job.stdout.read() == bytes(range(256)) * 8192

# Merely opening a named pipe's other end would release this job.
OPENER = python("""
os.mkfifo('inbox')
handle = os.open('inbox', os.O_PATH)
os.open('inbox', os.O_WRONLY)
""")
with running(OPENER) as job:
    await_report(job, UNCLEAR, "to open the other end")
    expect_undisturbed(job)

# Each of these has an event waiting that it isn't watching, and that only comes once.
for wait in "select.select([pipe], [], [])", "poll.poll()", "epoll.poll()":
    with running(python(f"""
import select
signal.signal(signal.SIGUSR1, lambda *_: os._exit(len(spare.poll(0)) + len(os.read(news, 9))))
pipe = subprocess.Popen(['sleep', '100'], stdout=subprocess.PIPE).stdout
poll, epoll, spare = select.poll(), select.epoll(), select.epoll()
for watcher in poll, epoll: watcher.register(pipe, select.POLLIN)
news, announcer = os.pipe()
spare.register(news, select.EPOLLIN | select.EPOLLET | select.EPOLLONESHOT)
os.write(announcer, b'!')
{wait}
""")) as job:
        await_report(job, NO_DEADLOCK, "for sleep .* to write to a pipe")
        expect_undisturbed(job)
        job.send_signal(signal.SIGUSR1)
        assert job.wait(timeout=30) == 2
