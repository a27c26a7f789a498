#!/usr/bin/env python3
# Looking drains no byte, sends no signal and doesn't even wake the job.
import fcntl
import os
import re
import signal
import struct
import subprocess
import termios

from harness import NO_DEADLOCK, UNCLEAR, await_report, examine, last_output, python, running


def condition(job):
    with open(f"/proc/{job.pid}/status") as status:
        return re.findall(r"^(?:State|SigPnd|ShdPnd|\w+_ctxt_switches):.*", status.read(), re.M)


def expect_undisturbed(job):
    before = condition(job)
    for _ in range(5):
        examine(job)
        examine(job, options=["--tail"])
    assert condition(job) == before


def unread_bytes(pipe):
    return struct.unpack("i", fcntl.ioctl(pipe, termios.FIONREAD, bytes(4)))[0]


# With its signals blocked, any that was sent would show as pending.
WRITER = python("""
signal.pthread_sigmask(signal.SIG_BLOCK, signal.valid_signals())
os.write(1, bytes(range(256)) * 8192)
""")
with subprocess.Popen(WRITER, stdout=subprocess.PIPE) as job:
    await_report(job, NO_DEADLOCK, "full pipe")  # Its reader, this script, is polling the tool.
    queued = unread_bytes(job.stdout)
    expect_undisturbed(job)
    assert unread_bytes(job.stdout) == queued
    assert job.stdout.read() == bytes(range(256)) * 8192

# Merely opening a named pipe's other end would release this job.
OPENER = python("""
os.mkfifo('inbox')
handle = os.open('inbox', os.O_PATH)
os.open('inbox', os.O_WRONLY)
""")
with running(OPENER) as job:
    await_report(job, UNCLEAR, "to open the other end")
    expect_undisturbed(job)

# Each of these has an event waiting that it isn't watching, and that only comes once.
for wait in "select.select([pipe], [], [])", "poll.poll()", "epoll.poll()":
    with running(python(f"""
import select
signal.signal(signal.SIGUSR1, lambda *_: os._exit(len(spare.poll(0)) + len(os.read(news, 9))))
pipe = subprocess.Popen(['sleep', '100'], stdout=subprocess.PIPE).stdout
poll, epoll, spare = select.poll(), select.epoll(), select.epoll()
for watcher in poll, epoll: watcher.register(pipe, select.POLLIN)
news, announcer = os.pipe()
spare.register(news, select.EPOLLIN | select.EPOLLET | select.EPOLLONESHOT)
os.write(announcer, b'!')
{wait}
""")) as job:
        await_report(job, NO_DEADLOCK, "for sleep .* to write to a pipe")
        expect_undisturbed(job)
        job.send_signal(signal.SIGUSR1)
        assert job.wait(timeout=30) == 2

# Merely opening these jobs' logs would signal the first, and wake the others.
WATCH = """
import ctypes
libc = ctypes.CDLL(None)
events = libc.inotify_init()
os.makedirs('elsewhere', exist_ok=True)
assert libc.inotify_add_watch(events, b'{}', {}) > 0
os.read(events, 999)
"""
IN_ACCESS, IN_MODIFY, IN_OPEN = 0x1, 0x2, 0x20
os.mkdir("logs")
for wait, shown in [
    ("fcntl.fcntl(1, fcntl.F_SETLEASE, fcntl.F_WRLCK); signal.pause()", "break a lease"),
    (WATCH.format("logs/log", IN_ACCESS), "might wake"),
    (WATCH.format("logs", IN_OPEN), "might wake"),
    (WATCH.format("logs/log", IN_MODIFY), "Last line: said"),
    (WATCH.format("elsewhere", IN_OPEN), "Last line: said"),
]:
    with running(python(f"""
for fd in 1, 2: os.dup2(os.open(os.devnull, os.O_WRONLY), fd)
os.dup2(os.open('logs/log', os.O_WRONLY | os.O_CREAT), 1)
os.write(1, b'said')
{wait}
""")) as job:
        await_report(job, UNCLEAR, "for a signal|isn't a pipe")
        expect_undisturbed(job)
        assert shown in last_output(job, UNCLEAR)[2]
        assert job.poll() is None
