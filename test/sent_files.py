#!/usr/bin/env python3
# Real jobs whose pipes have been sent through a socket, and not yet received.
import os

from harness import DEADLOCK, POSSIBLE, await_report, check, comes_true, python, run_alone, running

run_alone()  # Such a file casts doubt on the other scripts' deadlocks too.

# The worker is too busy to take the pipe's write end out of its socket, so no descriptor shows it.
check(python("""
import socket
boss, worker = socket.socketpair()
if os.fork() == 0:
    time.sleep(60)
    os.write(socket.recv_fds(worker, 1, 1)[1][0], b'!')
    os._exit(0)
read_end, write_end = os.pipe()
socket.send_fds(boss, [b'!'], [write_end])
os.read(read_end, 1)
"""), POSSIBLE, "might hold the same pipe", "Files that were sent to .* couldn't be seen")

# The receiver is a daemon that has nothing else to do with the job.
DAEMON = python("""
import socket
inbox = socket.socket(socket.AF_UNIX, socket.SOCK_DGRAM)
inbox.bind('inbox')
time.sleep(100)
""")
CLIENT = python("""
import socket
outbox = socket.socket(socket.AF_UNIX, socket.SOCK_DGRAM)
outbox.connect('inbox')
read_end, write_end = os.pipe()
socket.send_fds(outbox, [b'!'], [write_end])
os.read(read_end, 1)
""")
with running(DAEMON) as daemon:
    assert comes_true(lambda: os.path.exists("inbox"))
    with running(["sh", "-c", '"$@"; exit', "sh", *CLIENT]) as job:
        await_report(job, POSSIBLE, rf"isn't certain:\n(  .*\n)*  .*process {daemon.pid} has yet")
        daemon.kill()
        await_report(job, DEADLOCK, "is waiting for itself")
