#!/usr/bin/env python3
# Real jobs that wait in poll, select and epoll.
import os
import re
import signal
import socket
import subprocess

from harness import (
    DEADLOCK, NO_DEADLOCK, POSSIBLE, UNCLEAR, await_report, check, python, running,
)

CALLS = "poll", "select", "epoll"

PRELUDE = """
import select, selectors
os.dup2(os.open(os.devnull, os.O_WRONLY), 2)
lock = open('l', 'w')
def start(*command):
    child = subprocess.Popen(command, stdout=subprocess.PIPE, stderr=subprocess.PIPE)
    return [child.stdout, child.stderr]
def wait(files, limit=None, event=selectors.EVENT_READ):
    selector = getattr(selectors, CALL.title() + 'Selector')()
    for file in files: selector.register(file, event)
    selector.select(limit)
"""
HOLD = "fcntl.flock(lock, fcntl.LOCK_EX)\n"
CAPTURE = HOLD + "pipes = start('flock', 'l', 'true')\n"
CYCLE = r"python3 \(\d+\) and flock \(\d+\)"
STOP_FLOCK = r"it:\n  Stop flock \((\d+)\), with `kill \1`\.\n"


def waiting_in(call, code):
    return python(f"CALL = {call!r}" + PRELUDE + code)


def only_doubt(text):
    return rf"isn't certain:\n  [^\n]*{text}[^\n]*\n\n"


def check_doubted(command, doubt, **streams):
    """The job is really stuck, but the report has just this one doubt."""
    check(command, POSSIBLE, only_doubt(doubt), is_stuck=True, **streams)


for call in CALLS:
    is_guess = call != "epoll"
    report = check(
        waiting_in(call, CAPTURE + "wait(pipes)"),
        DEADLOCK,
        rf"\ADeadlock: {CYCLE} are waiting for each other",
        r"for flock \(\d+\) to write to a pipe \(its descriptor \d+ or its descriptor \d+\)",
        STOP_FLOCK + ("  In turn, that could free python3" if is_guess else "  That frees python3"),
    )
    assert ("probably" in report) == is_guess, report

    check_doubted(waiting_in(call, CAPTURE + "wait(pipes, 100)"), "a time limit")
    check_doubted(waiting_in(call, CAPTURE + """
threading.Thread(target=time.sleep, args=[100], daemon=True).start()
wait(pipes)
"""), "has another thread")

    # A slow child, and a leftover daemon.
    check(waiting_in(call, "wait(start('sleep', '100'))"), NO_DEADLOCK, "the waits lead to sleep")
    check(waiting_in(call, "wait(start('sh', '-c', 'sleep 100 &'))"), NO_DEADLOCK,
          r"lead to sleep \((\d+), outside the job\)(?s:.*)Commands:(?s:.*) \1  sleep 100")

    # A second child.
    check(waiting_in(call, CAPTURE + "wait(pipes + start('sleep', '100'))"), NO_DEADLOCK,
          rf"\A.*\n  Some waits go around a cycle, through {CYCLE}\.")
    check(waiting_in(call, CAPTURE + "wait(pipes + start('flock', 'l', 'true'))"), DEADLOCK,
          r"it:\n  Stop python3 \((\d+)\), with `kill \1`\.\n.* flock .* flock .* would take turns")

# The parent's standard output is a terminal, a socket, or a pipe to an outsider.
with subprocess.Popen(["sleep", "100"], stdin=subprocess.PIPE) as sleeper:
    try:
        terminal, sockets = os.openpty(), socket.socketpair()
        for output in terminal[1], sockets[1], sleeper.stdin:
            check_doubted(waiting_in("poll", CAPTURE + "wait(pipes)"), "its standard output",
                          stdout=output)
            check(waiting_in("epoll", CAPTURE + "wait(pipes)"), DEADLOCK, stdout=output)
    finally:
        sleeper.kill()

# An outsider who only waits for that output isn't free.
with subprocess.Popen(["cat"], stdin=subprocess.PIPE) as cat:
    with running(waiting_in("poll", CAPTURE + "wait(pipes)"), stdout=cat.stdin) as job:
        cat.stdin.close()
        assert "cat (" not in await_report(job, DEADLOCK)

# A file of /proc looks ordinary, but can wake a poll.
OPEN_MOUNTS = "os.dup2(os.open('/proc/self/mounts', 0), 40)\n"
check_doubted(waiting_in("poll", CAPTURE + OPEN_MOUNTS + "wait(pipes)"), "its descriptor 40")

# A poll goes on as another call after it has been suspended.
with running(waiting_in("poll", CAPTURE + "wait(pipes)")) as job:
    await_report(job, DEADLOCK)
    job.send_signal(signal.SIGSTOP)
    await_report(job, NO_DEADLOCK, "suspended")
    job.send_signal(signal.SIGCONT)
    await_report(job, DEADLOCK)

# The pipe is still registered, though its descriptor now leads elsewhere.
check(waiting_in("epoll", CAPTURE + """
epoll = select.epoll()
epoll.register(pipes[0], select.EPOLLIN)
os.dup2(pipes[0].fileno(), 40)
os.dup2(0, pipes[0].fileno())
epoll.poll()
"""), DEADLOCK, r"a pipe \(its descriptor 40\)", "That frees python3")

# Parallel make.
MAKE = ["sh", "-c", "exec env -u MAKEFLAGS flock -o l make -j2 2> /dev/null"]
with open("Makefile", "w") as makefile:
    makefile.write("all: a b c\na b c:\n\tflock l true\n")
with running(MAKE) as job:
    own_pipe = r"make \(\d+\) catches signals, .* its own pipe"
    members = r"\APossible deadlock: flock \S+ make \S+ flock \S+ and flock"
    has_settled = r"(?s)\A(?!.*ran between two of the looks)"
    report = await_report(job, POSSIBLE, members, own_pipe, has_settled)

    # Make also keeps a pipe that has no writer, which is a doubt where more than init is unseen.
    if not re.search(r"a container|files of \d+ processes", report):
        assert re.search(only_doubt(own_pipe), report), report
with open("Makefile", "w") as makefile:
    makefile.write("all: a b c\na b c:\n\tsleep 100\n")
check(MAKE, NO_DEADLOCK, r"the waits lead to sleep \S+ and sleep")

# The child may be waiting for a silent server.
with socket.create_server(("127.0.0.1", 0)) as server:
    for call in CALLS:
        report = check(waiting_in(call, f"""
import socket
(request, requester), (answer, answerer) = os.pipe(), os.pipe()
if os.fork():
    os.close(request), os.close(answerer)
    os.read(answer, 1)
os.dup2(request, 0), os.dup2(answerer, 1)
os.closerange(3, 20)
connection = socket.create_connection({server.getsockname()})
wait([0, connection])
"""), UNCLEAR, r"\A.*\n  Some waits go around a cycle, through python3 \S+ and python3",
                       r"a socket \(its descriptor 3\)")
        assert not re.search("kill|To break it", report), report

# A wait for room in a pipe.
FULL = HOLD + """
child = subprocess.Popen(['flock', 'l', 'cat'], stdin=subprocess.PIPE)
os.write(child.stdin.fileno(), bytes(fcntl.fcntl(child.stdin, fcntl.F_GETPIPE_SZ)))
wait([child.stdin], event=selectors.EVENT_WRITE)
"""
check(waiting_in("epoll", FULL), DEADLOCK, r"for flock \(\d+\) to read a pipe", "That frees python3")
check(waiting_in("poll", FULL), UNCLEAR, "waiting for a lock", "waiting for events")

check(waiting_in("epoll", "wait([os.pipe()[0]])"), UNCLEAR, "waiting for events")
check(waiting_in("select", "wait([], 100)"), NO_DEADLOCK, "is sleeping on a timer")
