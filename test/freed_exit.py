#!/usr/bin/env python3
# The advice works even if each process that it frees simply exits.
import re
import subprocess

from harness import (
    DEADLOCK, await_report, comes_true, follow_advice, named, python, running, waits_of,
)


def check_who_is_left(command, size, choose, stranded=()):
    """`choose` picks those to be stopped, and `stranded` has positions, among the job's commands."""
    with running(command) as job:
        has_started = rf"Commands:\n(.*\n){{{size}}}\Z"
        report = await_report(job, DEADLOCK, has_started, r"(?s)\A(?!.*is running)")
        everyone = re.findall(r"(?m)^ *(\d+)  (.*)", report.split("Commands:")[1])
        assert named(report, "  Stop ") == {pid for pid, _ in choose(everyone)}, report
        left = {everyone[at][0] for at in stranded}
        assert named(report, "stay stuck") == left, report
        assert not left & named(report, "That frees|could free|take turns"), report

        follow_advice(job, report)
        for pid, _ in everyone:
            assert pid in left or comes_true(lambda: not waits_of(pid)), f"{pid} is left:\n{report}"
        assert all(map(waits_of, left)), report


def running_command(text):
    return lambda everyone: [(pid, command) for pid, command in everyone if command == text]


XARGS = "xargs -P2 -n1 flock l true"
check_who_is_left(["sh", "-c", f"seq 2 | flock l {XARGS}"], 5, lambda everyone: everyone[3:])
subprocess.run(["flock", "-n", "l", "true"], check=True)
check_who_is_left(["sh", "-c", f"seq 2 | flock -o l {XARGS}"], 5, running_command(XARGS))
subprocess.run(["flock", "-n", "l", "true"], check=True)

# Nobody has closed either end of the pipe.
check_who_is_left(python("""
read_end, _ = os.pipe()
if os.fork() == 0:
    for _ in range(2):
        if os.fork() == 0:
            os.read(read_end, 1)
            os._exit(0)
    os.wait()
os.wait()
os._exit(0)
"""), 4, lambda everyone: everyone[2:])

# The script captures its child's output, but has kept the write end too.
check_who_is_left(python("""
import select
os.dup2(0, 2)
lock = open('l', 'w')
fcntl.flock(lock, fcntl.LOCK_EX)
read_end, write_end = os.pipe()
subprocess.Popen(['flock', 'l', 'true'], stdout=write_end)
select.select([read_end], [], [])
"""), 2, lambda everyone: everyone[:1])

# Cat only queues behind the cycle, but it has inherited the write end of its own input.
check_who_is_left(python("""
read_end, write_end = os.pipe()
subprocess.Popen(['cat'], stdin=read_end, pass_fds=[write_end])
subprocess.Popen(['seq', '900000'], stdout=subprocess.PIPE).wait()
"""), 3, running_command("seq 900000"), stranded=[1])
