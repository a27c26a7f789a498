#!/usr/bin/env python3
# Real filters that wait in poll or select for room in their output, as xz does.
import re

from harness import DEADLOCK, NO_DEADLOCK, POSSIBLE, await_report, follow_advice, python, running

FILTER = python("""
import select
os.set_blocking(1, False)
while data := os.read(0, 4096):
    select.select([], [1], [])
    os.write(1, data)
""")


def never_reading(command):
    return python(f"""
from subprocess import PIPE, Popen
os.dup2(os.open(os.devnull, os.O_WRONLY), 2)
child = Popen({command!r}, stdin=PIPE, stdout=PIPE)
Popen(['head', '-c', '3M', '/dev/urandom'], stdout=child.stdin)
child.stdin.close()
child.wait()
""")


for command, name, verdict in (["xz", "-0"], "xz", POSSIBLE), (FILTER, "python3", DEADLOCK):
    with running(never_reading(command)) as job:
        follow_advice(job, await_report(
            job,
            verdict,
            rf"(?s)\A[\w ]+: python3 \({job.pid}\) and {name} \((\d+)\) are waiting for each other"
            rf".*:\n  Stop {name} \(\1\), with `kill \1`[^\n]*\n  That frees python3 \({job.pid}\)",
            rf"probably for python3 \({job.pid}\) to read a pipe \(its standard output\)\.",
            r"head \(\d+\) is blocked writing .* So it's held up too",
        ))


def check_slow(pipeline, *patterns):
    with running(["sh", "-c", f"exec 2> /dev/null; {pipeline}"]) as job:
        report = await_report(job, NO_DEADLOCK, r"\A.*the waits lead to sleep", *patterns)
        assert not re.search("kill|go around a cycle", report), report


ROOM = r"xz \(\d+\) is waiting for events, .* to read a pipe \(its standard output\)"
check_slow("head -c 3M /dev/urandom | xz -0 | (sleep 100; cat > out.xz)", ROOM)
check_slow("head -c 3M /dev/urandom | xz -0 | xz -d | (sleep 100; cat > out)", rf"({ROOM}.*\n.*){{2}}")
check_slow("sleep 100 | xz -0 | cat", r"xz .* probably for sleep \(\d+\) to write to a pipe")
