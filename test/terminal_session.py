#!/usr/bin/env python3
# Stopping the leader of a terminal's session sends SIGHUP to the others in it.
import os
import pathlib

from harness import DEADLOCK, await_report, comes_true, follow_advice, named, python, running

master, slave = os.openpty()
TERMINAL = f"os.close(os.open({os.ttyname(slave)!r}, os.O_RDWR))\n"  # The job leads its session.
IGNORE = "signal.signal(signal.SIGHUP, signal.SIG_IGN)\n"
SORTS = """
sorts = [subprocess.Popen(['sort', '-o', name], stdin=subprocess.PIPE) for name in ('out1', 'out2')]
for sort in sorts: os.write(sort.stdin.fileno(), b'row\\n')
os.wait()
"""
OUTPUTS = [pathlib.Path("out1"), pathlib.Path("out2")]

for setup, survives in (TERMINAL, False), (TERMINAL + IGNORE, True), ("", True):
    for output in OUTPUTS:
        output.write_text("")
    with running(python(setup + SORTS)) as job:
        report = await_report(job, DEADLOCK, r"\ADeadlock: python3 \S+ sort \S+ and sort")
        sorts = named(report, r"\ADeadlock:") - {str(job.pid)}
        assert named(report, "  Stop ") == {str(job.pid)}, report
        assert named(report, "That frees|could free") == (sorts if survives else set()), report
        assert named(report, "may be ended too") & sorts == (set() if survives else sorts), report
        follow_advice(job, report)
        if survives:
            assert comes_true(lambda: all(output.read_text() == "row\n" for output in OUTPUTS))
