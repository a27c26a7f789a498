#!/usr/bin/env python3
# Each process to be stopped gets a command that ends it, whatever it does with SIGTERM.
import re

from harness import DEADLOCK, await_report, children_of, follow_advice, python, running

CATCH = "signal.signal(signal.SIGTERM, lambda *_: None)\n"
IGNORE = "signal.signal(signal.SIGTERM, signal.SIG_IGN)\n"
BLOCK = "signal.pthread_sigmask(signal.SIG_BLOCK, [signal.SIGTERM])\n"
WRITE = "while True: os.write(1, bytes(4096))\n"


def parent_of(child, setup=""):
    return python(f"{setup}subprocess.Popen({child!r}, stdout=subprocess.PIPE).wait()")


def expect_advice(command, expected, reason=None):
    """In the expected commands, {0} and {1} are the job's children, oldest first."""
    with running(command) as job:
        report = await_report(job, DEADLOCK)
        children = children_of(job)
        assert re.findall(r"`(kill .*?)`", report) == [
            line.format(*children) for line in expected
        ], report
        assert reason in report if reason else "SIGTERM" not in report.split("Commands:")[0], report
        assert re.search(rf"That frees \S+ \({job.pid}\)", report), report
        follow_advice(job, report)


TRAP = ["bash", "-c", "trap 'echo stopping; exit 1' TERM; while :; do echo row; done"]
for catcher in TRAP, python(CATCH + WRITE):
    expect_advice(parent_of(catcher), ["kill {0}", "kill -KILL {0}"], "catches SIGTERM")

expect_advice(parent_of(python(IGNORE + WRITE)), ["kill -KILL {0}"], "ignores SIGTERM")
expect_advice(parent_of(python(BLOCK + WRITE)), ["kill -KILL {0}"], "blocks SIGTERM")
expect_advice(parent_of(python(WRITE), setup=CATCH), ["kill {0}"])

# Any one thread that doesn't block the signal will take it.
SPARE_THREAD = "threading.Thread(target=threading.Event().wait).start()\n"
expect_advice(parent_of(python(SPARE_THREAD + BLOCK + WRITE)), ["kill {0}"])
expect_advice(parent_of(python(BLOCK + SPARE_THREAD + WRITE)), ["kill -KILL {0}"], "blocks SIGTERM")

expect_advice(python("""
read_end, write_end = os.pipe()
for handler in signal.SIG_DFL, signal.SIG_IGN:
    if os.fork() == 0:
        signal.signal(signal.SIGTERM, handler)
        os.read(read_end, 1)
        os._exit(0)
os.close(read_end)
os.close(write_end)
os.wait()
os.wait()
"""), ["kill {0}", "kill -KILL {1}"], "ignores SIGTERM")
