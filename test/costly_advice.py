#!/usr/bin/env python3
# Where stopping any one process wouldn't help, finding that out mustn't cost much more than looking.
import resource

from harness import DEADLOCK, await_report, examine, follow_advice, python, running

SIZE = 1000
EVERYONE = rf"(?m)^Commands:\n(.*\n){{{SIZE + 1}}}"


def cpu_seconds():
    usage = resource.getrusage(resource.RUSAGE_CHILDREN)
    return usage.ru_utime + usage.ru_stime


def cost_of(code):
    with running(python(code)) as job:
        report = await_report(job, DEADLOCK, EVERYONE, f"Stop .* and {SIZE - 5} others")
        before = cpu_seconds()
        examine(job)
        cost = cpu_seconds() - before
        follow_advice(job, report)
        return cost


# Every worker has inherited the queue's write end. If the parent has closed its own, it's outside
# the cycle, and there's only one choice to try.
POOL = f"""
read_end, write_end = os.pipe()
for _ in range({SIZE}):
    subprocess.Popen(['cat'], stdin=read_end, pass_fds=[write_end])
"""
plain = cost_of(POOL + "os.close(write_end); os.wait()")
tangled = cost_of(POOL + "os.wait()")
assert tangled < 5 * plain, f"the pool took {tangled:.1f}s, and a plain one {plain:.1f}s"
