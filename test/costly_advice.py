#!/usr/bin/env python3
# Where stopping any one process wouldn't help, finding that out mustn't cost much more than looking.
from harness import (
    DEADLOCK, await_report, cost_of_examining, follow_advice, python, run_alone, running,
)
from snippets import pool_of_cats

SIZE = 1000
EVERYONE = rf"(?m)^Commands:\n(.*\n){{{SIZE + 1}}}"


def cost_of(code, stopped=SIZE):
    with running(python(code)) as job:
        report = await_report(job, DEADLOCK, EVERYONE, f"Stop .* and {stopped - 5} others")
        cost = cost_of_examining(job)
        follow_advice(job, report)
        return cost


run_alone()

# If the parent has closed its own write end, it's outside the cycle, and there's only one choice to
# try.
POOL = pool_of_cats(SIZE)
plain = cost_of(POOL + "os.close(write_end); os.wait()")

INHERITED_LOCK = f"""
lock = open('lock', 'w')
fcntl.flock(lock, fcntl.LOCK_EX)
for _ in range({SIZE}):
    subprocess.Popen(['flock', 'lock', 'true'], pass_fds=[lock.fileno()])
os.wait()
"""

# Each shell has a shared lock, and a child that wants the file to itself. Stopping that child does
# free its shell, but nobody else.
UPGRADERS = f"""
(ready, announcer), (gate, opener) = os.pipe(), os.pipe()
script = 'exec 9> shared; flock -s 9; echo; read _; flock shared true ' + REDIRECTION + '; exit'
for _ in range({SIZE // 2}):
    subprocess.Popen(['sh', '-c', script], stdin=gate, stdout=announcer)
    os.read(ready, 1)
os.close(opener)
os.wait()
"""

costs = {
    "pool": cost_of(POOL + "os.wait()"),
    "inherited lock": cost_of(INHERITED_LOCK),
    "upgraders": cost_of("REDIRECTION = ''" + UPGRADERS, SIZE // 2),
    "upgraders that inherit nothing": cost_of("REDIRECTION = '9>&-'" + UPGRADERS, SIZE // 2),
}
assert max(costs.values()) < 5 * plain, f"they took {costs}, and a plain pool {plain:.1f}s"
