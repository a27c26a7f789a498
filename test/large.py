#!/usr/bin/env python3
# Jobs of many processes. Pass a number to try another size.
import sys

from harness import DEADLOCK, NO_DEADLOCK, await_report, check, last_output, python, running
from snippets import pool_of_cats

size = int(sys.argv[1]) if len(sys.argv) > 1 else 300

CHAIN = f"""
output, first_input = os.pipe()
for _ in range({size}):
    read_end, write_end = os.pipe()
    os.posix_spawnp('cat', ['cat'], {{}}, file_actions=[
        (os.POSIX_SPAWN_DUP2, output, 0), (os.POSIX_SPAWN_DUP2, write_end, 1)])
    os.close(output)
    os.close(write_end)
    output = read_end
"""
check(python(CHAIN + "os.read(output, 1)"), DEADLOCK, f"and {size - 4} others are waiting")
check(python(CHAIN + "time.sleep(300)"), NO_DEADLOCK, "lead to python", "sleeping on a timer")

# Each cat waits on all of them.
POOL = pool_of_cats(size) + "os.close(write_end); os.wait()"
check(python(POOL), DEADLOCK, f"Stop .* and {size - 5} others")

# Everyone queues for a lock whose holder is stuck on its own pipe.
QUEUE = f"""
lock = open('lock', 'w')
fcntl.flock(lock, fcntl.LOCK_EX)
for _ in range({size}):
    subprocess.Popen(['flock', MODE, 'lock', 'true'])
os.write(os.pipe()[1], bytes(4 << 20))
"""
check(python("MODE = '-x'" + QUEUE), DEADLOCK, f"and {size - 5} others would take turns, in")
check(python("MODE = '-s'" + QUEUE), DEADLOCK, rf"(  That frees flock .*\n){{{size}}}")

# Each worker has a log of its own, and they all share the one for errors.
LOGGERS = f"""
os.dup2(os.open('errors', os.O_WRONLY | os.O_CREAT), 2)
for number in range({size}):
    with open(f'log{{number}}', 'w') as log:
        print('x' * 70_000, f'step {{number}}', sep='\\n', file=log, flush=True)
        subprocess.Popen(['sleep', '300'], stdout=log)
time.sleep(300)
"""
with running(python(LOGGERS)) as job:
    await_report(job, NO_DEADLOCK, rf"\({job.pid}\) is sleeping")
    lines = last_output(job)
    assert lines[0].endswith(f"and {size - 4} others:"), lines[0]
    assert sorted(lines[5::3]) == sorted(f"Last line: step {number}" for number in range(size))
