#!/usr/bin/env python3
# Real jobs in which a thread has descriptors of its own, and what many threads cost.
from harness import (
    DEADLOCK, NO_DEADLOCK, await_report, check, cost_of_examining, python, run_alone, running,
)

# The parent reads its own pipe. In the child, only one thread still has the write end.
JOB = """
import ctypes
CLONE_FILES = 0x400
read_end, write_end = os.pipe()
if os.fork():
    os.read(read_end, 1)
    os._exit(0)
is_apart = threading.Event()
def write_later():
    assert ctypes.CDLL(None).unshare(CLONE_FILES) == 0
    is_apart.set()
    {pause}
    os.write(write_end, b'!')
writer = threading.Thread(target=write_later)
writer.start()
is_apart.wait()
os.close(write_end)
open('/proc/self/comm', 'wb', 0).write(b'child')
writer.join()
"""
CHILD_CAN_WRITE = r"only .*child \(\d+\).* can write"

check(python(JOB.format(pause="time.sleep(100)")), NO_DEADLOCK, CHILD_CAN_WRITE)

# If that thread reads the pipe too, stopping the parent alone would leave it stuck.
check(python(JOB.format(pause="os.read(read_end, 1)")), DEADLOCK, CHILD_CAN_WRITE, r"kill \d+ \d+")


def cost_of(start):
    with running(python(f"""
pipes = [os.pipe() for _ in range(250)]
def doze(pause):
    for _ in range(int(200 / pause)): time.sleep(pause)
    os._exit(0)
for _ in range(199): {start}
open('/proc/self/comm', 'wb', 0).write(b'ready')
time.sleep(200)
""")) as job:
        await_report(job, NO_DEADLOCK, r"ready \(")
        return min(cost_of_examining(job) for _ in range(2))  # One timing may be a third too high.


run_alone()

# With 500 descriptors, 200 busy threads cost little more than as many idle processes: a few seconds.
threads = cost_of("threading.Thread(target=doze, args=[0.005]).start()")
processes = cost_of("os.fork() or doze(200)")
assert threads < 2 * processes, f"the threads took {threads}s, and the processes {processes}s"


def cost_of_event_waits(call, children, setup):
    with running(python(f"""
import select
os.dup2(os.open(os.devnull, os.O_WRONLY), 2)
lock = open('lock', 'w')
fcntl.flock(lock, fcntl.LOCK_EX)
flocks = [subprocess.Popen(['flock', 'lock', 'true'], stdout=subprocess.PIPE) for _ in range({children})]
def watching():
    watcher = select.{call}()
    for flock in flocks: watcher.register(flock.stdout, select.POLLIN)
    return watcher
watchers = {setup}
for watcher in watchers[1:]: threading.Thread(target=watcher.poll).start()
watchers[0].poll()
""")) as job:
        await_report(job, DEADLOCK, "Stop python3")
        return cost_of_examining(job)


# Nor do 200 threads in event waits cost much more, even if each has an epoll that watches it all.
costs = [
    cost_of_event_waits("poll", 500, "[watching() for _ in range(200)]"),
    cost_of_event_waits("epoll", 500, "[watching()] * 200"),
    cost_of_event_waits("epoll", 300, "[watching() for _ in range(200)]"),
]
assert max(costs) < 3 * processes, f"the event waits took {costs}, and the processes {processes}s"
