#!/usr/bin/env python3
# Real jobs in which a thread has descriptors of its own.
from harness import DEADLOCK, NO_DEADLOCK, check, python

# The parent reads its own pipe. In the child, only one thread still has the write end.
JOB = """
import ctypes
CLONE_FILES = 0x400
read_end, write_end = os.pipe()
if os.fork():
    os.read(read_end, 1)
    os._exit(0)
is_apart = threading.Event()
def write_later():
    assert ctypes.CDLL(None).unshare(CLONE_FILES) == 0
    is_apart.set()
    {pause}
    os.write(write_end, b'!')
writer = threading.Thread(target=write_later)
writer.start()
is_apart.wait()
os.close(write_end)
open('/proc/self/comm', 'wb', 0).write(b'child')
writer.join()
"""
CHILD_CAN_WRITE = r"only .*child \(\d+\).* can write"

check(python(JOB.format(pause="time.sleep(100)")), NO_DEADLOCK, CHILD_CAN_WRITE)

# If that thread reads the pipe too, stopping the parent alone would leave it stuck.
check(python(JOB.format(pause="os.read(read_end, 1)")), DEADLOCK, CHILD_CAN_WRITE, r"kill \d+ \d+")
