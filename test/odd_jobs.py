#!/usr/bin/env python3
# Real jobs that are easy to misjudge.
import os
import shutil
import signal

from harness import (
    DEADLOCK, NO_DEADLOCK, POSSIBLE, UNCLEAR, await_report, check, examine, python, running, sample,
)
from snippets import LOCK_BYTES

CAT = "cat = subprocess.Popen(['cat'], stdin=subprocess.PIPE)\n"
HOLD = "lock = open('lock', 'w'); fcntl.flock(lock, fcntl.LOCK_EX)\n"

# Deadlocks: alone, in a thread, on a POSIX lock, on open-file locks, on inherited locks, in bash.
check(python("os.write(os.pipe()[1], bytes(4 << 20))"), DEADLOCK, "is waiting for itself")
check(python(CAT + "t = threading.Thread(target=cat.wait); t.start(); t.join()"), DEADLOCK)
check(python("""
lock = open('lock', 'w')
fcntl.lockf(lock, fcntl.LOCK_EX, 10)
os.wait() if os.fork() else fcntl.lockf(lock, fcntl.LOCK_EX, 1, 9)
"""), DEADLOCK, "waiting for a lock")
check(python(LOCK_BYTES + """
files = [open('lock', 'w'), open('lock', 'w')]
for byte in 0, 1: lock_bytes(files[byte], byte, byte)
me = 1 if os.fork() else 0
files[1 - me].close()
lock_bytes(files[me], 1 - me, 1 - me)
"""), DEADLOCK, "could take the lock")
check(["flock", "twice", "flock", "twice", "true"], DEADLOCK, "itself can release")
check(
    ["bash", "-c", "trap : EXIT; exec > >(cat) 9> own; flock 9; x=$(flock own true)"],
    DEADLOCK,
    r"cat .* held up too",
)

# A wait by pidfd is for that child alone, however busy the others are.
check(python(CAT + """
subprocess.Popen(['sleep', '60'])
os.waitid(os.P_PIDFD, os.pidfd_open(cat.pid), os.WEXITED)
"""), DEADLOCK, r"is waiting for cat \(\d+\) to exit")

# The parent is in its own way, so it doesn't matter that the child it also waits for may time out.
check(python("""
def share():
    file = open('shared', 'w')
    fcntl.flock(file, fcntl.LOCK_SH)
    return file
(request, requester), (ready, announcer) = os.pipe(), os.pipe()
if os.fork() == 0:
    os.close(requester)
    signal.signal(signal.SIGALRM, lambda *_: None)
    lock = share()
    os.write(announcer, b'!')
    os.read(request, 1)
    os._exit(0)
os.read(ready, 1)
lock = share()
fcntl.flock(open('shared', 'w'), fcntl.LOCK_EX)
"""), DEADLOCK, "is waiting for itself", "empty pipe .* held up too")

# Cycles, or near cycles, that will end by themselves.
check(python(CAT + "threading.Timer(60, cat.stdin.close).start(); cat.wait()"), POSSIBLE,
      "waiting for cat", "timer")
check(python(HOLD + "subprocess.run(['flock', '-w', '60', 'lock', 'true'])"), POSSIBLE, "a timer")
check(["sh", "-c", "mkfifo inbox; read line <> inbox"], POSSIBLE, "named pipe", "/inbox")
check(python("""
read_end, write_end = os.pipe()
signal.signal(signal.SIGUSR1, lambda *_: os.write(write_end, b'!'))
os.read(read_end, 1)
"""), POSSIBLE, "a handler might write")
check(python(CAT + """
query = subprocess.Popen(['sleep', '60'])
signal.signal(signal.SIGCHLD, lambda *_: cat.stdin.close())
cat.wait()
"""), POSSIBLE, "might act when sleep")

# A helper will have the script close the pipe. It takes both the helper and the handler.
HANDLER = "signal.signal(signal.SIGUSR1, lambda *_: cat.stdin.close())\n"
check(python(CAT + HANDLER + "subprocess.Popen(['sh', '-c', 'sleep 100; kill -USR1 $PPID']); cat.wait()"),
      POSSIBLE, r"isn't certain:\n  python3 \(\d+\) catches SIGUSR1, .* sh \(\d+\) or sleep \(\d+\)")
check(python(CAT + HANDLER + "cat.wait()"), DEADLOCK)
check(python(CAT + "helper = subprocess.Popen(['sleep', '100']); cat.wait()"), DEADLOCK, "sleeping")

# The deadlock is someone else's, and the job will give up waiting for it.
with running(python(HOLD + CAT + "cat.wait()")) as holder:
    await_report(holder, DEADLOCK)
    check(["flock", "-w", "100", "lock", "true"], POSSIBLE,
          r"might still end.\n  flock \(\d+\) may have set a timer that will end its wait")

# A wait that /proc doesn't spell out.
check(python(HOLD + """
import socket
connection = socket.socketpair()
subprocess.run(['flock', 'lock', 'true'], capture_output=True)
"""), UNCLEAR, "waiting for a lock", "who could wake python")

with running(sample("deadlocked/export.py")) as job:
    await_report(job, DEADLOCK)
    job.send_signal(signal.SIGSTOP)
    await_report(job, NO_DEADLOCK, f"kill -CONT {job.pid}")

# Busy jobs, whose processes change their waits or vanish in the middle of a look.
PING_PONG = python("""
cat = subprocess.Popen(['cat'], stdin=subprocess.PIPE, stdout=subprocess.PIPE, bufsize=0)
end = time.monotonic() + 60
while time.monotonic() < end:
    cat.stdin.write(b'!')
    cat.stdout.read(1)
""")
CHURN = ["sh", "-c", "for _ in $(seq 50000); do x=$(echo a | cat | cat); done"]
for command in PING_PONG, CHURN:
    with running(command) as job:
        for _ in range(50):
            code, report = examine(job, interval="1ms")
            assert code in (NO_DEADLOCK, POSSIBLE, UNCLEAR), report
        await_report(job, NO_DEADLOCK, "read or wrote")

# While a redirection lasts, a shell keeps its own output under another descriptor. The parent has
# left its copy of the write end open, so if the shell's is missed, it seems to wait for itself.
REDIRECTING = "while ((SECONDS < 200)); do read line < /etc/passwd > /dev/null; done; echo done"
with running(python(f"""
read_end, write_end = os.pipe()
subprocess.Popen(['bash', '-c', {REDIRECTING!r}], stdout=write_end)
os.read(read_end, 1)
""")) as job:
    await_report(job, NO_DEADLOCK, "lead to bash")
    for _ in range(200):
        code, report = examine(job, interval="1ms")
        assert code == NO_DEADLOCK, report

# Without its capabilities, the tool sees as little of root's jobs as an ordinary user would.
if os.getuid() == 0 and shutil.which("setpriv"):
    with running(sample("deadlocked/export.py")) as job:
        await_report(job, DEADLOCK)
        code, report = examine(job, wrapper=["setpriv", "--bounding-set", "-all"])
        assert code == UNCLEAR and "the system hides" in report, report
