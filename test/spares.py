#!/usr/bin/env python3
# Real cycles that a spare thread or child might break.
from harness import (
    NO_DEADLOCK, POSSIBLE, await_report, check, examine, follow_advice, python, running,
)

SEQ = "seq = subprocess.Popen(['seq', '900000'], stdout=subprocess.PIPE)\n"
LOOSE_CYCLE = r"\A.*\n  Some waits go around a cycle, through \w+ \(\d+\) and seq"


def with_thread(body):
    return python(f"""
import select
def spare():
    end = time.monotonic() + 100
    while time.monotonic() < end: {body}
threading.Thread(target=spare, daemon=True).start()
{SEQ}seq.wait()
""")


def with_child(command):
    return ["bash", "-c", f"{command} & coproc seq 900000; wait $COPROC_PID"]


def check_that_stopping_seq_ends(command, doubt, *patterns):
    with running(command) as job:
        follow_advice(job, await_report(
            job,
            POSSIBLE,
            rf"\APossible deadlock: \w+ \({job.pid}\) and seq \(\d+\) are waiting for each other",
            rf"isn't certain:\n  {doubt}.*\n\n",
            r"stuck:\n  Stop seq \((\d+)\), with `kill \1`\.\n(?!  Stop)",
            *patterns,
        ))


HEARTBEAT = "open('log', 'a').write('.'); time.sleep(0.05)"
for body in HEARTBEAT, "time.sleep(100)", "select.select([], [], [], 100)":
    check_that_stopping_seq_ends(
        with_thread(body), r"python3 \(\d+\) has another thread", "That frees python3"
    )
check_that_stopping_seq_ends(with_child("sleep 100"), r"sleep \(\d+\) is outside the cycle")

check(with_thread("pass"), NO_DEADLOCK, LOOSE_CYCLE)
check(with_child("while ((SECONDS < 100)); do :; done"), NO_DEADLOCK, LOOSE_CYCLE)

# One thread feeds cat, and another reads what comes out.
FILTER = """
cat = subprocess.Popen(['cat'], stdin=subprocess.PIPE, stdout=subprocess.PIPE, bufsize=0)
threading.Thread(target=cat.stdout.read, daemon=True).start()
for _ in range(int(100 / PAUSE)):
    cat.stdin.write(b'line\\n')
    time.sleep(PAUSE)
"""
check(python("PAUSE = 100" + FILTER), POSSIBLE, r"python3 \(\d+\) and cat", "another thread")
with running(python("PAUSE = 0.05" + FILTER)) as job:
    await_report(job, NO_DEADLOCK, "go around a cycle")
    code, report = examine(job, interval="1s")
    assert code == NO_DEADLOCK, report

check(python("""
threading.Thread(target=time.sleep, args=[100]).start()
os.read(os.pipe()[0], 1)
"""), NO_DEADLOCK, "itself can write")
check(python(SEQ + """
subprocess.Popen(['sleep', '100'], stdin=seq.stdout)
seq.wait()
"""), NO_DEADLOCK, r"only python3 \(\d+\) and sleep \(\d+\) can read")
