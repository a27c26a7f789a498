#!/usr/bin/env python3
# Each job in jobs/ gets the right verdict and story, and the advice ends each deadlock.
from harness import DEADLOCK, NO_DEADLOCK, check, sample

check(
    sample("deadlocked/export.py"),
    DEADLOCK,
    r"python3 \(\d+\) is waiting for gzip \(\d+\) to exit",
    r"gzip \(\d+\) is blocked writing to a full pipe .* only python3 \(\d+\) can read",
    r"Stop gzip .*\n  That frees python3",
)
check(
    sample("deadlocked/forgotten_close.py"),
    DEADLOCK,
    r"sort \(\d+\) is waiting to read an empty pipe .* only python3 \(\d+\) can write",
    "would reach the end of its input",
)
check(
    sample("deadlocked/lock_order.sh"),
    DEADLOCK,
    r"lock on /\S+/orders.lock, and only flock",
    r"lock on /\S+/stock.lock, and only flock",
    "In turn, that could free lock_order.sh",
)
check(sample("deadlocked/nested_lock.sh"), DEADLOCK, r"only nested_lock.sh \(\d+\) can release")
check(sample("deadlocked/captured_lock.py"), DEADLOCK, "probably for flock", "could free python3")

check(sample("slow/pipeline.sh"), NO_DEADLOCK, "lead to sleep", "gzip .* a full pipe")
check(sample("slow/quiet_query.sh"), NO_DEADLOCK, "lead to sleep", "gzip .* an empty pipe")
check(sample("slow/lock_queue.sh"), NO_DEADLOCK, "lead to sleep", "is waiting for a lock")
check(sample("slow/late_reader.py"), NO_DEADLOCK, "waiting for gzip", "full pipe .* outside the job")
check(sample("slow/leftover_daemon.py"), NO_DEADLOCK, r"lead to sleep \(\d+, outside the job\)")
