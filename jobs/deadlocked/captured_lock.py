#!/usr/bin/env python3
# Holds a lock while it captures the output and errors of a helper, which wants the same lock.
import fcntl
import os
import subprocess
import tempfile

# As a nightly job does, it has left its terminal. Or it might be waiting for a key.
for standard in range(3):
    os.dup2(os.open(os.devnull, os.O_RDWR), standard)

with tempfile.NamedTemporaryFile(suffix=".lock") as lock:
    fcntl.flock(lock, fcntl.LOCK_EX)
    subprocess.run(["flock", lock.name, "true"], capture_output=True)
