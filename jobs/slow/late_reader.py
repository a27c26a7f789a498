#!/usr/bin/env python3
# The same waits as deadlocked/export.py, but a daemon that has left the job's tree also holds the
# pipe, and will drain it in a minute.
import os
import subprocess
import tempfile
import time

with tempfile.TemporaryFile() as rows:
    rows.write(os.urandom(4 << 20))
    rows.seek(0)
    gzip = subprocess.Popen(["gzip", "-c"], stdin=rows, stdout=subprocess.PIPE)
    launcher = os.fork()
    if launcher == 0:
        if os.fork() == 0:
            time.sleep(60)
            gzip.stdout.read()
        os._exit(0)
    os.waitpid(launcher, 0)
    gzip.wait()
