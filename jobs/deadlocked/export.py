#!/usr/bin/env python3
# Waits for the compressor to exit before reading its output, which doesn't fit in the pipe.
import os
import subprocess
import tempfile

with tempfile.TemporaryFile() as rows:
    rows.write(os.urandom(4 << 20))
    rows.seek(0)
    gzip = subprocess.Popen(["gzip", "-c"], stdin=rows, stdout=subprocess.PIPE)
    gzip.wait()
    gzip.stdout.read()
