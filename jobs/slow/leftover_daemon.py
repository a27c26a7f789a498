#!/usr/bin/env python3
# The helper exits at once, but leaves a daemon that keeps its output and errors open for a minute.
import subprocess

subprocess.run(["sh", "-c", "sleep 60 &"], capture_output=True)
