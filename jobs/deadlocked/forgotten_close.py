#!/usr/bin/env python3
# Reads sort's output without closing its input, so sort never starts to write.
import subprocess

sort = subprocess.Popen(["sort"], stdin=subprocess.PIPE, stdout=subprocess.PIPE)
sort.stdin.write(b"pear\napple\n")
sort.stdin.flush()
sort.stdout.read()
