#!/bin/sh
# The compressor is nearly always blocked on a full pipe, but the upload takes a little each second.
set -e
head -c 500000 /dev/urandom | gzip -c | while [ "$(head -c 8192 | wc -c)" -gt 0 ]; do sleep 1; done
