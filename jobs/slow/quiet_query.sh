#!/bin/sh
# Nothing moves at all for a minute, because the first stage has nothing to say yet.
set -e
sleep 60 | sort | gzip -c > /dev/null
