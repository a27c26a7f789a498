#!/bin/sh
# Three workers take turns with a lock.
set -e
lock=$(mktemp)
trap 'rm "$lock"' EXIT

for _ in 1 2 3; do flock "$lock" sleep 20 & done
wait
