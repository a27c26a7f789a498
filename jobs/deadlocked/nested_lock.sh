#!/bin/sh
# Holds a lock while it reads the output of a helper, which wants the same lock.
set -e
lock=$(mktemp)
trap 'rm "$lock"' EXIT

exec 9> "$lock"
flock 9
today=$(exec flock "$lock" date 9>&-)
echo "$today"
