#!/bin/sh
# Two workers take the same two locks in opposite orders.
set -e
folder=$(mktemp -d)
trap 'rm -r "$folder"' EXIT
cd "$folder"

work() {
  exec 9> "$1.lock"
  flock 9
  touch "$1.taken"
  until [ -e "$2.taken" ]; do sleep 0.05; done
  exec flock "$2.lock" true
}

work orders stock &
work stock orders &
wait
