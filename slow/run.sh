#!/bin/sh
# Takes the largest libraries that the limits allow through the built server, which is the argument.
set -e
top=$(dirname "$0")/..
scratch=$(mktemp -d)
trap 'rm -r "$scratch"' EXIT
export PROGRAM="$1" DATA="$scratch/data" PORT="${PORT:-8091}"
export URL="http://127.0.0.1:$PORT" PYTHONPATH="$top/test"

# Runs a script, with any arguments, on empty data.
run() {
  echo "$*"
  script=$1
  shift
  "$top/$script" "$@"
  rm -r "$DATA"
}

run test/rollover.py 2000
run test/most_touchups.py 2000
run slow/slowest_mapping.py
