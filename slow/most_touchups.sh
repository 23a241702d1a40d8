#!/bin/sh
# Touches up every shape of the largest library, in the built server, which is the argument.
set -e
DATA=$(mktemp -d)
trap 'rm -r "$DATA"' EXIT
export DATA PROGRAM="$1" PORT="${PORT:-8091}"
URL="http://127.0.0.1:$PORT" "$(dirname "$0")/../test/most_touchups.py" 2000
