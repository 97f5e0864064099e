#!/bin/sh
# Checks that a report which can't be written isn't taken for a finished one.
set -eu

status=0
"$PROGRAM" "$(dirname "$0")/../example" 1 > /dev/full 2> errors || status=$?
[ "$status" = 3 ] || { echo "expected exit code 3, but got $status"; exit 1; }
echo 'pump-refunds: the output is incomplete: "standard output": the disk is full' | diff - errors
