#!/bin/sh
# Checks that the built program prints what README.md shows for example/.
set -eu

project=$(dirname "$0")/..
sed -n '/^```text$/,/^```$/p' "$project/README.md" | grep -v '^```' > expected
"$PROGRAM" "$project/example" 1 > out
diff expected out
