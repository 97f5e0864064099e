#!/bin/sh
# Checks that the built program prints what README.md shows for example/.
set -eu

project=$(dirname "$0")/..
sed -n '/^```text$/,/^```$/p' "$project/README.md" | grep -v '^```' > expected
"$PROGRAM" "$project/example" 1 > out
diff expected out

# It also runs each command of the walk from inspection to last payment.
mkdir tmp
ln -s "$PROGRAM" tmp/main
cp -r "$project/example" example
sed -n '/^```console$/,/^```$/p' "$project/README.md" | grep -v '^```' > expected
sed -n 's/^\$ //p' expected | while read -r command; do
  echo "\$ $command"
  sh -c "$command" 2>&1 || true  # An error would show as a difference.
done > out
diff expected out
