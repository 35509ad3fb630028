#!/bin/sh
# Replays the day in example/ through the built program, $PROGRAM. README.md shows it too.
set -eu

here=$(cd "$(dirname "$0")" && pwd)
example=$here/../example
"$PROGRAM" --replay "$example/summons.csv" "$example"/dept-* < "$example/badges" > out
diff "$here/reports/example.out" out
sed -n '/^```text$/,/^```$/p' "$here/../README.md" | grep -v '^```' | diff - out
