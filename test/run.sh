#!/bin/sh
# Replays the day in example/ through the built program, $PROGRAM.
set -eu

here=$(cd "$(dirname "$0")" && pwd)
example=$here/../example
"$PROGRAM" "$example/summons.csv" "$example/dept-4" "$example/dept-7" < "$example/badges" > out
diff "$here/example.out" out
