#!/bin/sh
# Runs the built program, $PROGRAM, on the example site. It starts in an empty folder.
set -eu
example="$(dirname "$0")/../examples/acacia-road.json"

"$PROGRAM" "$example" > table
grep -q '^12 Acacia Road .* FLAGGED$' table
grep -q '^16 Acacia Road .* no area lost$' table

code=0
"$PROGRAM" missing 2> errors || code=$?
test "$code" = 2
grep -q 'no such file or folder' errors
