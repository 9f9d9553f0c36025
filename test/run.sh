#!/bin/sh
# Runs the built program, $PROGRAM, on the example site. It starts in an empty folder.
set -eu
example="$(dirname "$0")/../examples/acacia-road.json"

"$PROGRAM" "$example" --out study > table
cmp table study/summary.txt
grep -q '^12 Acacia Road .* FLAGGED$' table
grep -q '^16 Acacia Road .* no area lost$' table

# README.md shows all that the example prints.
python3 -c 'import sys, textwrap; assert textwrap.indent(open("table").read(), "    ") in sys.stdin.read()' \
  < "$(dirname "$0")/../README.md"

# There are 10 hours of sun above 10 degrees in March and 14 in June, and a plan for each whole day.
test "$(ls study/*.svg | wc -l)" -eq 26
python3 -c 'import sys, xml.dom.minidom as xml; [xml.parse(name) for name in sys.argv[1:]]' study/*.svg

code=0
"$PROGRAM" missing 2> errors || code=$?
test "$code" = 2
grep -q 'no such file or folder' errors
