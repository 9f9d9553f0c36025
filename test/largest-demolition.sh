#!/bin/sh
# Runs a garden with nearly the most squares that are allowed, by the minute on the longest day,
# with a building and a fence replaced.
set -eu

cat > site.json <<'SITE'
{
  "latitude": 61, "longitude": -1, "dates": ["2027-06-21"], "sun_hours": 12,
  "buildings": [{ "footprint": [[200, -9], [240, -9], [240, 0], [200, 0]], "eaves": 50, "demolish": true }],
  "extension": [{ "footprint": [[100, -9], [140, -9], [140, 0], [100, 0]], "eaves": 60 }],
  "fences": [{ "line": [[0, 0], [316, 0]], "height": 3, "demolish": true }],
  "new_fences": [{ "line": [[0, 0], [316, 0]], "height": 2 }],
  "gardens": [{ "name": "Park", "outline": [[0, 0], [316, 0], [316, 316], [0, 316]] }]
}
SITE
"$PROGRAM" site.json --out study > table

# The squares are in column 3. The three counts follow, and then the newly sunny.
awk '$1 == "Park" && $3 == 9985600 && $4 + $5 + $6 == $3 && $6 > 0 && 0 < $7 && $7 < $5 { found = 1 }
  END { exit !found }' table
python3 -c 'import sys, xml.dom.minidom as xml; [xml.parse(name) for name in sys.argv[1:]]' study/*.svg
