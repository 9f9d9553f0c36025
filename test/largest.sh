#!/bin/sh
# Runs a garden with nearly the most squares that are allowed, on the longest day.
set -eu

cat > site.json <<'SITE'
{
  "latitude": 60, "longitude": -1, "dates": ["2027-06-21"], "sun_hours": 12, "step_minutes": 15,
  "buildings": [{ "footprint": [[0, -9], [316, -9], [316, 0], [0, 0]], "eaves": 9, "ridge": 14 }],
  "extension": [{ "footprint": [[100, -9], [140, -9], [140, 0], [100, 0]], "eaves": 60 }],
  "gardens": [{ "name": "Park", "outline": [[0, 0], [316, 0], [316, 316], [0, 316]] }]
}
SITE
"$PROGRAM" site.json --out study > table

# The squares are in column 3, and the three counts follow.
awk '$1 == "Park" && $3 == 9985600 && $4 + $5 + $6 == $3 && $6 > 0 { found = 1 } END { exit !found }' table
test -s study/2027-06-21-day.svg
