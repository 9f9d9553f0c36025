#!/bin/sh
# Runs 200 gardens, each just inside the next, so nearly every number is searched for in vain.
set -eu

python3 - "$(dirname "$0")/../examples/garage.json" <<'CHECK'
import glob, json, os, subprocess, sys, xml.etree.ElementTree as xml

site = json.load(open(sys.argv[1]))
corners = [(14 + i / 20, 24 + i / 20) for i in range(200)]
site["gardens"] = [{"name": f"{x} m", "outline": [[0, 0], [x, 0], [x, y], [0, y]]} for x, y in corners]
json.dump(site, open("site.json", "w"))
subprocess.check_output([os.environ["PROGRAM"], "site.json", "--out", "study"])

sheets = glob.glob("study/*.svg")
assert len(sheets) == 26
places = set()
for sheet in sheets:
    for panel in xml.parse(sheet).findall("{*}svg"):
        places.add(tuple(disc.get("transform") for disc in panel.findall("{*}g/{*}circle/..")))

[numbers] = places
assert len(numbers) == 200
CHECK
