#!/bin/sh
# A title has no limit, so this gives the example one of a megabyte, with half of it in one word.
set -eu

python3 - "$(dirname "$0")/../examples/acacia-road.json" <<'CHECK'
import glob, json, os, subprocess, sys, xml.etree.ElementTree as xml

site = json.load(open(sys.argv[1]))
site["title"] = "ROOF & <WALL> " * 36_000 + "X" * 500_000 + " (AMENDED)"
json.dump(site, open("site.json", "w"))
table = subprocess.check_output([os.environ["PROGRAM"], "site.json", "--out", "study"])
assert table.decode().splitlines()[0] == site["title"]

sheets = glob.glob("study/*.svg")
assert len(sheets) == 26
for sheet in sheets:
    texts = xml.parse(sheet).findall("{*}text")
    heading = [text.get("font-size") for text in texts].index("7")
    lines = [text.text for text in texts[:heading]]
    assert max(map(len, lines)) == 100
    assert "".join(lines).replace(" ", "") == site["title"].replace(" ", "")
CHECK
