# Reviews

## 7 January 2027, at f96f200
One small bug, in a day's plans. No count, percentage or flag was found to be wrong.

### Bug: where gardens overlap, a day's sheet shows already shaded ground as newly shaded
- **Input:** `examples/garage.json`, with the patio's outline changed to
  `[[0.25, 8.25], [6, 8.25], [6, 13], [0.25, 13]]`. Run it with `--out`, and open `2027-03-21-day.svg`.
- **The right answer:** ground that "Existing" shows as "Less than 2 hours of sun" is never "Less because of the
  extension" on "New shade". SPEC.md asks for matching plans, and says that ground that was already shaded is never
  counted as newly shaded. NOTES.md allows a patio inside a garden.
- **What it did:** 1.1 m² is grey on "Existing" and orange on "New shade", out of 8.7 m² of orange in all. One such
  point is 49.1 mm from the left of each panel and 91.4 mm from its top. The tables are unaffected.
- The example as it's committed has no such ground. With the default 0.1 m squares, there's 0.3 m² of it when
  `examples/acacia-road.json` is given a third garden, `[[0.25, 8.25], [6, 8.25], [6, 15], [0.25, 15]]`.

### For the owner to decide
These aren't counted as bugs, but each could mislead, and none gives a warning. README.md or NOTES.md names all but
the last. The figures are No. 12's on 21 March. "Acacia" and "Garage" are the two examples.

1. **Should a whole percentage show a loss as a gain?** Take Acacia with whole percentages, a flat extension 1.92 m
   high, and only `percent_of_garden` 58.1. It loses a square and gains none, but reads 58 before and 59 after. Both
   are 58.1 in tenths. This comes from the open question in NOTES.md, since the ticket asks for the nearest.
2. **Is "no area lost" right for a garden that never had the hours?** Acacia with `sun_hours` 6 says so, while its
   mean hours fall from 2.3 to 0.7.
3. **Should an extension that's also in `buildings` be refused?** In Acacia, that turns FLAGGED into "no area lost".
4. **Should `north` be required?** Leaving it out of Acacia also turns FLAGGED into "no area lost". The National
   Grid's small difference can matter too: with only `percent_of_garden` 50, Garage is FLAGGED at 290, but not at 287.4.
5. **Should a threshold of 0 be refused beside another?** Acacia with `percent_of_garden` 0 and `percent_of_former` 80
   is "not flagged", though it keeps 11.8%. Someone might write 0 to turn off just that test, but it turns off both.
6. **Should coarse sampling get a warning?** With only `percent_of_garden` 50, Garage is FLAGGED by the minute (48.4%),
   but not with `step_minutes` 60 (51.8%). With `square` 5, Acacia's 42 m² garden is one square, and is given as 25 m².
7. **Should sun gained at the far end make up for sun lost by the house?** Garage with 2.8 m eaves on the extension has
   "no net loss". Its patio is FLAGGED, but only because it was entered as a garden of its own.
8. **May a sheet be longer than A3?** Garage with seven gardens is 309 mm long. Shrunk to fit, its scale would be false.
9. **Should a sheet cut a garden's name at 42 characters?** "Rear garden of 12 Acacia Road, Caversham, whole" and
   "…, patio" then differ only by their numbers, which the summary and the CSV files don't give.

### What was tried
- 400 random sites, against a separate ray tracer with NOAA's formulas for the sun, written from memory. They had
  flat, gabled, hipped, lean-to and pyramid roofs, demolition, new fences, any north, National Grid coordinates and
  dates from 1900 to 2100. Of 9,298 hourly and daily rows, 62 differed by one square, and none by more. Clock times,
  results and whole percentages agreed. Mean hours differed at two sites, where a sample's sun was within 0.01° of
  the lowest that counts.
- About 110 odd site files: cut short, doubled, in other encodings, with repeated or misspelt fields, numbers and dates
  at their limits, and markup or invisible characters in names. Each was refused with a reason, or gave well-formed SVG.
- Links, pipes, its own output as input, a full standard output, folders in use, and 20 races for one folder.
- Large inputs: 10 million squares by the minute on two dates (10 s, 91 MB), 365 dates (8 s), 500 buildings (2 s,
  624 MB), 200 gardens, a demolished fence of 1,000 points, and the largest coordinates and heights.
- Three sheets in Chromium. A title in Chinese couldn't be judged, for want of a font.

## 7 January 2027, second review, at cd81d35
Three small bugs, all in the plans. The first is a wider case of the bug above, which is still open. No count,
percentage or flag was found to be wrong. "Acacia" and "Garage" are the two examples.

### Bug 1: a day's sheet shows already shaded ground as newly shaded where gardens only share a boundary
- **Input:** Garage, with its two gardens' outlines changed to `[[0, 8], [3.3, 8], [3.3, 19], [0, 19]]` and
  `[[3.3, 8], [6, 8], [6, 19], [3.3, 19]]`, which don't overlap. Run it with `--out`, and open `2027-03-21-day.svg`.
- **The right answer:** as above, ground that's grey on "Existing" is never orange on "New shade". SPEC.md asks for
  matching plans, and says that already shaded ground is never counted as newly shaded.
- **What it did:** a strip of 0.4 m² in the second garden is grey on "Existing" and orange on "New shade". One such
  point is 51.2 mm from the left of each panel and 81.25 mm from its top. The tables are unaffected.

### Bug 2: a building's name in capitals runs off its roof
- **Input:** Garage, with the extension's `name` changed to `PROPOSED GARDEN ROOM` and its `footprint` to
  `[[6.2, 8], [14.2, 8], [14.2, 12.5], [6.2, 12.5]]`. Open `2027-03-21-1000.svg`.
- **The right answer:** the name is inside the roof, or left off. NOTES.md says that it's left off unless it fits, and
  README.md that it must hide no ground.
- **What it did:** in Chromium, the name is 43.6 mm long on a roof of 40 mm. It crosses both walls, and its P lies over
  the new shade and No. 12's fence.

### Bug 3: a garden's number is left inside a smaller garden, though there's room outside it
- **Input:** Garage, with the patio's outline changed to `[[0, 8], [6, 8], [6, 17.4], [0, 17.4]]`. Open any sheet.
- **The right answer:** number 1 is in the strip beyond the patio, which is 30 mm by 8 mm on paper, for a disc of 5.2 mm.
  NOTES.md says that a number is moved clear of smaller gardens if there's room.
- **What it did:** both numbers are near the middle of the patio, so the plan doesn't show which garden is which.

### For the owner to decide
These aren't counted as bugs, but each could mislead, and none gives a warning. They follow on from the nine above.
The figures are No. 12's on 21 March, unless another date is given.

10. **Should something hundreds of kilometres from every garden be refused?** It's what comes of mixing National Grid
    coordinates with a local origin. Add `[470000, 173000]` to each point of Acacia's `buildings`, and FLAGGED (11.8% of
    former) becomes "not flagged" (95.7%), on plans at 1:250 with no houses. Do it to the extension, and it's "no area
    lost". NOTES.md allows a building off the plan, but also says that a mistake is refused.
11. **Should the ridge's direction depend on which corner comes first?** Acacia with the extension's `eaves` 2.4 and
    `ridge` 3.5 is "not flagged" (84.2% of former). Start the same footprint at its second corner, and it's FLAGGED
    (65.6%). README.md gives the rule, but only a thin line on the plans shows which way the ridge went. A name can hide
    a short ridge altogether: No. 16's hipped roof looks flat in Acacia as it's committed.
12. **Should ground under a building count as shaded garden?** Give Garage only `percent_of_garden` 45, and a shed at
    `[[0, 8], [2, 8], [2, 11], [0, 11]]` with `eaves` 2. It's FLAGGED (41.6%), but "not flagged" (45.8%) once the outline
    goes around the shed. With no shed, an outline that takes in the house, as a title plan would, also flags it.
13. **Should a date on which no sun counts be pointed out?** Move Acacia to Aberdeen (57.15, -2.1) on 21 December, when
    the sun stays below its `lowest_sun` of 10. There are no hourly sheets, and both gardens have "no area lost".
14. **Should the summary say what was entered?** No output gives the latitude, the longitude or any height, so nobody
    who reads a study can check them. Leaving the minus off Garage's longitude is accepted, and moves "% of former" from
    90.7 to 91.4.

### What was tried
- 185 sheets from 16 random sites with demolition, drawn by Chromium, including the days when the clocks change. Each
  colour's share of the garden, in all three plans, was within about one point of the CSV files' counts.
- Both examples turned through 72 angles on National Grid coordinates, with 0.1 m squares. No result changed, and no
  percentage moved by more than 0.8. In 60 runs with corners and buildings reordered, fences split and an entry
  repeated, no figure changed. The exit codes and printed text of the 22 given cases are as expected.
- 25 command lines, with each spelling of `--out` and odd folder names, another time zone and locale, and about 30
  values of the wrong kind or in the wrong place. None gave a crash or a wrong figure.
- 40 runs that were sent a signal at a random moment, 8 of them part of the way through saving, and a limit on file
  size. No file was cut short, and `summary.txt` never came early. A hidden `.saving~` file can be left behind.
- A garden of 10,000 corners (1 s), a fence of 10,000 points (4 s, 760 MB) and 3,000 buildings (3 s, 1.2 GB).
- Not tried: any viewer but Chromium, a paper print, or a comparison with another shadow tool.
