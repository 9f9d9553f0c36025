# Reviews

## 7 January 2027, at f96f200
One small bug, in a day's plans. No count, percentage or flag was found to be wrong.

### Bug: where gardens overlap, a day's sheet shows already shaded ground as newly shaded
- **Input:** `examples/garage.json`, with the patio's outline changed to
  `[[0.25, 8.25], [6, 8.25], [6, 13], [0.25, 13]]`. Run it with `--out`, and open `2027-03-21-day.svg`.
- **The right answer:** ground that "Existing" shows as "Less than 2 hours of sun" is never "Less because of the
  extension" on "New shade". SPEC.md asks for matching plans, and says that ground that was already shaded is never
  counted as newly shaded. NOTES.md allows a patio inside a garden.
- **What it did:** 1.1 m² is grey on "Existing" and orange on "New shade", out of 8.7 m² of orange in all. One such
  point is 49.1 mm from the left of each panel and 91.4 mm from its top. The tables are unaffected.
- The example as it's committed has no such ground. With the default 0.1 m squares, there's 0.3 m² of it when
  `examples/acacia-road.json` is given a third garden, `[[0.25, 8.25], [6, 8.25], [6, 15], [0.25, 15]]`.

### For the owner to decide
These aren't counted as bugs, but each could mislead, and none gives a warning. README.md or NOTES.md names all but
the last. The figures are No. 12's on 21 March. "Acacia" and "Garage" are the two examples.

1. **Should a whole percentage show a loss as a gain?** Take Acacia with whole percentages, a flat extension 1.92 m
   high, and only `percent_of_garden` 58.1. It loses a square and gains none, but reads 58 before and 59 after. Both
   are 58.1 in tenths. This comes from the open question in NOTES.md, since the ticket asks for the nearest.
2. **Is "no area lost" right for a garden that never had the hours?** Acacia with `sun_hours` 6 says so, while its
   mean hours fall from 2.3 to 0.7.
3. **Should an extension that's also in `buildings` be refused?** In Acacia, that turns FLAGGED into "no area lost".
4. **Should `north` be required?** Leaving it out of Acacia also turns FLAGGED into "no area lost". The National
   Grid's small difference can matter too: with only `percent_of_garden` 50, Garage is FLAGGED at 290, but not at 287.4.
5. **Should a threshold of 0 be refused beside another?** Acacia with `percent_of_garden` 0 and `percent_of_former` 80
   is "not flagged", though it keeps 11.8%. Someone might write 0 to turn off just that test, but it turns off both.
6. **Should coarse sampling get a warning?** With only `percent_of_garden` 50, Garage is FLAGGED by the minute (48.4%),
   but not with `step_minutes` 60 (51.8%). With `square` 5, Acacia's 42 m² garden is one square, and is given as 25 m².
7. **Should sun gained at the far end make up for sun lost by the house?** Garage with 2.8 m eaves on the extension has
   "no net loss". Its patio is FLAGGED, but only because it was entered as a garden of its own.
8. **May a sheet be longer than A3?** Garage with seven gardens is 309 mm long. Shrunk to fit, its scale would be false.
9. **Should a sheet cut a garden's name at 42 characters?** "Rear garden of 12 Acacia Road, Caversham, whole" and
   "…, patio" then differ only by their numbers, which the summary and the CSV files don't give.

### What was tried
- 400 random sites, against a separate ray tracer with NOAA's formulas for the sun, written from memory. They had
  flat, gabled, hipped, lean-to and pyramid roofs, demolition, new fences, any north, National Grid coordinates and
  dates from 1900 to 2100. Of 9,298 hourly and daily rows, 62 differed by one square, and none by more. Clock times,
  results and whole percentages agreed. Mean hours differed at two sites, where a sample's sun was within 0.01° of
  the lowest that counts.
- About 110 odd site files: cut short, doubled, in other encodings, with repeated or misspelt fields, numbers and dates
  at their limits, and markup or invisible characters in names. Each was refused with a reason, or gave well-formed SVG.
- Links, pipes, its own output as input, a full standard output, folders in use, and 20 races for one folder.
- Large inputs: 10 million squares by the minute on two dates (10 s, 91 MB), 365 dates (8 s), 500 buildings (2 s,
  624 MB), 200 gardens, a demolished fence of 1,000 points, and the largest coordinates and heights.
- Three sheets in Chromium. A title in Chinese couldn't be judged, for want of a font.
