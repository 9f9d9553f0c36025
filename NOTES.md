# Notes

## Rules that must always hold
1. Ground that was already shaded is never counted or shown as newly shaded. A day's three plans agree at every point.
2. Each of a garden's sample squares is sunny, already shaded or newly shaded, and the counts add up exactly.
   Newly sunny squares are a part of the already shaded.
3. A garden is flagged only against the threshold that the officer supplied, and only if its own sunny area shrinks
   overall.
4. The figures before count just what stands today, and the figures after count just what would then stand. So
   rebuilding something exactly as it was gains and loses nothing, and marking one more thing for demolition never adds
   a newly shaded square or a flag.
5. Rounding a percentage, whole or not, never changes a count, area, mean or result, disagrees with the flag beside it,
   or shows a loss as a gain. The printed table, the summary and a day's sheet show the same percentages for a garden.
6. Shadows fall where the real sun would put them, at the time on the clock.
7. All the plans of a site have the same scale and position, and the scale that's printed on them is true.
8. No word of the title is missing from a sheet.
9. A mistake in the site file is refused and named.
10. None of the officer's files is ever overwritten.

## Other rules

### The site file
- Dates run from 1900 to 2100, heights up to 1,000 m, and coordinates to 1,300 km from the origin. The box
  around one garden may span 10 million squares. An unknown field, or a repeated date or garden name, is refused.
- A threshold may have one decimal place, and `sun_hours` and `square` may have two. Other lengths are rounded to the
  millimetre.
- A ridge may end up to 5 cm outside its walls, and a pitched building's corner may be 5 cm out of line.
- Outside `buildings` and `fences`, even `"demolish": false` is refused.
- `null` is refused for `demolish` and for `whole_percentages`.
- Mixed origins are named only if the file has no other mistake. The 10,000 m is measured after rounding to the
  millimetre.

### Counting
- A square belongs to a garden if its centre is inside the outline, and is shaded if its centre is.
- Ground under a building is shaded. To leave a shed out of a garden, draw the outline around it.
- The hours of sun needn't be in one stretch.
- The sun counts once its whole disc is above the horizon. Refraction is ignored.
- Times are on the UK's clocks, in GMT or BST (or BDST, in the double summer time of the 1940s).

### The sheets
- Plans use the largest standard scale that fits. If showing every building and fence would take them below
  1:250, they are centred on the gardens, the extension, the new fences and what's demolished, at 1:250 or whatever
  smaller scale those need. What's off the plan still casts its shadow.
- On an hour's "New shade" plan, ground that gains the sun but is in no garden is left plain, like other sunny ground.
- The key names newly sunny garden and the dashed line whenever anything is demolished, even if no square gains.
- A wall that two demolished things share, to within 1.5 cm, is dashed once.
- For placing numbers, a smaller garden is one with fewer squares. Of two with as many, the second's number keeps off
  the first if there's room.
- In a title, a letter and its accents count as one character. In one of over 100, a run of spaces counts as one,
  and a no-break space is part of a word. The printed table and the summary have it on one line, as it was typed.
- A title's line has room for ordinary English in capitals. One that's full of characters as wide as a W, or wider,
  such as Chinese, can still cross the margin or the edge.
- Each extra line of a title moves the rest of the sheet down 5 mm, and takes the room of one garden's row. With more
  than six or seven such lines and gardens in all, a sheet is longer than A3, and keeps its scale. A third row of
  the key, and the note on newly sunny squares, each take the room of a row too.

### Saving
- `summary.txt` is saved last, so a folder without it is incomplete.
- If two runs race for one folder, one gets it. The other saves nothing there, and exits with 2 or 3.
