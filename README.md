# shadows

`shadows` is a command for a planning appeals officer who has to judge whether an extension will darken a neighbour's
garden. You describe the buildings, fences and gardens in a site file. It casts their shadows with and without the
extension, draws scaled plans for each hour, and prints a table of how much of each garden keeps your chosen hours of
sun. It flags a garden only against a threshold that you supply.

## Running a study
From this folder, build the program and run it on [the example site](examples/acacia-road.json):

    stet build
    tmp/main examples/acacia-road.json --out tmp/acacia-road

It prints:

    Rear extension at 14 Acacia Road, Reading
    A square is sunny if it gets at least 2 hours of sun in the day.
    A garden is flagged if the extension shrinks its sunny area to under 50.0% of the garden and under 80.0% of its former size.
    Level ground, sampled in 0.1 m squares every minute. Sun below 10° isn't counted.

    21 March 2027
                     Area      All  Still  Already   Newly  % sunny  % sunny    % of  Mean h  Mean h
    Garden             m²  squares  sunny   shaded  shaded   before    after  former  before   after  Result
    12 Acacia Road  42.00     4200    290     1757    2153     58.1      6.9    11.8     2.3     0.7  FLAGGED
    16 Acacia Road  93.30     9330   6831     2499       0     73.2     73.2   100.0     3.8     3.8  no area lost

    21 June 2027
                     Area      All  Still  Already   Newly  % sunny  % sunny    % of  Mean h  Mean h
    Garden             m²  squares  sunny   shaded  shaded   before    after  former  before   after  Result
    12 Acacia Road  42.00     4200   3188      566     446     86.5     75.9    87.7     5.6     4.6  not flagged
    16 Acacia Road  93.30     9330   8832      498       0     94.6     94.6   100.0     7.7     7.7  no area lost

With `--out` or `-o`, which must name a new or empty folder, it also saves these files.

| File | What it holds |
|-|-|
| `2027-03-21-1300.svg`, and so on | Plans of the existing, proposed and new shade at each hour of sun, side by side on A3 |
| `2027-03-21-day.svg`, and so on | The same three plans, showing which ground gets your hours of sun on each date |
| `summary.txt` | All that was printed |
| `daily.csv` | The same tables, for a spreadsheet |
| `hourly.csv` | Each garden's counts at each hour |

It exits with 0 once the study is done, even if a garden is flagged. It exits with 1 for a mistake in the site file, 2
for a wrong command line, an unreadable file or a folder that's in use, and 3 if it couldn't write everything.

## Reading the table
Each garden is divided into small sample squares. A square is sunny if it gets at least your hours of sun in the day.
"Before" is the site as it stands today, and "after" is the site once the works are done.

| Column | Meaning |
|-|-|
| Area m² | The area of the garden's squares, which can differ slightly from that of its outline |
| All squares | The number of its squares. The next three columns add up to this |
| Still sunny | The squares that are sunny both before and after |
| Already shaded | The squares that weren't sunny before |
| Newly shaded | The squares that were sunny before, and aren't after |
| Newly sunny | Those of the already shaded squares that are sunny after. It's shown only if something is demolished |
| % sunny before, % sunny after | The share of the garden that's sunny |
| % of former | The sunny area after, as a percentage of the sunny area before. It's "n/a" if no square was sunny before |
| Mean h before, Mean h after | The hours of sun that a square gets, averaged over the whole garden |

Each row ends with one of five results.

| Result | Meaning |
|-|-|
| FLAGGED | The garden's sunny area shrinks, and ends up below each percentage in your threshold |
| not flagged | Its sunny area shrinks, but still meets at least one of those percentages |
| no net loss | Some squares are newly shaded, but demolition makes at least as many newly sunny |
| no area lost | No square is newly shaded. The garden may still lose some sun, or may never have had your hours, so look at its mean hours too |
| no threshold | You gave no threshold, so no garden is judged |

## Writing a site file
The site file is JSON, and it's easiest to start from a copy of the example. Lengths are in metres. A point is
`[x, y]`, with x to the right and y up the plan. You can choose any origin, so long as you measure everything from it.

These fields are required.

| Field | Meaning |
|-|-|
| `latitude`, `longitude` | Where the site is in the UK, in degrees. West is negative |
| `dates` | The dates to examine, such as `["2027-03-21"]` |
| `sun_hours` | The hours of sun that a square needs in a day to count as sunny |
| `gardens` | The gardens, each with a `name` and an `outline` of points. They may overlap, and each is counted by itself |
| `extension` | One or more proposed buildings |

The rest may be left out.

| Field | Meaning | Default |
|-|-|-|
| `buildings` | The existing buildings | none |
| `fences` | The existing fences, each with a `line` of points and a `height` | none |
| `new_fences` | Proposed fences, in the same form. Their shade counts as the extension's | none |
| `threshold` | The sunny area that a garden should keep, as `percent_of_garden`, `percent_of_former` or both | nothing is flagged |
| `north` | The direction of true north, in degrees clockwise from the top of the plan | 0 |
| `lowest_sun` | Sun below this many degrees isn't counted or drawn | 0 |
| `square` | The side of a sample square | 0.1 |
| `step_minutes` | How often the sun is sampled. It must divide 60 | 1 |
| `whole_percentages` | `true` or `false`. If it's `true`, the tables have [whole percentages](#whole-percentages), apart from `daily.csv` | `false` |
| `title` | A heading for the table and the plans | Extension shadow comparison |

Each part of a threshold is a percentage, which is 0 or from 1.1 to 100. For "0.8 times its former value", write 80. A
value above 0 and at most 1 is refused, since it looks like a fraction.

A building has a `footprint` of points, an `eaves` height, and an optional `name`. Its roof is flat
unless you give a `ridge` height. With four corners, the first wall that you list is under the eaves, and the
ridge runs from the middle of one gable to the middle of the other. For a hip, a lean-to, a ridge that's off
centre or another shape, give the ridge's two ends as `ridge_line`.
Enter each wing of an L-shaped house with a pitched roof as a separate building.

The ground is taken to be level, the sky clear, and buildings and fences solid from the ground up. If the extension
is already built, leave it out of `buildings`, or its shade will count as already there.

### Demolition and new fences
An entry in `buildings` or `fences` with `"demolish": true` stands before the works, and is gone after. If only a part
comes down, enter that part as a building or fence of its own. [The second example](examples/garage.json) demolishes a
garage:

    tmp/main examples/garage.json --out tmp/garage

The sunny area after is then still sunny plus newly sunny, so "% of former" can pass 100. Over a day, sun that a square
gains at one time can make up for sun that it loses at another.

A new fence doesn't remove an old one on the same line. To replace a fence, demolish the old one and add a new one:

    "fences": [{ "line": [[6, 8], [6, 19]], "height": 3, "demolish": true }],
    "new_fences": [{ "line": [[6, 8], [6, 19]], "height": 1.8 }],

On the "Proposed" and "New shade" plans, what's demolished is a dashed red line, and a new fence is purple.
"New shade" shows newly sunny garden in turquoise.

## Fine print

### Origins and the National Grid
A site is refused if any point of a footprint, a fence's line or a garden's outline is over 10,000 m in x or in y from
the first garden's first corner, since it must have been measured from another origin. A smaller slip isn't caught.

National Grid coordinates work, but the Grid's north is up to about 3° from true north in England, which is
over 10 minutes of the sun's travel. So with them, set `north` to -0.8 × (`longitude` + 2). That's -2.6 in
Norwich, and 2.8 in Penzance.

### Labels on the plans
A line of the title holds up to 100 characters, counting spaces. A longer title is broken at spaces, and a word is cut
only if it has over 100 characters itself.

A building's name is shown only if it fits across the middle of its roof, with 2 mm of paper to spare at each end.
Its length is taken from its letters' widths in Helvetica or Arial, rounded up, and is at least 1.8 mm a character.
That's enough for any English letters, even all W's. Any other character is given at most 3.3 mm, so a name that's
full of wider ones, such as emoji, or that's shown in a wider font, can still cross a wall.

If a garden has an upright 7 mm square of paper that's clear of smaller gardens and other numbers, its number is
wholly inside it and clear of them. With less room, the number's middle is still inside it.

### Gardens that overlap
Two gardens' squares can cover the same ground, even where the gardens only share a boundary. All three of a day's plans
then show the square of the garden with the fewest squares, or of the first listed on a tie.

### Whole percentages
Percentages are normally rounded down to one decimal place. With `"whole_percentages": true`, "% sunny before",
"% sunny after" and "% of former" are rounded to the nearest whole number, and a half goes up. That applies to the
printed table, `summary.txt` and each day's sheet. `daily.csv` keeps its tenths, and gardens are still judged on their
exact areas.

If the nearest numbers would contradict the result beside them, the figure at fault is rounded the other way, so quote
the table's figure. In a FLAGGED row, a figure goes down if it would reach its threshold, or make "% of former" 100. In
a "not flagged" row where no rounded figure would reach its threshold, those that really do reach it go up.

| Exact figure | Threshold | Result | Shown as |
|-|-|-|-|
| 49.6% of the garden | 50% of the garden | FLAGGED | 49, since 50 isn't under the threshold |
| 33.4% of the garden | 33.3% of the garden | not flagged | 34, since 33 is under it |
| 99.7% of former | 50% of the garden, which isn't met | FLAGGED | 99, since 100 would show no loss |

If that would show a loss as a gain, "% sunny before" is rounded up too. So a garden that goes from 53.3% to 53.1%,
against a threshold of 53.1%, reads 54 and 54.

## What's proved and what's tested
The counting of squares, the flags and the rounding of percentages are proved. The sun's position, the shapes of the
shadows, and all that's printed and drawn are only tested. The proofs cover every run that finishes, but they don't show
that the program can't crash. To check both, run `stet prove --thorough` and `stet test --thorough --scripts`.

### Proved
The proofs about a date's findings take as given where the sun is, which squares make up each garden, and which of them
each shadow covers.
- The shadow before is cast by your buildings and fences alone. The shadow after is cast by those that aren't
  demolished, the extension and the new fences.
- Every hour and every step of the date is sampled once, if the sun is high enough then, and no other moment is.
- At each hour, a garden's already shaded count is all its squares in the shadow before. Its newly shaded
  count is those that are shaded only after, and its newly sunny count those that are shaded only before.
- Over a day, a square is newly shaded just when it had your hours of sun and the works leave it short, and
  newly sunny just when it's the other way round. So a square that the works never take the sun from is never
  newly shaded.
- Each garden's three counts add up to its number of squares, for each hour and each day.
- A garden is flagged exactly when you gave a threshold, its own sunny area shrinks overall, and the area after
  is below each percentage that you gave.
- If the works shrink a garden's sunny area to a hundredth of what it was, or less, any threshold flags it,
  unless one of the threshold's percentages is 0.
- Works that cast the same shadow as what they replace gain and lose nothing over a day. It's only tested that
  rebuilding something as it was casts the same shadow.
- A change that leaves every square the same sun before, and no less after, adds no newly shaded square or flag over a
  day. It's only tested that demolishing one more thing is such a change.

These rules of rounding are proved.
- Rounding to tenths never puts "% sunny after" or "% of former" on the wrong side of your threshold.
- As whole percentages, those two figures never contradict the result when you hold them against your threshold.
- A garden whose sunny area shrinks never reads higher after than before, or over 100 of former, in tenths or in
  whole percentages. But whole ones can hide a very small loss: a row can read 54 before, 54 after and 100 of former.
- Each whole percentage is less than one point from the exact figure. All three are the nearest, with a half going
  up, unless the row would then contradict its result. "% sunny before" is then changed only if it would show a loss
  as a gain. When just one of "% sunny after" and "% of former" is at fault, it's only tested that the other stays the
  nearest.

These rules of reading, laying out and saving are proved too.
- The threshold, `sun_hours`, dates and marks for demolition are used just as they were read from the site file.
- No site is accepted with a footprint, fence or garden that goes over 10,000 m in x or in y from the first garden's
  first corner. It's only tested that a site within that limit is accepted, and that the right entry is named.
- The summary and both CSV files are made from the site that was read, and from each date's own findings.
- The plans' scale and position leave room for every garden, the whole extension, every new fence and all that's
  demolished.
- If a file can't be saved, saving the study fails. It's only tested that the program then exits with 3.

The compiler checks that the only ways the program changes files are to make folders and save new files. It's
checked at run time that it reads only the site file and the `--out` folder, and writes only in that folder.

### Only tested
The proofs stop short of what's printed and drawn. It's only tested that a table shows the right counts, rounded
percentages and result in each row, and that a plan shows the right shade at the scale printed on it.
- **The sun's position** is compared with published figures, and with a second method from 1900 to 2100. Both were
  written from memory, and the results haven't been compared with another shadow tool.
- **Shadows and squares** are compared with traced rays, and with a test of each square's centre by itself.
- **Demolition and new fences** are compared with separate studies of what stands today and what would then stand.
- **The tables,** including their areas and mean hours, are checked against a wall whose shadow is known. Each garden
  and date must also get the same figures in a large study as in one of its own, in every file.
- **Whole percentages** are tested by comparing each file with and without them. The printed table, the summary and a
  day's sheet must have the same whole figures.
- **The plans** are read back. Each square's colour is checked against the key, the printed scale and the scale bar
  against a garden's width, and the north arrow against a noon shadow. Where gardens' squares overlap, a day's three
  plans must show the same one. The dashed line of what's demolished must be over whatever takes its place.
- **Lettering** is measured by Helvetica's widths. A building's name must be inside its roof, and hide no ground. The
  words of the key, table and notes must be apart. A long title in capitals must be whole and inside the margins, with
  the rest of the sheet moved down to clear it.
- **A garden's number** must be inside it and clear, wherever it has a 7 mm square.
- **Clock times** are checked in file names, headings and `hourly.csv`.
- **Reading the site file** is tested for its defaults, its limits and its messages. That includes refusing a threshold
  that looks like a fraction.
- **Saving** is tested under simulated crashes, power cuts, disk faults and a second run into the same folder.
