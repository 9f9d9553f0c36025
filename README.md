# shadows

Compares the shadows on neighbouring gardens with and without a building extension. It draws scaled
plans for each hour, and tabulates how much of each garden keeps your chosen hours of sun.

    stet build
    tmp/main examples/acacia-road.json --out tmp/acacia-road

It prints this table. With `--out`, which must be a new or empty folder, it also saves the files below.

    21 March 2027
                     Area      All  Still  Already   Newly  % sunny  % sunny    % of  Mean h  Mean h
    Garden             m²  squares  sunny   shaded  shaded   before    after  former  before   after  Result
    12 Acacia Road  42.00     4200    290     1757    2153     58.1      6.9    11.8     2.3     0.7  FLAGGED
    16 Acacia Road  93.30     9330   6831     2499       0     73.2     73.2   100.0     3.8     3.8  no area lost

| File | What it holds |
|-|-|
| `2027-03-21-1300.svg` | Existing, proposed and new shade at that hour, side by side on A3 |
| `2027-03-21-day.svg` | The same three plans, showing which squares get your hours of sun that day |
| `summary.txt`, `daily.csv` | The table |
| `hourly.csv` | Each garden's counts at each hour |

It exits with 1 for a mistake in the site file, 2 for a wrong command line, an unreadable file or a
folder that's in use, and 3 if it couldn't write everything. A flagged garden still exits with 0.

## The site file
It's JSON, so start from a copy of [the example](examples/acacia-road.json). Lengths are in metres. A
point is `[x, y]`, with x to the right and y up the plan, from any origin.

Measure everything from the same origin. A site is refused if any point of a footprint, a fence's line or a garden's
outline is over 10,000 m in x or in y from the first garden's first corner. A smaller slip isn't caught.

National Grid coordinates work, but the Grid's north is up to about 3° from true north in England, which is
over 10 minutes of the sun's travel. So with them, set `north` to -0.8 × (`longitude` + 2). That's -2.6 in
Norwich, and 2.8 in Penzance.

| Field | Meaning |
|-|-|
| `latitude`, `longitude` | Where the site is in the UK, in degrees. West is negative |
| `dates` | The dates to examine, such as `["2027-03-21"]` |
| `sun_hours` | The hours of sun that a square needs in a day to count as sunny |
| `gardens` | Each has a `name` and an `outline` of points |
| `extension` | One or more proposed buildings |

The rest may be left out.

| Field | Meaning | Default |
|-|-|-|
| `buildings` | The existing buildings. Any may have `"demolish": true` | none |
| `fences` | The existing fences. Each has a `line` of points and a `height`, and may have `"demolish": true` | none |
| `new_fences` | Proposed fences, each with a `line` and a `height`. Their shade counts as the extension's | none |
| `threshold` | `percent_of_garden`, `percent_of_former` or both. Each is a percentage: 0, or from 1.1 to 100. For "0.8 times its former value", write 80. A value above 0 and at most 1 is refused, since it looks like a fraction. A garden is flagged if its sunny area shrinks overall and ends up below all that you give | nothing is flagged |
| `north` | The direction of true north, in degrees clockwise from the top of the plan | 0 |
| `lowest_sun` | Sun below this many degrees isn't counted or drawn | 0 |
| `square` | The side of a sample square | 0.1 |
| `step_minutes` | How often the sun is sampled. It must divide 60 | 1 |
| `whole_percentages` | `true` or `false`. If it's `true`, the tables have [whole percentages](#whole-percentages), apart from `daily.csv` | `false` |
| `title` | A heading for the table and the plans. On the plans, a line holds up to 100 characters, counting spaces. A longer title is broken at spaces, and inside a word only if that word has over 100 | |

A building has a `footprint` of points, an `eaves` height, and an optional `name`. Its roof is flat
unless you give a `ridge` height. With four corners, the first wall that you list is under the eaves, and the
ridge runs from the middle of one gable to the middle of the other. For a hip, a lean-to, a ridge that's off
centre or another shape, give the ridge's two ends as `ridge_line`.
Enter each wing of an L-shaped house with a pitched roof as a separate building.

A building's name is shown only if it fits across the middle of its roof, with 2 mm of paper to spare at each end.
Its length is taken from its letters' widths in Helvetica or Arial, rounded up, and is at least 1.8 mm a character.
That's enough for any English letters, even all W's. Any other character is given at most 3.3 mm, so a name that's
full of wider ones, such as emoji, or that's shown in a wider font, can still cross a wall.

The ground is taken to be level, the sky clear, and buildings and fences solid from the ground up. If the extension
is already built, leave it out of `buildings`, or its shade will count as already there.

Gardens may overlap, and each is counted by itself. Even where two only share a boundary, their squares can cover
the same ground. All three of a day's plans then show the square of the garden with the fewest squares, or of the
first listed on a tie.

If a garden has an upright 7 mm square of paper that's clear of smaller gardens and other numbers, its number is
wholly inside it and clear of them. With less room, the number's middle is still inside it.

## Demolition and new fences
A building or fence with `"demolish": true` stands before the works, and is gone after. If only a part comes
down, enter that part as a building or fence of its own. [This example](examples/garage.json) demolishes a garage:

    tmp/main examples/garage.json --out tmp/garage

Its table for March is:

    21 March 2027
                   Area      All  Still  Already   Newly  Newly  % sunny  % sunny    % of  Mean h  Mean h
    Garden           m²  squares  sunny   shaded  shaded  sunny   before    after  former  before   after  Result
    No. 12        66.00      264    111      123      30     17     53.4     48.4    90.7     2.0     2.4  not flagged
    No. 12 patio  30.00      120     39       53      28      0     55.8     32.5    58.2     1.6     1.5  FLAGGED

When anything is demolished, every table has "Newly sunny", for the squares that are sunny only after the works.
They're among the already shaded. The sunny area after is still sunny plus newly sunny, so "% of former" can pass
100. With a threshold, a garden that loses squares but gains at least as many has "no net loss". Over a day, sun
that a square gains at one time can make up for sun that it loses at another.

To replace a fence, demolish the old one and add a new one:

    "fences": [{ "line": [[6, 8], [6, 19]], "height": 3, "demolish": true }],
    "new_fences": [{ "line": [[6, 8], [6, 19]], "height": 1.8 }],

On the "Proposed" and "New shade" plans, what's demolished is a dashed red line, and a new fence is purple.
"New shade" shows newly sunny garden in turquoise.

## Whole percentages
With `"whole_percentages": true`, "% sunny before", "% sunny after" and "% of former" are rounded to the nearest
whole number, and a half goes up. That's in the printed table, `summary.txt` and each day's sheet. Nothing else
changes: `daily.csv` keeps its tenths, and gardens are still judged on their exact areas.

There's one exception, so quote the table's figure. If the nearest numbers would contradict the result beside them,
the figure at fault is rounded the other way:

| Exact figure | Threshold | Result | Shown as |
|-|-|-|-|
| 49.6% of the garden | 50% of the garden | FLAGGED | 49, since 50 isn't under the threshold |
| 33.4% of the garden | 33.3% of the garden | not flagged | 34, since 33 is under it |
| 99.7% of former | 50% of the garden, which isn't met | FLAGGED | 99, since 100 would show no loss |

If that would show a loss as a gain, "% sunny before" is rounded up too. So a garden that goes from 53.3% to 53.1%,
against a threshold of 53.1%, reads 54 and 54.

## What's proved and what's tested
The proofs cover every run that finishes. They don't show that it can't crash.

Proved of each date's findings, given where the sun is, which squares make up each garden, and which of them each
shadow covers:
- The shadow before is cast by your buildings and fences alone. The shadow after is cast by those that aren't
  demolished, the extension and the new fences.
- Every hour and every step of the date is sampled once, if the sun is high enough then, and no other moment is.
- At each hour, a garden's already shaded count is all its squares in the shadow before. Its newly shaded
  count is those that are shaded only after, and its newly sunny count those that are shaded only before.
- Over a day, a square is newly shaded just when it had your hours of sun and the works leave it short, and
  newly sunny just when it's the other way round. So a square that the works never take the sun from is never
  newly shaded.
- Each garden's three counts add up to its number of squares, for each hour and each day.
- A garden is flagged exactly when you gave a threshold, its own sunny area shrinks overall, and the area after
  is below each percentage that you gave.
- If the works shrink a garden's sunny area to a hundredth of what it was, or less, any threshold flags it,
  unless one of the threshold's percentages is 0.
- Rebuilding something as it was gains and loses nothing over a day, provided that it casts the same shadow.
  That it does is only tested.
- Demolishing one more thing adds no newly shaded square or flag over a day, provided that every square then has
  the same sun before and no less after. That it does is only tested.

Proved of the rounding:
- Rounding to tenths never puts "% sunny after" or "% of former" on the wrong side of your threshold.
- As whole percentages, those two figures never contradict the result when you hold them against your threshold.
- A garden whose sunny area shrinks never reads higher after than before, or over 100 of former, in tenths or in
  whole percentages. But whole ones can hide a very small loss: a row can read 54 before, 54 after and 100 of former.
- Each whole percentage is less than one point from the exact figure. All three are the nearest, with a half going
  up, unless the row would then contradict its result. "% sunny before" is then changed only if it would show a loss
  as a gain. That just the one at fault is changed, of the other two, is only tested.

Also proved:
- The threshold, `sun_hours`, dates and marks for demolition are used just as they were read from the site file.
- No site is accepted with a footprint, fence or garden that goes over 10,000 m in x or in y from the first garden's
  first corner. It's only tested that a site within that limit is accepted, and that the right entry is named.
- The summary and both CSV files are made from the site that was read, and from each date's own findings.
- The plans' scale and position leave room for every garden, the whole extension, every new fence and all that's
  demolished.
- If a file can't be saved, saving the study fails. Reporting that with exit code 3 is only tested.

The proofs stop short of what's printed and drawn. It's only tested that a table shows the right counts, rounded
percentages and result in each row, and that a plan shows the right shade at the scale printed on it.

The compiler checks that the only ways the program changes files are to make folders and save new files. It's
checked at run time that it reads only the site file and the `--out` folder, and writes only in that folder.

Only tested:
- **The sun's position,** against published figures and a second method from 1900 to 2100. Both were written
  from memory, and the results haven't been compared with another shadow tool.
- **Shadows and squares,** against traced rays and a test of each square's centre by itself.
- **Demolition and new fences,** against separate studies of what stands today and what would then stand.
- **The tables,** against a wall whose shadow is known. Each garden and date must also get the same figures
  in a large study as in one of its own, in every file. Areas and mean hours are only tested.
- **`whole_percentages`,** by comparing each file with and without it. The printed table, the summary and a day's
  sheet must have the same whole figures.
- **The plans,** by reading them back: each square's colour against the key, the printed scale and the scale
  bar against a garden's width, and the north arrow against a noon shadow. Where gardens' squares overlap, a
  day's three plans must show the same one. The dashed line must be over whatever takes its place, and the words of
  the key, table and notes must be apart, by Helvetica's widths.
- **Names and numbers on the plans.** A building's name must be inside its roof by Helvetica's widths, and hide no
  ground. A garden's number must be inside it and clear, wherever it has a 7 mm square.
- **A long title,** which must be whole and inside the margins by Helvetica's widths for capitals, with the rest
  of the sheet moved down to clear it.
- **Clock times,** in file names, headings and `hourly.csv`.
- **Reading the site file,** with its defaults, its limits and its messages. That includes refusing a threshold
  that looks like a fraction.
- **Saving,** under simulated crashes, power cuts, disk faults and a second run into the same folder.
