import ./drafts { acacia_road }
import ./exposure { Counts }
import ./geometry
import ./grid { Grid }
import ./printed { csv_table, summary_tables }
import ./shapes { rectangle }
import ./threshold { LeastShare, Percent, Threshold }

type Squares = Int where 0 <= it <= 400
type Nudge = Int where -1 <= it <= 1

// A site with one garden, and a day on which it has these counts.
fn strip(counts: Counts, given: Threshold) -> (Site, Day) {
  outline = rectangle(0, 0, counts.total(), 1)
  garden = Garden { name: "Strip", outline, grid: Grid.new(outline, geometry.metre) }
  shown = Site { ..acacia_road().surveyed(), square: 1, threshold: given, gardens: [garden] }
  verdict = threshold.judge(counts, given)
  finding = Finding { squares: [], counts, verdict, minutes_before: 0, minutes_after: 0 }
  (shown, Day { date: shown.dates[0], hours: [], gardens: [finding] })
}

// The cells of a garden's row, by their names in daily.csv.
fn row(counts: Counts, given: Threshold) -> Map<Text, Text> {
  (shown, day) = strip(counts, given)
  [names, cells] = csv.rows(daily_csv(shown, [day]), ',') else panic("there's one garden")
  Map.of_pairs(List.filled_by(names.size, i => (names[i], cells[i])))
}

fn tenths(printed: Str) -> Int {
  printed.replace(".", "").to_int() else panic("that's a percentage")
}

// A threshold on the share's own tenth of a percent, or on the one next to it. None can be from
// 0.1 to 1, so there it's the nearest that's allowed, on the side that the nudge points to.
fn near(part: Int, whole: Int, nudge: Nudge) -> LeastShare {
  wanted = Percent.units((part * 1000 / whole + nudge).clamp(0, 1000))
  LeastShare.of(wanted) else if nudge < 0 { 0 } else { 1.1 }
}

test "a printed percentage is under the threshold just when the row says FLAGGED" (
  sunny: Squares,
  already_shaded: Squares,
  lost: Squares,
  nudge: Nudge,
) {
  counts = Counts { sunny, already_shaded, newly_shaded: lost + 1 }
  of_garden = near(sunny, sunny + already_shaded + lost + 1, nudge)
  cells = row(counts, Threshold { percent_of_garden: of_garden })
  is_under = tenths(cells["percent_after"]) < of_garden.units
  expect cells["verdict"] == if is_under { "FLAGGED" } else { "not flagged" }

  of_former = near(sunny, sunny + lost + 1, nudge)
  other_cells = row(counts, Threshold { percent_of_former: of_former })
  is_under_former = tenths(other_cells["percent_of_former"]) < of_former.units
  expect other_cells["verdict"] == if is_under_former { "FLAGGED" } else { "not flagged" }
}

test "with sun gained, a row says FLAGGED just when its percentages show a loss and a shortfall" (
  sunny: Squares,
  still_shaded: Squares,
  lost: Squares,
  gained: Squares,
  nudge: Nudge,
) {
  counts = Counts {
    sunny,
    already_shaded: still_shaded + gained,
    newly_shaded: lost + 1,
    newly_sunny: gained,
  }

  of_garden = near(sunny + gained, counts.total(), nudge)
  cells = row(counts, Threshold { percent_of_garden: of_garden })
  has_shrunk = tenths(cells["percent_of_former"]) < 1000
  is_under = tenths(cells["percent_after"]) < of_garden.units
  expect (cells["verdict"] == "no net loss") == not has_shrunk
  expect (cells["verdict"] == "FLAGGED") == (has_shrunk and is_under)
}

test "with whole percentages, the summary says FLAGGED just when they're under the threshold" (
  sunny: Squares,
  already_shaded: Squares,
  lost: Squares,
  garden_nudge: Nudge,
  former_nudge: Nudge,
) {
  counts = Counts { sunny, already_shaded, newly_shaded: lost + 1 }
  of_garden = near(sunny, counts.total(), garden_nudge)
  of_former = near(sunny, sunny + lost + 1, former_nudge)
  (shown, day) =
    strip(counts, Threshold { percent_of_garden: of_garden, percent_of_former: of_former })
  text = summary(Site { ..shown, whole_percentages: true }, [day])
  march = summary_tables(text)["21 March 2027"]
  cells = march.column("% sunny after") + march.column("% of former")
  [after, kept] = cells.filter_map(cell => cell.to_int()) else panic("they're whole numbers")
  is_under = after * 10 < of_garden.units and kept * 10 < of_former.units
  expect text.ends_with(if is_under { "  FLAGGED\n" } else { "  not flagged\n" })
}

test "a name stays in its own cell, and a spreadsheet won't run it" {
  var draft = acacia_road()
  draft.gardens[0].name = `=1+1, "x"`
  shown = draft.surveyed()
  days = [study.examine(Site { ..shown, step_minutes: 60 }, shown.dates[0])]
  for file in [daily_csv(shown, days), hourly_csv(shown, days)] {
    expect file.starts_with("\u{feff}")
    expect csv_table(file).column("garden")[0] == `'=1+1, "x"`
  }
}
