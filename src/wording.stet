// The words and figures that the tables and the plans share.
import time
import tzdata
import zone
import ./exposure { Counts }
import ./site { Site }
import ./threshold

type Tenths = Decimal(1)
type Hundredths = Decimal(2)

pub fn date(day: time.Date) -> Text { zone.format("%-d %B %Y", day.start_of_day()) }

// Formats the time on the UK's clocks, by a strftime pattern.
pub fn clock(pattern: Str, moment: Moment) -> Text {
  london = tzdata.load("Europe/London") else panic("the tz database has London")
  london.format(pattern, moment)
}

pub fn sun_hours(site: Site) -> Text {
  unit = if site.sun_hours == 1 { "hour" } else { "hours" }
  "{site.sun_hours.text().without_trailing_zeros()} {unit} of sun"
}

// In square metres.
pub fn area(site: Site, squares: Int) -> Text {
  square_centimetres = squares * site.square.units * site.square.units
  (Hundredths.from_ratio(square_centimetres, 10_000, :half_up) else panic("an area fits")).text()
}

// A percentage without its sign, or n/a if there's nothing to take a share of.
fn share(part: Size, whole: Size) -> Text {
  if whole == 0 { "n/a" } else { threshold.share(part, whole).text() }
}

// The three percentages in a garden's row.
pub data Shares { before: Text, after: Text, of_former: Text }

// As the officer asked to see them.
pub fn shares(site: Site, counts: Counts) -> Shares {
  if not site.whole_percentages { return shares_in_tenths(counts) }
  rounded = threshold.whole_shares(counts, site.threshold)
  Shares {
    before: "{rounded.before}",
    after: "{rounded.after}",
    of_former: if rounded.of_former is some(percent) { "{percent}" } else { "n/a" },
  }
}

pub fn shares_in_tenths(counts: Counts) -> Shares {
  Shares {
    before: share(counts.formerly_sunny(), counts.total()),
    after: share(counts.sunny_after(), counts.total()),
    of_former: share(counts.sunny_after(), counts.formerly_sunny()),
  }
}

pub fn mean_hours(minutes: Int, squares: Int) -> Text {
  (Tenths.from_ratio(minutes, 60 * squares, :half_up) else panic("a garden has squares")).text()
}

pub fn rule(site: Site) -> Text {
  given = site.threshold else return "No threshold was supplied, so no garden is flagged."
  var tests = List<Text>()
  if given.percent_of_garden is some(least) { tests.push("under {least}% of the garden") }
  if given.percent_of_former is some(least) { tests.push("under {least}% of its former size") }
  "A garden is flagged if the extension shrinks its sunny area to {tests.join(" and ")}."
}

pub fn method(site: Site) -> Text {
  often = if site.step_minutes == 1 { "minute" } else { "{site.step_minutes} minutes" }
  low_sun = if site.lowest_sun > 0.0 { " Sun below {site.lowest_sun}° isn't counted." } else { "" }
  "Level ground, sampled in {site.square.text().without_trailing_zeros()} m squares every {often}.{low_sun}"
}

// The notes that follow the method, if there are any.
pub fn further_notes(site: Site) -> List<Text> {
  if site.has_demolition() { ["Newly sunny squares are among the already shaded."] } else { [] }
}
