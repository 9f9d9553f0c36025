// The findings as tables.
import csv
import unicode
import ./exposure { Counts }
import ./site { Garden, Site }
import ./study { Day, Finding }
import ./wording { Shares }

pub table Column    | group: Str | heading: Str {
  garden            | ""         | "Garden"
  area_m2           | "Area"     | "m²"
  squares           | "All"      | "squares"
  sunny             | "Still"    | "sunny"
  already_shaded    | "Already"  | "shaded"
  newly_shaded      | "Newly"    | "shaded"
  newly_sunny       | "Newly"    | "sunny"
  percent_before    | "% sunny"  | "before"
  percent_after     | "% sunny"  | "after"
  percent_of_former | "% of"     | "former"
  mean_hours_before | "Mean h"   | "before"
  mean_hours_after  | "Mean h"   | "after"
  verdict           | ""         | "Result"
}

pub fn columns(site: Site) -> List<Column> {
  Column.all.filter(column => column is not :newly_sunny or site.has_demolition())
}

fn Column.is_number(self) -> Bool { self is not (:garden | :verdict) }

fn Column.cell(self, site: Site, garden: Garden, finding: Finding, shares: Shares) -> Text {
  counts = finding.counts
  squares = garden.grid.size
  match self {
    :garden => garden.name
    :area_m2 => wording.area(site, squares)
    :squares => "{squares}"
    :sunny => "{counts.sunny}"
    :already_shaded => "{counts.already_shaded}"
    :newly_shaded => "{counts.newly_shaded}"
    :newly_sunny => "{counts.newly_sunny}"
    :percent_before => shares.before
    :percent_after => shares.after
    :percent_of_former => shares.of_former
    :mean_hours_before => wording.mean_hours(finding.minutes_before, squares)
    :mean_hours_after => wording.mean_hours(finding.minutes_after, squares)
    :verdict => finding.verdict.label
  }
}

// A row for each garden, with its percentages written by `shares_of`.
fn rows_with(
  site: Site,
  day: Day,
  shown: [Column],
  shares_of: fn(Counts) -> Shares,
) -> List<List<Text>> {
  List.filled_by(site.gardens.size, i => {
    shares = shares_of(day.gardens[i].counts)
    shown.map(column => column.cell(site, site.gardens[i], day.gardens[i], shares))
  })
}

// The rows of the summary, and of a day's sheet.
pub fn garden_rows(site: Site, day: Day, shown: [Column]) -> List<List<Text>> {
  rows_with(site, day, shown, counts => wording.shares(site, counts))
}

pub fn summary(site: Site, days: [Day]) -> Text {
  var text = """
    {site.title}
    A square is sunny if it gets at least {wording.sun_hours(site)} in the day.
    {wording.rule(site)}
    {wording.method(site)}

    """
  for note in wording.further_notes(site) { text.add("{note}\n") }
  shown = columns(site)
  headings: List<List<Text>> = [
    shown.map(column => Text(column.group)),
    shown.map(column => Text(column.heading)),
  ]
  alignments = shown.map(column => if column.is_number() { unicode.Align.right } else { :left })
  for day in days {
    text.add("\n{wording.date(day.date)}\n")
    rows = garden_rows(site, day, shown)
    text.add(unicode.format_table(copy headings + rows, alignments))
  }

  text
}

// Without this mark, Excel doesn't read a file as UTF-8.
const byte_order_mark = "\u{feff}"

pub fn daily_csv(site: Site, days: [Day]) -> Text {
  var sheet = csv.Writer.for_people(',')
  shown = columns(site)
  leading: List<Text> = ["date", "sun_hours"]
  sheet.write_row(leading + shown.map(column => Text(column.name)))
  for day in days {
    // The officer does her own sums with these, so they keep their tenths.
    for row in rows_with(site, day, shown, wording.shares_in_tenths) {
      sheet.write_row(["{day.date}", "{site.sun_hours}"] + row)
    }
  }

  byte_order_mark + sheet.take_text()
}

// The figures for one hour, in hourly.csv and on that hour's sheet.
pub table HourColumn | heading: Str {
  squares            | "All squares"
  sunny              | "Still sunny"
  already_shaded     | "Already shaded"
  newly_shaded       | "Newly shaded"
  newly_sunny        | "Newly sunny"
  newly_shaded_m2    | "Newly shaded m²"
}

pub fn hour_columns(site: Site) -> List<HourColumn> {
  HourColumn.all.filter(column => column is not :newly_sunny or site.has_demolition())
}

pub fn HourColumn.cell(self, site: Site, counts: Counts) -> Text {
  match self {
    :squares => "{counts.total()}"
    :sunny => "{counts.sunny}"
    :already_shaded => "{counts.already_shaded}"
    :newly_shaded => "{counts.newly_shaded}"
    :newly_sunny => "{counts.newly_sunny}"
    :newly_shaded_m2 => wording.area(site, counts.newly_shaded)
  }
}

pub fn hourly_csv(site: Site, days: [Day]) -> Text {
  var sheet = csv.Writer.for_people(',')
  shown = hour_columns(site)
  leading: List<Text> = ["date", "time", "garden"]
  sheet.write_row(leading + shown.map(column => Text(column.name)))
  for day in days {
    for hour in day.hours {
      time = wording.clock("%H:%M %Z", hour.scene.moment)
      for i, garden in site.gardens {
        row = shown.map(column => column.cell(site, hour.gardens[i]))
        sheet.write_row(["{day.date}", time, garden.name] + row)
      }
    }
  }

  byte_order_mark + sheet.take_text()
}
