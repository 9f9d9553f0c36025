// The findings as tables.
import csv
import unicode
import ./site { Garden, Site }
import ./study { Day, Finding }
import ./wording

pub table Column    | group: Str | heading: Str {
  garden            | ""         | "Garden"
  area_m2           | "Area"     | "m²"
  squares           | "All"      | "squares"
  sunny             | "Still"    | "sunny"
  already_shaded    | "Already"  | "shaded"
  newly_shaded      | "Newly"    | "shaded"
  percent_before    | "% sunny"  | "before"
  percent_after     | "% sunny"  | "after"
  percent_of_former | "% of"     | "former"
  mean_hours_before | "Mean h"   | "before"
  mean_hours_after  | "Mean h"   | "after"
  verdict           | ""         | "Result"
}

pub fn Column.is_number(self) -> Bool { self is not (:garden | :verdict) }

pub fn Column.cell(self, site: Site, garden: Garden, finding: Finding) -> Text {
  counts = finding.counts
  squares = garden.grid.size
  match self {
    :garden => garden.name
    :area_m2 => wording.area(site, squares)
    :squares => "{squares}"
    :sunny => "{counts.sunny}"
    :already_shaded => "{counts.already_shaded}"
    :newly_shaded => "{counts.newly_shaded}"
    :percent_before => wording.share(counts.formerly_sunny(), squares)
    :percent_after => wording.share(counts.sunny_after(), squares)
    :percent_of_former => wording.share(counts.sunny_after(), counts.formerly_sunny())
    :mean_hours_before => wording.mean_hours(finding.minutes_before, squares)
    :mean_hours_after => wording.mean_hours(finding.minutes_after, squares)
    :verdict => finding.verdict.label
  }
}

fn garden_rows(site: Site, day: Day) -> List<List<Text>> {
  List.filled_by(site.gardens.size, i => {
    Column.all.map(column => column.cell(site, site.gardens[i], day.gardens[i]))
  })
}

pub fn summary(site: Site, days: [Day]) -> Text {
  var text = """
    {site.title}
    A square is sunny if it gets at least {wording.sun_hours(site)} in the day.
    {wording.rule(site)}
    {wording.method(site)}

    """
  headings: List<List<Text>> = [
    Column.all.map(column => Text(column.group)),
    Column.all.map(column => Text(column.heading)),
  ]
  alignments =
    Column.all.map(column => if column.is_number() { unicode.Align.right } else { :left })
  for day in days {
    text.add("\n{wording.date(day.date)}\n")
    text.add(unicode.format_table(copy headings + garden_rows(site, day), alignments))
  }

  text
}

// Without this mark, Excel doesn't read a file as UTF-8.
const byte_order_mark = "\u{feff}"

pub fn daily_csv(site: Site, days: [Day]) -> Text {
  var sheet = csv.Writer.for_people(',')
  leading: List<Text> = ["date", "sun_hours"]
  sheet.write_row(leading + Column.all.map(column => Text(column.name)))
  for day in days {
    for row in garden_rows(site, day) { sheet.write_row(["{day.date}", "{site.sun_hours}"] + row) }
  }

  byte_order_mark + sheet.take_text()
}

pub fn hourly_csv(site: Site, days: [Day]) -> Text {
  var sheet = csv.Writer.for_people(',')
  sheet.write_row([
    "date", "time", "garden", "squares", "sunny", "already_shaded", "newly_shaded",
    "newly_shaded_m2",
  ])
  for day in days {
    for hour in day.hours {
      for i, garden in site.gardens {
        counts = hour.gardens[i]
        sheet.write_row([
          "{day.date}",
          wording.clock("%H:%M %Z", hour.scene.moment),
          garden.name,
          "{garden.grid.size}",
          "{counts.sunny}",
          "{counts.already_shaded}",
          "{counts.newly_shaded}",
          wording.area(site, counts.newly_shaded),
        ])
      }
    }
  }

  byte_order_mark + sheet.take_text()
}
