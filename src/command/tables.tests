// The printed table, the CSV files and the sheets have the same figures, under the right headings.
import server/scenarios { CommandResult }
import ../drafts { Draft, long_wall, three_gardens }
import ../main { with_tool }
import ../printed { Table, csv_table, summary_tables }
import ../svg { sheet_table }
import ./harness { run, study }

const long_wall_summary = """
  A long wall
  A square is sunny if it gets at least 2 hours of sun in the day.
  A garden is flagged if the extension shrinks its sunny area to under 50.0% of the garden.
  Level ground, sampled in 0.25 m squares every 60 minutes. Sun below 30° isn't counted.

  20 March 2027
           Area      All  Still  Already   Newly  % sunny  % sunny    % of  Mean h  Mean h
  Garden     m²  squares  sunny   shaded  shaded   before    after  former  before   after  Result
  Lawn    36.00      576    192      144     240     75.0     33.3    44.4     3.8     1.7  FLAGGED

  """

test "prints the table" with scenarios {
  with_tool(() => {
    expect run(long_wall()) == CommandResult { stdout: long_wall_summary }
  })
}

test "saves the tables" with scenarios {
  with_tool(() => {
    files = study(long_wall())
    expect files["summary.txt"] == long_wall_summary

    daily = csv_table(files["daily.csv"])
    expect daily.heading_line()
      == "date|sun_hours|garden|area_m2|squares|sunny|already_shaded|newly_shaded|percent_before|percent_after|percent_of_former|mean_hours_before|mean_hours_after|verdict"
    expect daily.lines()
      == ["2027-03-20|2.00|Lawn|36.00|576|192|144|240|75.0|33.3|44.4|3.8|1.7|FLAGGED"]

    hourly = csv_table(files["hourly.csv"])
    expect hourly.heading_line()
      == "date|time|garden|squares|sunny|already_shaded|newly_shaded|newly_shaded_m2"
    expect hourly.lines()
      == [10, 11, 12, 13, 14].map(hour => "2027-03-20|{hour}:00 GMT|Lawn|576|192|144|240|15.00")
  })
}

test "each figure on a sheet is under its own heading" with scenarios {
  with_tool(() => {
    files = study(long_wall())
    hour = sheet_table(files["2027-03-20-1100.svg"])
    expect hour.heading_line()
      == "Garden|All squares|Still sunny|Already shaded|Newly shaded|Newly shaded m²"
    expect hour.lines() == ["(1) Lawn|576|192|144|240|15.00"]

    day = sheet_table(files["2027-03-20-day.svg"])
    expect day.heading_line()
      == "Garden|Area m²|All squares|Still sunny|Already shaded|Newly shaded|% sunny before|% sunny after|% of former|Mean h before|Mean h after|Result"
    expect day.lines() == ["(1) Lawn|36.00|576|192|144|240|75.0|33.3|44.4|3.8|1.7|FLAGGED"]
  })
}

test "each sheet has the figures that the CSV files have for its date and hour" with scenarios {
  with_tool(() => {
    // There are 5 hours of sun in March, and 9 in June.
    files = study(Draft { ..three_gardens(), dates: ["2027-03-20", "2027-06-21"] })
    hourly = csv_table(files["hourly.csv"])
    daily = csv_table(files["daily.csv"])
    expect hourly.rows.size == 3 * (5 + 9) and daily.rows.size == 3 * 2
    for row, date in hourly.column("date") {
      hour = hourly.column("time")[row].cut(':').0
      expect_on_sheet(files["{date}-{hour}00.svg"], hourly, row)
    }

    for row, date in daily.column("date") { expect_on_sheet(files["{date}-day.svg"], daily, row) }
  })
}

// A CSV file's rows take the three gardens in turn.
fn expect_on_sheet(page: Str, file: Table, row: Int) {
  garden = row % 3
  shown = sheet_table(page)
  expect shown.column("Garden")[garden] == "({garden + 1}) {file.column("garden")[row]}"
  expect shown.figures(garden) == file.figures(row)
}

test "a garden that never had the hours has no former area to take a share of" with scenarios {
  with_tool(() => {
    // The sun is high enough for only 5 hours.
    summary = run(Draft { ..long_wall(), sun_hours: 5.01 }).stdout
    expect summary_tables(summary)["20 March 2027"].lines()
      == ["Lawn|36.00|576|0|576|0|0.0|0.0|n/a|3.8|1.7|no area lost"]
  })
}
