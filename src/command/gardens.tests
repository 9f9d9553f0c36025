// Each garden is counted by itself, whatever other gardens and dates are in the study.
import server/scenarios
import ../drafts { Draft, Garden, garage_in_march, rectangle, three_gardens }
import ../main { with_tool }
import ../printed { Table, csv_table, summary_tables }
import ../svg
import ./harness { march_rows, study }

test "each garden has the same figures on each date as it does in a study of its own"
    with scenarios {
  with_tool(() => {
    // The dates needn't be in order.
    site = Draft { ..three_gardens(), dates: ["2027-06-21", "2027-03-20"] }
    all = study(site, "all")
    var summary = Map<Text, Table>(), daily = List<Text>(), hourly = List<Text>()
    for date in site.dates {
      for i, garden in site.gardens {
        alone = study(Draft { ..site, dates: [date], gardens: [garden] }, "{garden.name}-{date}")
        for heading, own in summary_tables(alone["summary.txt"]) {
          summary.get_or_insert(heading, Table { ..own, rows: [] }).rows.extend(own.rows)
        }

        daily.extend(csv_table(alone["daily.csv"]).lines())
        hourly.extend(csv_table(alone["hourly.csv"]).lines())
        for name, page in alone {
          if not name.ends_with(".svg") { continue }
          shared = svg.sheet_table(all[name])
          expect shared.column("Garden")[i] == "({i + 1}) {garden.name}"
          expect shared.figures(i) == svg.sheet_table(page).figures(0)
        }
      }
    }

    expect summary_tables(all["summary.txt"]) == summary
    expect summary_tables(all["summary.txt"]).keys() == ["21 June 2027", "20 March 2027"]
    expect csv_table(all["daily.csv"]).lines() == daily
    expect csv_table(all["hourly.csv"]).lines().sorted() == hourly.sorted()

    // The verdicts differ, so a mix-up would show.
    expect csv_table(all["daily.csv"]).column("verdict")
      == ["not flagged", "no area lost", "not flagged", "FLAGGED", "no area lost", "FLAGGED"]
  })
}

test "a patio that overlaps its garden is counted by itself" with scenarios {
  with_tool(() => {
    var site = garage_in_march()
    site.gardens[1].outline = rectangle(0.25, 8.25, 6, 13)
    expect march_rows(study(site)) == [
      "No. 12|66.00|264|111|123|30|17|53.4|48.4|90.7|2.0|2.4|not flagged",
      "No. 12 patio|24.75|99|31|42|26|0|57.5|31.3|54.3|1.5|1.4|FLAGGED",
    ]
  })
}

test "a patio that takes up most of its garden is counted by itself" with scenarios {
  with_tool(() => {
    var site = garage_in_march()
    site.gardens[1].outline = rectangle(0, 8, 6, 17.4)
    expect march_rows(study(site)) == [
      "No. 12|66.00|264|111|123|30|17|53.4|48.4|90.7|2.0|2.4|not flagged",
      "No. 12 patio|57.00|228|92|106|30|12|53.5|45.6|85.2|1.9|2.3|not flagged",
    ]
  })
}

test "gardens that share a boundary are each counted by themselves" with scenarios {
  with_tool(() => {
    site = Draft {
      ..garage_in_march(),
      gardens: [
        Garden { name: "Flat A", outline: rectangle(0, 8, 3.3, 19) },
        Garden { name: "Flat B", outline: rectangle(3.3, 8, 6, 19) },
      ],
    }

    expect march_rows(study(site)) == [
      "Flat A|38.50|154|111|14|29|11|90.9|79.2|87.1|3.2|4.0|not flagged",
      "Flat B|27.50|110|0|106|4|10|3.6|9.0|250.0|0.4|0.4|no net loss",
    ]
  })
}
