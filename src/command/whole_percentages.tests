// `whole_percentages` changes how three figures are written, and nothing else.
import server/scenarios
import ../drafts {
  Building, Draft, Fence, Garden, Threshold, acacia_road, garage, garage_in_march, rectangle,
  two_depths,
}
import ../main { with_tool }
import ../printed { csv_table, summary_tables }
import ../svg { sheet_table }
import ./harness { march_rows, printed_tables, study }

fn whole_garage() -> Draft { Draft { ..garage(), whole_percentages: true } }

// It's sampled coarsely, to be quick.
fn whole_acacia_road() -> Draft {
  Draft { ..acacia_road(), square: 0.5, step_minutes: 10, whole_percentages: true }
}

test "percentages are whole when the site file asks" with scenarios {
  with_tool(() => {
    expect printed_tables(whole_garage()) == """
      21 March 2027
                     Area      All  Still  Already   Newly  Newly  % sunny  % sunny    % of  Mean h  Mean h
      Garden           m²  squares  sunny   shaded  shaded  sunny   before    after  former  before   after  Result
      No. 12        66.00      264    111      123      30     17       53       48      91     2.0     2.4  not flagged
      No. 12 patio  30.00      120     39       53      28      0       56       33      58     1.6     1.5  FLAGGED

      21 June 2027
                     Area      All  Still  Already   Newly  Newly  % sunny  % sunny    % of  Mean h  Mean h
      Garden           m²  squares  sunny   shaded  shaded  sunny   before    after  former  before   after  Result
      No. 12        66.00      264    238       21       5      0       92       90      98     7.3     7.3  not flagged
      No. 12 patio  30.00      120    100       17       3      0       86       83      97     6.6     6.3  not flagged
      """
    expect sheet_table(study(whole_garage())["2027-03-21-day.svg"]).lines() == [
      "(1) No. 12|66.00|264|111|123|30|17|53|48|91|2.0|2.4|not flagged",
      "(2) No. 12 patio|30.00|120|39|53|28|0|56|33|58|1.6|1.5|FLAGGED",
    ]
  })
}

test "whole percentages change only the summary and three cells of a day's rows" with scenarios {
  with_tool(() => {
    tenths = study(garage(), "tenths")
    whole = study(whole_garage(), "whole")
    expect whole.keys().sorted() == tenths.keys().sorted()

    percentages = ["% sunny before", "% sunny after", "% of former"]
    for name, contents in whole {
      if name.ends_with("-day.svg") {
        expect svg.without_figures(contents, percentages)
          == svg.without_figures(tenths[name], percentages)
      } else if name != "summary.txt" {
        expect contents == tenths[name]
      }
    }
  })
}

test "whole_percentages set to false is the same as leaving it out" with scenarios {
  with_tool(() => {
    files = study(Draft { ..garage(), whole_percentages: false })
    expect files == study(garage(), "plain")
    expect files["summary.txt"].contains(" 53.4     48.4    90.7 ")
  })
}

test "whole percentages line up in a table without demolition" with scenarios {
  with_tool(() => {
    expect printed_tables(whole_acacia_road()) == """
      21 March 2027
                       Area      All  Still  Already   Newly  % sunny  % sunny    % of  Mean h  Mean h
      Garden             m²  squares  sunny   shaded  shaded   before    after  former  before   after  Result
      12 Acacia Road  42.00      168     13       69      86       59        8      13     2.3     0.7  FLAGGED
      16 Acacia Road  90.50      362    273       89       0       75       75     100     3.9     3.9  no area lost

      21 June 2027
                       Area      All  Still  Already   Newly  % sunny  % sunny    % of  Mean h  Mean h
      Garden             m²  squares  sunny   shaded  shaded   before    after  former  before   after  Result
      12 Acacia Road  42.00      168    129       23      16       86       77      89     5.7     4.7  not flagged
      16 Acacia Road  90.50      362    349       13       0       96       96     100     7.9     7.9  no area lost
      """
  })
}

test "with whole percentages, the threshold keeps its decimal place" with scenarios {
  with_tool(() => {
    site = Draft {
      ..whole_acacia_road(),
      dates: ["2027-03-21"],
      threshold: Threshold { percent_of_garden: 33.3 },
    }

    expect printed_tables(site) == """
      21 March 2027
                       Area      All  Still  Already   Newly  % sunny  % sunny    % of  Mean h  Mean h
      Garden             m²  squares  sunny   shaded  shaded   before    after  former  before   after  Result
      12 Acacia Road  42.00      168     13       69      86       59        8      13     2.3     0.7  FLAGGED
      16 Acacia Road  90.50      362    273       89       0       75       75     100     3.9     3.9  no area lost
      """
  })
}

test "half a percent goes up, and there's still no share of nothing" with scenarios {
  with_tool(() => {
    site = Draft {
      title: "Halves",
      latitude: 51.45,
      longitude: -0.97,
      dates: ["2027-06-21"],
      sun_hours: 2,
      square: 1,
      step_minutes: 30,
      whole_percentages: true,
      buildings: [Building { name: "Store", footprint: rectangle(19, -1, 25, 2), eaves: 2.4 }],
      extension: [Building { footprint: rectangle(5, -1, 9, 4), eaves: 2.4 }],
      gardens: [
        Garden { name: "Border", outline: rectangle(0, 0, 8, 1) },
        Garden { name: "Path", outline: rectangle(4, 2, 8, 4) },
        Garden { name: "Covered yard", outline: rectangle(20, 0, 24, 1) },
      ],
    }

    expect printed_tables(site) == """
      21 June 2027
                    Area      All  Still  Already   Newly  % sunny  % sunny    % of  Mean h  Mean h
      Garden          m²  squares  sunny   shaded  shaded   before    after  former  before   after  Result
      Border        8.00        8      5        0       3      100       63      63    16.5     7.1  no threshold
      Path          8.00        8      2        0       6      100       25      25    16.5     2.3  no threshold
      Covered yard  4.00        4      0        4       0        0        0     n/a     0.0     0.0  no threshold
      """
  })
}

test "a whole percentage of the former area can pass 100" with scenarios {
  with_tool(() => {
    site = Draft {
      ..whole_garage(),
      title: "A lower fence at No. 14",
      dates: ["2027-03-21", "2027-12-21"],
      fences: [
        Fence { line: [(0, 8), (0, 19), (6, 19)], height: 1.8 },
        Fence { line: [(6, 8), (6, 19)], height: 3, demolish: true },
      ],
      new_fences: [Fence { line: [(6, 8), (6, 19)], height: 1.8 }],
    }

    expect printed_tables(site) == """
      21 March 2027
                     Area      All  Still  Already   Newly  Newly  % sunny  % sunny    % of  Mean h  Mean h
      Garden           m²  squares  sunny   shaded  shaded  sunny   before    after  former  before   after  Result
      No. 12        66.00      264     97      167       0     31       37       48     132     1.5     2.4  no area lost
      No. 12 patio  30.00      120     32       88       0      7       27       33     122     0.9     1.5  no area lost

      21 December 2027
                     Area      All  Still  Already   Newly  Newly  % sunny  % sunny    % of  Mean h  Mean h
      Garden           m²  squares  sunny   shaded  shaded  sunny   before    after  former  before   after  Result
      No. 12        66.00      264      0      264       0      0        0        0     n/a     0.0     0.0  no area lost
      No. 12 patio  30.00      120      0      120       0      0        0        0     n/a     0.0     0.0  no area lost
      """
  })
}

test "no table has a whole percentage that contradicts its flag" with scenarios {
  with_tool(() => {
    // No. 12 keeps 48.48% of the garden sunny, which is 90.78% of its former sunny area.
    (threshold, cells) = each(
      (Threshold { percent_of_former: 91 }, "53|48|90|2.0|2.4|FLAGGED"),
      (Threshold { percent_of_garden: 48.4 }, "53|49|91|2.0|2.4|not flagged"),
    )
    files = study(Draft { ..whole_garage(), threshold })

    row = "No. 12|66.00|264|111|123|30|17|{cells}"
    expect summary_tables(files["summary.txt"])["21 March 2027"].lines()[0] == row
    expect sheet_table(files["2027-03-21-day.svg"]).lines()[0] == "(1) {row}"
    expect csv_table(files["daily.csv"]).lines()[0].contains("|53.4|48.4|90.7|")
  })
}

test "a garden that's flagged for losing one square doesn't read 50% or 100%" with scenarios {
  with_tool(() => {
    // The fence already shades half of the lawn, and the extension covers one more square.
    site = Draft {
      ..two_depths(),
      square: 1,
      whole_percentages: true,
      extension: [Building { footprint: rectangle(10, 7, 11, 8), eaves: 0.1 }],
      fences: [Fence { line: [(-90, 0), (90, 0)], height: 3.2 }],
      gardens: [Garden { name: "Lawn", outline: rectangle(0, 0, 60, 8) }],
    }

    expect printed_tables(site) == """
      20 March 2027
                Area      All  Still  Already   Newly  % sunny  % sunny    % of  Mean h  Mean h
      Garden      m²  squares  sunny   shaded  shaded   before    after  former  before   after  Result
      Lawn    480.00      480    239      240       1       50       49      99     2.5     2.5  FLAGGED
      """
  })
}

test "whole percentages don't show a small loss as a gain" with scenarios {
  with_tool(() => {
    var site = Draft {
      ..garage_in_march(),
      square: 0.25,
      whole_percentages: true,
      threshold: Threshold { percent_of_garden: 53.1 },
    }

    site.extension[0].eaves = 2.95
    files = study(site)

    row = "No. 12|66.00|1056|483|493|80|78|54|54|100|2.0|2.7|not flagged"
    expect march_rows(files)[0] == row
    expect sheet_table(files["2027-03-21-day.svg"]).lines()[0] == "(1) {row}"
    expect csv_table(files["daily.csv"]).lines()[0].contains("|53.3|53.1|99.6|")
  })
}
