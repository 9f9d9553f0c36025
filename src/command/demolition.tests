// The figures before count what stands today, and the figures after count what would then stand.
import server/scenarios
import ../drafts {
  Building, Draft, Fence, Garden, Threshold, garage, long_wall, number_12, rectangle,
}
import ../main { with_tool }
import ../printed { csv_table }
import ../svg { sheet_table }
import ./harness { printed_tables, study }

test "a new fence's shade counts as the extension's" with scenarios {
  with_tool(() => {
    site = Draft {
      ..number_12(),
      threshold: Threshold { percent_of_former: 80 },
      fences: [Fence { line: [(-9, 0), (15, 0)], height: 1, demolish: false }],
      new_fences: [Fence { line: [(-9, 0), (15, 0)], height: 2.4 }],
      extension: [Building { footprint: rectangle(0, 8, 4, 12), eaves: 3 }],
    }

    expect printed_tables(site) == """
      21 March 2027
               Area      All  Still  Already   Newly  % sunny  % sunny    % of  Mean h  Mean h
      Garden     m²  squares  sunny   shaded  shaded   before    after  former  before   after  Result
      No. 12  36.00      144     72       24      48     83.3     50.0    60.0     8.2     4.9  FLAGGED
      """
  })
}

test "a lower fence in place of an old one can enlarge the sunny area" with scenarios {
  with_tool(() => {
    site = Draft {
      ..number_12(),
      threshold: Threshold { percent_of_former: 80 },
      fences: [Fence { line: [(-9, 0), (15, 0)], height: 3, demolish: true }],
      new_fences: [Fence { line: [(-9, 0), (15, 0)], height: 1.8 }],
      extension: [Building { footprint: rectangle(-4, 0, 0, 4), eaves: 3 }],
    }

    expect printed_tables(site) == """
      21 March 2027
               Area      All  Still  Already   Newly  Newly  % sunny  % sunny    % of  Mean h  Mean h
      Garden     m²  squares  sunny   shaded  shaded  sunny   before    after  former  before   after  Result
      No. 12  36.00      144     60       84       0     36     41.6     66.6   160.0     4.1     4.8  no area lost
      """
  })
}

test "a garden is credited with the sun that a demolished garage lets in" with scenarios {
  with_tool(() => {
    expect printed_tables(garage()) == """
      21 March 2027
                     Area      All  Still  Already   Newly  Newly  % sunny  % sunny    % of  Mean h  Mean h
      Garden           m²  squares  sunny   shaded  shaded  sunny   before    after  former  before   after  Result
      No. 12        66.00      264    111      123      30     17     53.4     48.4    90.7     2.0     2.4  not flagged
      No. 12 patio  30.00      120     39       53      28      0     55.8     32.5    58.2     1.6     1.5  FLAGGED

      21 June 2027
                     Area      All  Still  Already   Newly  Newly  % sunny  % sunny    % of  Mean h  Mean h
      Garden           m²  squares  sunny   shaded  shaded  sunny   before    after  former  before   after  Result
      No. 12        66.00      264    238       21       5      0     92.0     90.1    97.9     7.3     7.3  not flagged
      No. 12 patio  30.00      120    100       17       3      0     85.8     83.3    97.0     6.6     6.3  not flagged
      """
  })
}

test "rebuilding something exactly as it was gains and loses nothing" with scenarios {
  with_tool(() => {
    building = Building { footprint: rectangle(-2, -4, 8, 0), eaves: 3, ridge: 5 }
    site = Draft {
      ..number_12(),
      threshold: Threshold { percent_of_garden: 100 },
      buildings: [Building { ..building, demolish: true }],
      extension: [building],
    }

    expect printed_tables(site) == """
      21 March 2027
               Area      All  Still  Already   Newly  Newly  % sunny  % sunny    % of  Mean h  Mean h
      Garden     m²  squares  sunny   shaded  shaded  sunny   before    after  former  before   after  Result
      No. 12  36.00      144     93       51       0      0     64.5     64.5   100.0     4.5     4.5  no area lost
      """
  })
}

test "each garden is judged by its own net loss" with scenarios {
  with_tool(() => {
    site = Draft {
      ..number_12(),
      sun_hours: 6,
      threshold: Threshold { percent_of_garden: 100 },
      buildings: [Building { footprint: rectangle(5, -4, 13, 0), eaves: 4, demolish: true }],
      extension: [Building { footprint: rectangle(27, -4, 35, 0), eaves: 4 }],
      gardens: [
        Garden { name: "Whole", outline: rectangle(0, 0, 40, 6) },
        Garden { name: "West", outline: rectangle(0, 0, 30, 6) },
        Garden { name: "East", outline: rectangle(10, 0, 40, 6) },
        Garden { name: "Strip", outline: rectangle(8, 0, 10, 1) },
      ],
    }

    expect printed_tables(site) == """
      21 March 2027
                Area      All  Still  Already   Newly  Newly  % sunny  % sunny    % of  Mean h  Mean h
      Garden      m²  squares  sunny   shaded  shaded  sunny   before    after  former  before   after  Result
      Whole   240.00      960    580      190     190    190     80.2     80.2   100.0     7.8     7.8  no net loss
      West    180.00      720    455      190      75    190     73.6     89.5   121.6     7.2     8.5  no net loss
      East    180.00      720    455       75     190     75     89.5     73.6    82.1     8.5     7.2  FLAGGED
      Strip     2.00        8      0        8       0      8      0.0    100.0     n/a     0.0     9.7  no area lost
      """
  })
}

test "afternoon sun that's lost can be made up in the morning" with scenarios {
  with_tool(() => {
    site = Draft {
      ..number_12(),
      sun_hours: 4,
      buildings: [Building { footprint: rectangle(2, -30, 6, 10), eaves: 6, demolish: true }],
      extension: [Building { footprint: rectangle(-4, -30, 0, 10), eaves: 6 }],
      gardens: [Garden { name: "Yard", outline: rectangle(0, 0, 2, 4) }],
    }

    expect printed_tables(site) == """
      21 March 2027
              Area      All  Still  Already   Newly  Newly  % sunny  % sunny    % of  Mean h  Mean h
      Garden    m²  squares  sunny   shaded  shaded  sunny   before    after  former  before   after  Result
      Yard    8.00       32     32        0       0      0    100.0    100.0   100.0     5.3     5.3  no area lost
      """
  })
}

test "with anything demolished, every table has the newly sunny, even if there are none"
    with scenarios {
  with_tool(() => {
    // The taller fence shades 20 of the lawn's rows, which is 4 more than the extension does.
    (height, counts, area, shares) = each(
      (1.2, "576|192|144|240|0", "15.00", "75.0|33.3|44.4|3.8|1.7|FLAGGED"),
      (4.0, "576|96|480|0|96", "0.00", "16.6|33.3|200.0|0.8|1.7|no area lost"),
    )
    var site = long_wall()
    site.fences[0].height = height
    site.fences[0].demolish = true
    files = study(site)

    daily = csv_table(files["daily.csv"])
    expect daily.heading_line()
      == "date|sun_hours|garden|area_m2|squares|sunny|already_shaded|newly_shaded|newly_sunny|percent_before|percent_after|percent_of_former|mean_hours_before|mean_hours_after|verdict"
    expect daily.lines() == ["2027-03-20|2.00|Lawn|36.00|{counts}|{shares}"]

    hourly = csv_table(files["hourly.csv"])
    expect hourly.heading_line()
      == "date|time|garden|squares|sunny|already_shaded|newly_shaded|newly_sunny|newly_shaded_m2"
    expect hourly.lines()[0] == "2027-03-20|10:00 GMT|Lawn|{counts}|{area}"

    hour = files["2027-03-20-1100.svg"]
    expect sheet_table(hour).heading_line()
      == "Garden|All squares|Still sunny|Already shaded|Newly shaded|Newly sunny|Newly shaded m²"
    expect sheet_table(hour).lines() == ["(1) Lawn|{counts}|{area}"]

    day = files["2027-03-20-day.svg"]
    expect sheet_table(day).heading_line()
      == "Garden|Area m²|All squares|Still sunny|Already shaded|Newly shaded|Newly sunny|% sunny before|% sunny after|% of former|Mean h before|Mean h after|Result"
    expect sheet_table(day).lines() == ["(1) Lawn|36.00|{counts}|{shares}"]

    for page in [hour, day] {
      [.., method, note] = svg.words(page) else panic("a sheet has words")
      expect method.contains("Level ground")
      expect note == "Newly sunny squares are among the already shaded."
    }
  })
}
