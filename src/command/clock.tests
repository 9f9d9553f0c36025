// There's a plan for each hour of sun, and every time is the one on the UK's clocks.
import server/scenarios
import ../drafts { Draft, garage, long_wall }
import ../main { with_tool }
import ../printed { csv_table }
import ./harness { printed_tables, study }

test "saves a plan for each hour of sun" with scenarios {
  with_tool(() => {
    files = study(long_wall())
    for hour in 0..24 {
      plan = files.get("2027-03-20-{hour.zero_pad(2)}00.svg")
      expect (plan is not none) == (10 <= hour <= 14)
      if plan is some(page) {
        expect page.contains("Shadows at {hour}:00 GMT, 20 March 2027")
      }
    }
  })
}

test "summer times are in BST from the day that the clocks change" with scenarios {
  with_tool(() => {
    files = study(Draft { ..long_wall(), dates: ["2027-03-27", "2027-03-28"] })
    hourly = csv_table(files["hourly.csv"])
    saturday = [10, 11, 12, 13, 14].map(hour => "{hour}:00 GMT")
    sunday = [11, 12, 13, 14, 15].map(hour => "{hour}:00 BST")
    expect hourly.column("time") == saturday + sunday
    expect hourly.column("date")
      == List<Text>.filled(5, "2027-03-27") + List<Text>.filled(5, "2027-03-28")
  })
}

test "a plan's name, its heading and its rows in hourly.csv all have the time on the clock"
    with scenarios {
  with_tool(() => {
    // At Greenwich, the sun is highest within a few minutes of noon GMT on all of these dates.
    // It's then 38.5° up, plus or minus the earth's tilt, which was a little more in 1900.
    (date, written, noon, zone, altitude) = each(
      ("2027-06-21", "21 June 2027", 13, "BST", "61.9"),
      ("2027-12-21", "21 December 2027", 12, "GMT", "15.1"),
      ("1900-06-21", "21 June 1900", 12, "GMT", "62.0"),
      ("1944-06-21", "21 June 1944", 14, "BDST", "61.9"),
      ("1969-12-21", "21 December 1969", 13, "BST", "15.1"),
      ("2100-06-21", "21 June 2100", 13, "BST", "61.9"),
    )
    lowest_sun = if date.contains("-06-") { 59.0 } else { 13.5 }
    files = study(Draft { ..long_wall(), dates: [date], lowest_sun })

    hours = [noon - 1, noon, noon + 1]
    expect files.keys().filter(name => name.ends_with("00.svg")).sorted()
      == hours.map(hour => "{date}-{hour}00.svg")
    expect csv_table(files["hourly.csv"]).column("time") == hours.map(hour => "{hour}:00 {zone}")
    for hour in hours {
      expect files["{date}-{hour}00.svg"].contains(">Shadows at {hour}:00 {zone}, {written}<")
    }

    expect files["{date}-{noon}00.svg"].contains(">Sun {altitude}° above the horizon")
  })
}

test "a date on which no sun counts has a day's sheet, and no hourly ones" with scenarios {
  with_tool(() => {
    site = Draft {
      ..garage(),
      title: "Midwinter in Aberdeen",
      latitude: 57.15,
      longitude: -2.1,
      dates: ["2027-12-21"],
    }

    expect printed_tables(site) == """
      21 December 2027
                     Area      All  Still  Already   Newly  Newly  % sunny  % sunny    % of  Mean h  Mean h
      Garden           m²  squares  sunny   shaded  shaded  sunny   before    after  former  before   after  Result
      No. 12        66.00      264      0      264       0      0      0.0      0.0     n/a     0.0     0.0  no area lost
      No. 12 patio  30.00      120      0      120       0      0      0.0      0.0     n/a     0.0     0.0  no area lost
      """
    expect study(site).keys().sorted()
      == ["2027-12-21-day.svg", "daily.csv", "hourly.csv", "summary.txt"]
  })
}
