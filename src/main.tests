// These tests run the real main on a simulated machine.
import csv
import server/scenarios { CommandResult, read_file, run_command, start_command, write_file }
import ./command/harness { files_in }
import ./shapes { moved }
import ./svg

// At the equinox, the fence shades the nearest 6 of the lawn's 24 rows, and the extension 16.
const lawn = """
  \{
    "title": "A long wall", "latitude": 51.5, "longitude": 0, "dates": ["2027-03-20"],
    "sun_hours": 2, "lowest_sun": 30, "square": 0.25, "step_minutes": 60,
    "threshold": \{ "percent_of_garden": 50 },
    "fences": [\{ "line": [[-20, 0], [20, 0]], "height": 1.2 }],
    "extension": [\{ "footprint": [[-20, -3], [20, -3], [20, 0], [-20, 0]], "eaves": 3.2 }],
    "gardens": [\{ "name": "Lawn", "outline": [[0, 0], [6, 0], [6, 6], [0, 6]] }]
  }
  """

pub fn with_tool(scene: fn()) {
  scenarios.run(main, autostart: false, files: [("site", lawn)], scene)
}

test "a wrong command line or a missing file exits with 2" with scenarios {
  with_tool(() => {
    expect run_command("x")
      == CommandResult { exit_code: 2, stderr: "shadows: \"x\": no such file or folder\n" }
    expect run_command("").exit_code == 2
  })
}

test "a reader that goes away ends the tool with 141" with scenarios {
  with_tool(() => {
    process = start_command("site")
    process.close_output()
    expect process.wait_for_exit(1m) == 141
  })
}

fn saved(path: Str) -> Text { read_file(path) else panic("{path} wasn't saved") }

fn saved_rows(path: Str) -> List<Text> { csv.rows(saved(path), ',').map(row => row.join("|")) }

// The lines of a summary from its first date on, without their padding.
fn summary_rows(folder: Str) -> List<Text> {
  saved("{folder}/summary.txt").lines()[5..].map(line => line.words().list().join(" "))
}

// The site of the next few tests. Its garden keeps a sixth of its sunny area.
const darkened = """
  \{
    "latitude": 51.45, "longitude": -0.97, "dates": ["2027-03-21"], "sun_hours": 2,
    "lowest_sun": 10, "square": 0.5, "step_minutes": 10,
    "extension": [\{ "footprint": [[-9, -4], [15, -4], [15, 0], [-9, 0]], "eaves": 4 }],
    "gardens": [\{ "name": "No. 12", "outline": [[0, 0], [6, 0], [6, 6], [0, 6]] }],
    "threshold": \{ "percent_of_garden": 50, "percent_of_former": 80 }
  }
  """

fn darkened_summary(title: Str, rule: Str, verdict: Str) -> Text {
  """
    {title}
    A square is sunny if it gets at least 2 hours of sun in the day.
    A garden is flagged if the extension shrinks its sunny area to {rule}.
    Level ground, sampled in 0.5 m squares every 10 minutes. Sun below 10° isn't counted.

    21 March 2027
             Area      All  Still  Already   Newly  % sunny  % sunny    % of  Mean h  Mean h
    Garden     m²  squares  sunny   shaded  shaded   before    after  former  before   after  Result
    No. 12  36.00      144     24        0     120    100.0     16.6    16.6     9.8     2.0  {verdict}

    """
}

test "a long title is whole on every sheet, and on one line in the table" with scenarios {
  with_tool(() => {
    title =
      "APPEAL APP/E0345/D/27/3312345: 14 ACACIA ROAD, READING. ERECTION OF A PART TWO-STOREY, "
        + "PART SINGLE-STOREY REAR EXTENSION WITH A PITCHED ROOF & TWO ROOFLIGHTS, ALTERATIONS TO "
        + "THE SIDE ELEVATION AND ASSOCIATED LANDSCAPING (AMENDED PLANS RECEIVED 4 JANUARY 2027)"
    write_file("titled", darkened.replace(`"threshold"`, "\"title\": \"{title}\", \"threshold\""))
    rule = "under 50.0% of the garden and under 80.0% of its former size"
    summary = darkened_summary(title, rule, "FLAGGED")
    expect run_command("titled --out study") == CommandResult { stdout: summary }
    expect saved("study/summary.txt") == summary

    sheets = files_in("study").keys().filter(name => name.ends_with(".svg"))
    expect sheets.size == 10 + 1
    for name in sheets {
      lines = svg.title_lines(saved("study/{name}"))
      expect lines.map(line => line.text).join(" ") == title.replace("&", "&amp;")
      for line in lines { expect line.right_edge() <= 420.0 - 12.0 }
    }
  })
}

const garage: Str = embed "../examples/garage.json"

// Runs a site file, with `whole_percentages` set to this value.
fn run_whole(source: Str, value: Str = "true", options: Str = "") -> CommandResult {
  write_file("whole", source.replace(`"gardens"`, "\"whole_percentages\": {value}, \"gardens\""))
  run_command("whole {options}")
}

test "percentages are whole when the site file asks" with scenarios {
  with_tool(() => {
    stdout = """
      Rear extension at No. 14, after demolishing the garage
      A square is sunny if it gets at least 2 hours of sun in the day.
      A garden is flagged if the extension shrinks its sunny area to under 50.0% of the garden and under 80.0% of its former size.
      Level ground, sampled in 0.5 m squares every 10 minutes. Sun below 10° isn't counted.
      Newly sunny squares are among the already shaded.

      21 March 2027
                     Area      All  Still  Already   Newly  Newly  % sunny  % sunny    % of  Mean h  Mean h
      Garden           m²  squares  sunny   shaded  shaded  sunny   before    after  former  before   after  Result
      No. 12        66.00      264    111      123      30     17       53       48      91     2.0     2.4  not flagged
      No. 12 patio  30.00      120     39       53      28      0       56       33      58     1.6     1.5  FLAGGED

      21 June 2027
                     Area      All  Still  Already   Newly  Newly  % sunny  % sunny    % of  Mean h  Mean h
      Garden           m²  squares  sunny   shaded  shaded  sunny   before    after  former  before   after  Result
      No. 12        66.00      264    238       21       5      0       92       90      98     7.3     7.3  not flagged
      No. 12 patio  30.00      120    100       17       3      0       86       83      97     6.6     6.3  not flagged

      """
    expect run_whole(garage, options: "--out study") == CommandResult { stdout }
    expect saved("study/summary.txt") == stdout
    expect svg.table_rows(saved("study/2027-03-21-day.svg"))[1..].map(row => row.join("|")) == [
      "(1) No. 12|66.00|264|111|123|30|17|53|48|91|2.0|2.4|not flagged",
      "(2) No. 12 patio|30.00|120|39|53|28|0|56|33|58|1.6|1.5|FLAGGED",
    ]
  })
}

test "whole percentages change only the summary and three cells of a day's rows" with scenarios {
  with_tool(() => {
    write_file("garage", garage)
    expect run_command("garage --out tenths").exit_code == 0
    expect run_whole(garage, options: "--out study").exit_code == 0
    tenths = files_in("tenths")
    whole = files_in("study")
    expect whole.keys().sorted() == tenths.keys().sorted()
    for name, contents in whole {
      if name.ends_with("-day.svg") {
        expect without_percentages(contents) == without_percentages(tenths[name])
      } else if name != "summary.txt" {
        expect contents == tenths[name]
      }
    }
  })
}

// A day's sheet of twelve columns of figures, with the percentages cut from each garden's row.
fn without_percentages(sheet: Str) -> List<Text> {
  sheet.lines().map(line => {
    cells = line.split_text("</text>").list()
    if line.contains(">(") { cells[..7].join("") + cells[10..].join("") } else { Text(line) }
  })
}

test "whole_percentages set to false is the same as leaving it out" with scenarios {
  with_tool(() => {
    write_file("garage", garage)
    expect run_whole(garage, "false", "--out study") == run_command("garage --out plain")
    expect files_in("study") == files_in("plain")
    expect saved("study/summary.txt").contains(" 53.4     48.4    90.7 ")
  })
}

const acacia_road: Str = embed "../examples/acacia-road.json"

fn coarse_acacia_road() -> Text {
  acacia_road.replace(`"gardens"`, `"square": 0.5, "step_minutes": 10, "gardens"`)
}

test "whole percentages line up in a table without demolition" with scenarios {
  with_tool(() => {
    stdout = """
      Rear extension at 14 Acacia Road, Reading
      A square is sunny if it gets at least 2 hours of sun in the day.
      A garden is flagged if the extension shrinks its sunny area to under 50.0% of the garden and under 80.0% of its former size.
      Level ground, sampled in 0.5 m squares every 10 minutes. Sun below 10° isn't counted.

      21 March 2027
                       Area      All  Still  Already   Newly  % sunny  % sunny    % of  Mean h  Mean h
      Garden             m²  squares  sunny   shaded  shaded   before    after  former  before   after  Result
      12 Acacia Road  42.00      168     13       69      86       59        8      13     2.3     0.7  FLAGGED
      16 Acacia Road  90.50      362    273       89       0       75       75     100     3.9     3.9  no area lost

      21 June 2027
                       Area      All  Still  Already   Newly  % sunny  % sunny    % of  Mean h  Mean h
      Garden             m²  squares  sunny   shaded  shaded   before    after  former  before   after  Result
      12 Acacia Road  42.00      168    129       23      16       86       77      89     5.7     4.7  not flagged
      16 Acacia Road  90.50      362    349       13       0       96       96     100     7.9     7.9  no area lost

      """
    expect run_whole(coarse_acacia_road()) == CommandResult { stdout }
  })
}

test "with whole percentages, the threshold keeps its decimal place" with scenarios {
  with_tool(() => {
    source = coarse_acacia_road()
      .replace(`, "2027-06-21"`, "")
      .replace(`50, "percent_of_former": 80`, "33.3")
    stdout = """
      Rear extension at 14 Acacia Road, Reading
      A square is sunny if it gets at least 2 hours of sun in the day.
      A garden is flagged if the extension shrinks its sunny area to under 33.3% of the garden.
      Level ground, sampled in 0.5 m squares every 10 minutes. Sun below 10° isn't counted.

      21 March 2027
                       Area      All  Still  Already   Newly  % sunny  % sunny    % of  Mean h  Mean h
      Garden             m²  squares  sunny   shaded  shaded   before    after  former  before   after  Result
      12 Acacia Road  42.00      168     13       69      86       59        8      13     2.3     0.7  FLAGGED
      16 Acacia Road  90.50      362    273       89       0       75       75     100     3.9     3.9  no area lost

      """
    expect run_whole(source) == CommandResult { stdout }
  })
}

test "half a percent goes up, and there's still no share of nothing" with scenarios {
  with_tool(() => {
    source = """
      \{
        "title": "Halves", "latitude": 51.45, "longitude": -0.97, "dates": ["2027-06-21"],
        "sun_hours": 2, "square": 1, "step_minutes": 30,
        "buildings": [
          \{ "name": "Store", "footprint": [[19, -1], [25, -1], [25, 2], [19, 2]], "eaves": 2.4 }
        ],
        "extension": [\{ "footprint": [[5, -1], [9, -1], [9, 4], [5, 4]], "eaves": 2.4 }],
        "gardens": [
          \{ "name": "Border", "outline": [[0, 0], [8, 0], [8, 1], [0, 1]] },
          \{ "name": "Path", "outline": [[4, 2], [8, 2], [8, 4], [4, 4]] },
          \{ "name": "Covered yard", "outline": [[20, 0], [24, 0], [24, 1], [20, 1]] }
        ]
      }
      """
    stdout = """
      Halves
      A square is sunny if it gets at least 2 hours of sun in the day.
      No threshold was supplied, so no garden is flagged.
      Level ground, sampled in 1 m squares every 30 minutes.

      21 June 2027
                    Area      All  Still  Already   Newly  % sunny  % sunny    % of  Mean h  Mean h
      Garden          m²  squares  sunny   shaded  shaded   before    after  former  before   after  Result
      Border        8.00        8      5        0       3      100       63      63    16.5     7.1  no threshold
      Path          8.00        8      2        0       6      100       25      25    16.5     2.3  no threshold
      Covered yard  4.00        4      0        4       0        0        0     n/a     0.0     0.0  no threshold

      """
    expect run_whole(source) == CommandResult { stdout }
  })
}

test "a whole percentage of the former area can pass 100" with scenarios {
  with_tool(() => {
    fences = """
      [6, 19]], "height": 1.8 }, \{ "line": [[6, 8], [6, 19]], "height": 3, "demolish": true }],
      "new_fences": [\{ "line": [[6, 8], [6, 19]]
      """
    source = garage
      .replace("Rear extension at No. 14, after demolishing the garage", "A lower fence at No. 14")
      .replace("2027-06-21", "2027-12-21")
      .replace("[6, 19], [6, 8]]", fences)
    stdout = """
      A lower fence at No. 14
      A square is sunny if it gets at least 2 hours of sun in the day.
      A garden is flagged if the extension shrinks its sunny area to under 50.0% of the garden and under 80.0% of its former size.
      Level ground, sampled in 0.5 m squares every 10 minutes. Sun below 10° isn't counted.
      Newly sunny squares are among the already shaded.

      21 March 2027
                     Area      All  Still  Already   Newly  Newly  % sunny  % sunny    % of  Mean h  Mean h
      Garden           m²  squares  sunny   shaded  shaded  sunny   before    after  former  before   after  Result
      No. 12        66.00      264     97      167       0     31       37       48     132     1.5     2.4  no area lost
      No. 12 patio  30.00      120     32       88       0      7       27       33     122     0.9     1.5  no area lost

      21 December 2027
                     Area      All  Still  Already   Newly  Newly  % sunny  % sunny    % of  Mean h  Mean h
      Garden           m²  squares  sunny   shaded  shaded  sunny   before    after  former  before   after  Result
      No. 12        66.00      264      0      264       0      0        0        0     n/a     0.0     0.0  no area lost
      No. 12 patio  30.00      120      0      120       0      0        0        0     n/a     0.0     0.0  no area lost

      """
    expect run_whole(source) == CommandResult { stdout }
  })
}

test "no table has a whole percentage that contradicts its flag" with scenarios {
  with_tool(() => {
    // No. 12 keeps 48.48% of the garden sunny, which is 90.78% of its former sunny area.
    (shares, cells) = each(
      (`"percent_of_former": 91`, "53 48 90 2.0 2.4 FLAGGED"),
      (`"percent_of_garden": 48.4`, "53 49 91 2.0 2.4 not flagged"),
    )
    source = garage.replace(`"percent_of_garden": 50, "percent_of_former": 80`, shares)
    expect run_whole(source, options: "--out study")
      == CommandResult { stdout: saved("study/summary.txt") }

    row = "No. 12 66.00 264 111 123 30 17 {cells}"
    expect summary_rows("study")[4] == row
    expect svg.table_rows(saved("study/2027-03-21-day.svg"))[1].join(" ") == "(1) {row}"
    expect saved_rows("study/daily.csv")[1].contains("|53.4|48.4|90.7|")
  })
}

fn garage_in_march() -> Text { garage.replace(`, "2027-06-21"`, "") }

const garage_heading = """
  Rear extension at No. 14, after demolishing the garage
  A square is sunny if it gets at least 2 hours of sun in the day.
  A garden is flagged if the extension shrinks its sunny area to under 50.0% of the garden and under 80.0% of its former size.
  Level ground, sampled in 0.5 m squares every 10 minutes. Sun below 10° isn't counted.
  Newly sunny squares are among the already shaded.

  21 March 2027
  """

fn garage_with_fence(line: Str) -> Text {
  garage_in_march().replace("1.8 }", "1.8 }, \{ \"line\": {line}, \"height\": 1 }")
}

test "a site that's wholly on the National Grid may reach 10,000 m each way" with scenarios {
  with_tool(() => {
    write_file(
      "grid",
      moved(garage_with_fence("[[10000, -9000], [10000, -9992]]"), 470_000, 173_000),
    )
    stdout = """
      {garage_heading}
                     Area      All  Still  Already   Newly  Newly  % sunny  % sunny    % of  Mean h  Mean h
      Garden           m²  squares  sunny   shaded  shaded  sunny   before    after  former  before   after  Result
      No. 12        66.00      264    111      123      30     17     53.4     48.4    90.7     2.0     2.4  not flagged
      No. 12 patio  30.00      120     39       53      28      0     55.8     32.5    58.2     1.6     1.5  FLAGGED

      """
    expect run_command("grid --out study") == CommandResult { stdout }
  })
}

// Saves a study of one date with something demolished, and returns its gardens' rows.
fn studied_rows(source: Str) -> List<Text> {
  write_file("changed", source)
  expect run_command("changed --out study") == CommandResult { stdout: saved("study/summary.txt") }
  summary_rows("study")[4..]
}

test "whole percentages don't show a small loss as a gain" with scenarios {
  with_tool(() => {
    source = garage_in_march()
      .replace(`"square": 0.5`, `"square": 0.25, "whole_percentages": true`)
      .replace(`50, "percent_of_former": 80`, "53.1")
      .replace(`"eaves": 3.6`, `"eaves": 2.95`)
    row = "No. 12 66.00 1056 483 493 80 78 54 54 100 2.0 2.7 not flagged"
    expect studied_rows(source)[0] == row
    expect svg.table_rows(saved("study/2027-03-21-day.svg"))[1].join(" ") == "(1) {row}"
    expect saved_rows("study/daily.csv")[1].contains("|53.3|53.1|99.6|")
  })
}

test "a name that's too long for the extension is left off, and changes no figure" with scenarios {
  with_tool(() => {
    source =
      garage_in_march().replace(`"Extension"`, `"PROPOSED GARDEN ROOM"`).replace("[11, ", "[14.2, ")
    expect studied_rows(source) == [
      "No. 12 66.00 264 111 123 30 17 53.4 48.4 90.7 2.0 2.4 not flagged",
      "No. 12 patio 30.00 120 39 53 28 0 55.8 32.5 58.2 1.6 1.5 FLAGGED",
    ]
    expect not saved("study/2027-03-21-1000.svg").contains("PROPOSED GARDEN ROOM")
  })
}
