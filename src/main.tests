// These tests run the real main on a simulated machine.
import server/scenarios { CommandResult, read_file, run_command, start_command, write_file }
import ./command/harness { files_in }
import ./shapes { moved }
import ./svg

// At the equinox, the fence shades the nearest 6 of the lawn's 24 rows, and the extension 16.
const lawn = """
  \{
    "title": "A long wall", "latitude": 51.5, "longitude": 0, "dates": ["2027-03-20"],
    "sun_hours": 2, "lowest_sun": 30, "square": 0.25, "step_minutes": 60,
    "threshold": \{ "percent_of_garden": 50 },
    "fences": [\{ "line": [[-20, 0], [20, 0]], "height": 1.2 }],
    "extension": [\{ "footprint": [[-20, -3], [20, -3], [20, 0], [-20, 0]], "eaves": 3.2 }],
    "gardens": [\{ "name": "Lawn", "outline": [[0, 0], [6, 0], [6, 6], [0, 6]] }]
  }
  """

pub fn with_tool(scene: fn()) {
  scenarios.run(main, autostart: false, files: [("site", lawn)], scene)
}

test "a wrong command line or a missing file exits with 2" with scenarios {
  with_tool(() => {
    expect run_command("x")
      == CommandResult { exit_code: 2, stderr: "shadows: \"x\": no such file or folder\n" }
    expect run_command("").exit_code == 2
  })
}

test "a reader that goes away ends the tool with 141" with scenarios {
  with_tool(() => {
    process = start_command("site")
    process.close_output()
    expect process.wait_for_exit(1m) == 141
  })
}

fn saved(path: Str) -> Text { read_file(path) else panic("{path} wasn't saved") }

// The lines of a summary from its first date on, without their padding.
fn summary_rows(folder: Str) -> List<Text> {
  saved("{folder}/summary.txt").lines()[5..].map(line => line.words().list().join(" "))
}

// The site of the next few tests. Its garden keeps a sixth of its sunny area.
const darkened = """
  \{
    "latitude": 51.45, "longitude": -0.97, "dates": ["2027-03-21"], "sun_hours": 2,
    "lowest_sun": 10, "square": 0.5, "step_minutes": 10,
    "extension": [\{ "footprint": [[-9, -4], [15, -4], [15, 0], [-9, 0]], "eaves": 4 }],
    "gardens": [\{ "name": "No. 12", "outline": [[0, 0], [6, 0], [6, 6], [0, 6]] }],
    "threshold": \{ "percent_of_garden": 50, "percent_of_former": 80 }
  }
  """

fn darkened_summary(title: Str, rule: Str, verdict: Str) -> Text {
  """
    {title}
    A square is sunny if it gets at least 2 hours of sun in the day.
    A garden is flagged if the extension shrinks its sunny area to {rule}.
    Level ground, sampled in 0.5 m squares every 10 minutes. Sun below 10° isn't counted.

    21 March 2027
             Area      All  Still  Already   Newly  % sunny  % sunny    % of  Mean h  Mean h
    Garden     m²  squares  sunny   shaded  shaded   before    after  former  before   after  Result
    No. 12  36.00      144     24        0     120    100.0     16.6    16.6     9.8     2.0  {verdict}

    """
}

test "a long title is whole on every sheet, and on one line in the table" with scenarios {
  with_tool(() => {
    title =
      "APPEAL APP/E0345/D/27/3312345: 14 ACACIA ROAD, READING. ERECTION OF A PART TWO-STOREY, "
        + "PART SINGLE-STOREY REAR EXTENSION WITH A PITCHED ROOF & TWO ROOFLIGHTS, ALTERATIONS TO "
        + "THE SIDE ELEVATION AND ASSOCIATED LANDSCAPING (AMENDED PLANS RECEIVED 4 JANUARY 2027)"
    write_file("titled", darkened.replace(`"threshold"`, "\"title\": \"{title}\", \"threshold\""))
    rule = "under 50.0% of the garden and under 80.0% of its former size"
    summary = darkened_summary(title, rule, "FLAGGED")
    expect run_command("titled --out study") == CommandResult { stdout: summary }
    expect saved("study/summary.txt") == summary

    sheets = files_in("study").keys().filter(name => name.ends_with(".svg"))
    expect sheets.size == 10 + 1
    for name in sheets {
      lines = svg.title_lines(saved("study/{name}"))
      expect lines.map(line => line.text).join(" ") == title.replace("&", "&amp;")
      for line in lines { expect line.right_edge() <= 420.0 - 12.0 }
    }
  })
}

const garage: Str = embed "../examples/garage.json"

fn garage_in_march() -> Text { garage.replace(`, "2027-06-21"`, "") }

const garage_heading = """
  Rear extension at No. 14, after demolishing the garage
  A square is sunny if it gets at least 2 hours of sun in the day.
  A garden is flagged if the extension shrinks its sunny area to under 50.0% of the garden and under 80.0% of its former size.
  Level ground, sampled in 0.5 m squares every 10 minutes. Sun below 10° isn't counted.
  Newly sunny squares are among the already shaded.

  21 March 2027
  """

fn garage_with_fence(line: Str) -> Text {
  garage_in_march().replace("1.8 }", "1.8 }, \{ \"line\": {line}, \"height\": 1 }")
}

test "a site that's wholly on the National Grid may reach 10,000 m each way" with scenarios {
  with_tool(() => {
    write_file(
      "grid",
      moved(garage_with_fence("[[10000, -9000], [10000, -9992]]"), 470_000, 173_000),
    )
    stdout = """
      {garage_heading}
                     Area      All  Still  Already   Newly  Newly  % sunny  % sunny    % of  Mean h  Mean h
      Garden           m²  squares  sunny   shaded  shaded  sunny   before    after  former  before   after  Result
      No. 12        66.00      264    111      123      30     17     53.4     48.4    90.7     2.0     2.4  not flagged
      No. 12 patio  30.00      120     39       53      28      0     55.8     32.5    58.2     1.6     1.5  FLAGGED

      """
    expect run_command("grid --out study") == CommandResult { stdout }
  })
}

// Saves a study of one date with something demolished, and returns its gardens' rows.
fn studied_rows(source: Str) -> List<Text> {
  write_file("changed", source)
  expect run_command("changed --out study") == CommandResult { stdout: saved("study/summary.txt") }
  summary_rows("study")[4..]
}

test "a name that's too long for the extension is left off, and changes no figure" with scenarios {
  with_tool(() => {
    source =
      garage_in_march().replace(`"Extension"`, `"PROPOSED GARDEN ROOM"`).replace("[11, ", "[14.2, ")
    expect studied_rows(source) == [
      "No. 12 66.00 264 111 123 30 17 53.4 48.4 90.7 2.0 2.4 not flagged",
      "No. 12 patio 30.00 120 39 53 28 0 55.8 32.5 58.2 1.6 1.5 FLAGGED",
    ]
    expect not saved("study/2027-03-21-1000.svg").contains("PROPOSED GARDEN ROOM")
  })
}
