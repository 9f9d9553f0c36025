// Runs a site through the command. Call these inside `with_tool`.
import server/scenarios { CommandResult, main_host, run_command, write_file }
import ../drafts { Draft, Threshold }
import ../printed

pub fn run_text(source: Str, options: Str = "") -> CommandResult {
  write_file("site.json", source)
  run_command("site.json {options}")
}

pub fn run(site: Draft, options: Str = "") -> CommandResult { run_text(site.text(), options) }

// Saves a study, and returns its files by name. The run has to succeed, and print its summary.
pub fn study(site: Draft, folder: Str = "study") -> Map<Text, Text> {
  result = run(site, "--out {folder}")
  files = files_in(folder)
  expect result == CommandResult { stdout: files.get("summary.txt") else "no summary was saved" }
  files
}

// The files in a folder, by name. A save that was cut short may leave a hidden one, which isn't
// listed.
pub fn files_in(folder: Str) -> Map<Text, Text> {
  var found = Map<Text, Text>()
  main_host().edit_disk(disk => {
    for path, contents in disk.files {
      name = path.strip_prefix("{folder}/") else continue
      if not name.starts_with(".") { found[name] = contents.utf8_lossy() }
    }
  })

  found
}

// The gardens' rows in the summary of a study that's just of 21 March 2027.
pub fn march_rows(files: Map<Text, Text>) -> List<Text> {
  tables = printed.summary_tables(files["summary.txt"])
  expect tables.size == 1
  tables["21 March 2027"].lines()
}

// What a site's run prints below its opening lines. Those have to be right, and it all has to be
// the same with --out and without.
pub fn printed_tables(site: Draft) -> Text {
  summary = study(site, "printed")["summary.txt"]
  expect run(site) == CommandResult { stdout: summary }
  (opening, some(tables)) = summary.cut_text("\n\n") else panic("a blank line comes before a table")
  expect opening == opening_lines(site).join("\n")
  tables.strip_suffix("\n") else panic("the last line is ended")
}

// The lines that a site's summary should open with.
fn opening_lines(site: Draft) -> List<Text> {
  hours = if site.sun_hours == 1 { "1 hour" } else { "{site.sun_hours} hours" }
  step = site.step_minutes else 1
  often = if step == 1 { "minute" } else { "{step} minutes" }
  low_sun = site.lowest_sun.map(angle => " Sun below {angle}° isn't counted.") else ""
  var lines: List<Text> = [
    site.title else "Extension shadow comparison",
    "A square is sunny if it gets at least {hours} of sun in the day.",
    rule(site.threshold),
    "Level ground, sampled in {site.square else 0.1} m squares every {often}.{low_sun}",
  ]
  if site.buildings.any(building => building.demolish == true)
      or site.fences.any(fence => fence.demolish == true) {
    lines.push("Newly sunny squares are among the already shaded.")
  }

  lines
}

fn rule(threshold: Threshold?) -> Text {
  given = threshold else return "No threshold was supplied, so no garden is flagged."
  limits = [
    given.percent_of_garden.map(least => "under {least.to_fixed(1)}% of the garden"),
    given.percent_of_former.map(least => "under {least.to_fixed(1)}% of its former size"),
  ].filter_map(limit => limit)
  "A garden is flagged if the extension shrinks its sunny area to {limits.join(" and ")}."
}
