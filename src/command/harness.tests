// Runs a site through the command. Call these inside `with_tool`.
import server/scenarios { CommandResult, main_host, run_command, write_file }
import ../drafts { Draft }
import ../printed

pub fn run_text(source: Str, options: Str = "") -> CommandResult {
  write_file("site.json", source)
  run_command("site.json {options}")
}

pub fn run(site: Draft, options: Str = "") -> CommandResult { run_text(site.text(), options) }

// Saves a study, and returns its files by name. The run has to succeed, and print its summary.
pub fn study(site: Draft, folder: Str = "study") -> Map<Text, Text> {
  result = run(site, "--out {folder}")
  files = files_in(folder)
  expect result == CommandResult { stdout: files.get("summary.txt") else "no summary was saved" }
  files
}

// The files in a folder, by name. A save that was cut short may leave a hidden one, which isn't
// listed.
pub fn files_in(folder: Str) -> Map<Text, Text> {
  var found = Map<Text, Text>()
  main_host().edit_disk(disk => {
    for path, contents in disk.files {
      name = path.strip_prefix("{folder}/") else continue
      if not name.starts_with(".") { found[name] = contents.utf8_lossy() }
    }
  })

  found
}

// The gardens' rows in the summary of a study that's just of 21 March 2027.
pub fn march_rows(files: Map<Text, Text>) -> List<Text> {
  tables = printed.summary_tables(files["summary.txt"])
  expect tables.size == 1
  tables["21 March 2027"].lines()
}
