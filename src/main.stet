// shadows SITE [--out FOLDER]
//
// Exits with 1 for a mistake in the site file, 2 for a wrong command line or a file that can't be
// read, and 3 if the output couldn't be written. A flagged garden is a finding, and not a failure.
import cli
import io
import system
import ./plans { Plotter }
import ./site { Site }
import ./site_file
import ./study { Day }
import ./tables
import ./wording

// Compares the shadows on neighbouring gardens with and without an extension.
data Options {
  site: cli.File,  // the site file, in JSON (see README.md)
  out: cli.File?,  // save the plans and tables in this folder, which must be new or empty
}

Options is cli.Cli { site as "SITE", out as "-o --out FOLDER" }

type Failure { exit_code: u8, message: Text }

// No file is ever replaced or removed.
claim never uses files except [files.read, io.make_folders, io.save_new]

// Every table is made from the site that was read, and has each of its dates' own findings.
claim before tables.summary(shown, days) {
  last site_file.read returned given and identical(shown, given) and is_study_of(shown, days)
}

claim before tables.daily_csv(shown, days) {
  last site_file.read returned given and identical(shown, given) and is_study_of(shown, days)
}

claim before tables.hourly_csv(shown, days) {
  last site_file.read returned given and identical(shown, given) and is_study_of(shown, days)
}

spec fn is_study_of(surveyed: Site, days: [Day]) -> Bool {
  days.size == surveyed.dates.size
    and every i, day in days { identical(day, study.examine(surveyed, surveyed.dates[i])) }
}

fn read_site(path: Path) -> Site {
  source = io.read(path) catch e { fail Failure { exit_code: 2, message: "{e}" } }
  site_file.read(source) catch mistake {
    place = if mistake.place.is_empty() { "the site file" } else { mistake.place }
    fail Failure { exit_code: 1, message: "{place} {mistake.reason}" }
  }
}

// Old plans that were left among the new ones could be taken for part of this study.
fn check_unused(folder: Path) {
  names = io.list_names(folder) catch e {
    if e.reason is :missing { return }
    fail Failure { exit_code: 2, message: "{e}" }
  }

  if not names.is_empty() {
    fail Failure { exit_code: 2, message: "the --out folder isn't empty; name a new one" }
  }
}

fn save_study(folder: Path, surveyed: Site, days: [Day]) {
  // No file is left out in silence.
  claim if succeeds { io.save_new never failed }

  io.make_folders(folder)

  // Every study starts with the same name. So if another run has taken the folder since it was
  // checked, this one stops here, before it has put any plans among that run's.
  io.save_new("{folder}/hourly.csv", tables.hourly_csv(surveyed, days))

  plotter = Plotter.new(surveyed)
  for day in days {
    io.save_new("{folder}/{day.date}-day.svg", plotter.day_sheet(day))
    for hour in day.hours {
      time = wording.clock("%H%M", hour.scene.moment)
      io.save_new("{folder}/{day.date}-{time}.svg", plotter.hour_sheet(day, hour))
    }
  }

  io.save_new("{folder}/daily.csv", tables.daily_csv(surveyed, days))

  // This comes last, so a folder that has it is complete.
  io.save_new("{folder}/summary.txt", tables.summary(surveyed, days))
}

fn run(options: Options) {
  surveyed = read_site(options.site.path())
  if options.out is some(folder) { check_unused(folder.path()) }
  days = surveyed.dates.map(date => study.examine(surveyed, date))
  {
    if options.out is some(folder) { save_study(folder.path(), surveyed, days) }
    io.with_stdout(add => add(tables.summary(surveyed, days)))
  } catch e {
    fail Failure { exit_code: 3, message: "the output is incomplete: {e}" }
  }
}

fn main() -> u8 {
  options = cli.read<Options>("shadows") catch e { return cli.report(e) }
  run(options) catch failure {
    return io.report(failure.exit_code, "shadows: {system.unquoted_line(failure.message)}")
  }

  0
}
