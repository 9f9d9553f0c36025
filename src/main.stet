// shadows SITE
//
// Exits with 1 for a mistake in the site file, 2 for a wrong command line or a file that can't be
// read, and 3 if the output couldn't be written. A flagged garden is a finding, and not a failure.
import cli
import io
import system
import ./site { Site }
import ./study
import ./tables

// Compares the shadows on neighbouring gardens with and without an extension.
data Options {
  site: cli.File,  // the site file, in JSON (see README.md)
}

Options is cli.Cli { site as "SITE" }

type Failure { exit_code: u8, message: Text }

fn read_site(path: Path) -> Site {
  source = io.read(path) catch e { fail Failure { exit_code: 2, message: "{e}" } }
  site.read(source) catch mistake {
    place = if mistake.place.is_empty() { "the site file" } else { mistake.place }
    fail Failure { exit_code: 1, message: "{place} {mistake.reason}" }
  }
}

fn run(options: Options) {
  surveyed = read_site(options.site.path())
  days = surveyed.dates.map(date => study.examine(surveyed, date))
  io.with_stdout(add => add(tables.summary(surveyed, days))) catch e {
    fail Failure { exit_code: 3, message: "the output is incomplete: {e}" }
  }
}

fn main() -> u8 {
  options = cli.read<Options>("shadows") catch e { return cli.report(e) }
  run(options) catch failure {
    return io.report(failure.exit_code, "shadows: {system.unquoted_line(failure.message)}")
  }

  0
}
