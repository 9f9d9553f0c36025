// Follows the sun through a day, with and without the extension, and finds what each garden keeps.
import time
import ./exposure { Counts, Exposure, Sunlight }
import ./grid { Grid }
import ./shadow { Reach, Shadow }
import ./site { Garden, Hours, Site, Step }
import ./sun
import ./threshold { Verdict }

// The shadows at one moment. The proposed shadow is the two together.
pub data Scene { moment: Moment, sun: sun.Position, existing: Shadow, extension: Shadow }

// What one garden keeps of the officer's hours of sun on one date.
pub data Finding {
  squares: List<Exposure>,
  counts: Counts,
  verdict: Verdict,
  minutes_kept: Size,  // These two are summed over the squares.
  minutes_lost: Size,
}

// `gardens` is in the same order as the site's, here and in a Day.
pub data Hour { scene: Scene, gardens: List<Counts> }

pub data Day { date: time.Date, hours: List<Hour>, gardens: List<Finding> }

// The scenes every `step` minutes, while the sun is high enough to count. In the UK, all of a
// date's daylight falls within that date in UTC, and an hour in UTC is also an hour on the clock.
fn scenes(site: Site, date: time.Date, step: Step) -> List<Scene> {
  var found = List<Scene>()
  for minute in 0..24 * 60 by step {
    moment = date.start_of_day() + 1m * minute
    position = sun.position(site.place, moment)
    if position.altitude < max(site.lowest_sun, shadow.sunrise_altitude) { continue }
    reach = Reach.of(position, site.north)
    found.push(Scene {
      moment,
      sun: position,
      existing: shadow.cast(site.buildings, site.fences, reach),
      extension: shadow.cast(site.extension, [], reach),
    })
  }

  found
}

fn compare(grid: Grid, scene: Scene) -> List<Exposure> {
  claim result.size == grid.size
  claim every i in 0..grid.size {
    (result[i] is :already_shaded) == grid.covered_by(scene.existing)[i]
      and (result[i] is :newly_shaded)
        == (grid.covered_by(scene.extension)[i] and not grid.covered_by(scene.existing)[i])
  }

  exposure.subtract(grid.covered_by(scene.existing), grid.covered_by(scene.extension))
}

// Each scene stands for the `step` minutes around it.
fn sunlight(grid: Grid, day: [Scene], step: Step) -> List<Sunlight> {
  claim result.size == grid.size

  // A square loses sun only at the moments when it's newly shaded.
  claim every i in 0..grid.size {
    result[i].kept == step * day.count(scene => compare(grid, scene)[i] is :sunny)
      and result[i].lost == step * day.count(scene => compare(grid, scene)[i] is :newly_shaded)
  }

  var squares = List.filled(grid.size, Sunlight {})
  for scene in day {
    exposure.add_minutes(edit squares, compare(grid, scene), step)
  }

  squares
}

fn minutes_needed(hours: Hours) -> Int {
  claim (result - 1) * 100 < hours.units * 60 <= result * 100

  (hours.units * 60).ceil_div(100)
}

fn assess(site: Site, garden: Garden, day: [Scene]) -> Finding {
  claim result.counts.total() == garden.grid.size
  claim every i, square in result.squares {
    square
      == sunlight(garden.grid, day, site.step_minutes)[i].exposure(minutes_needed(site.sun_hours))
  }

  claim result.counts == exposure.count(result.squares)
  claim result.verdict == threshold.judge(result.counts, site.threshold)

  minutes = sunlight(garden.grid, day, site.step_minutes)
  needed = minutes_needed(site.sun_hours)
  squares = minutes.map(square => square.exposure(needed))
  counts = exposure.count(squares)
  Finding {
    squares,
    counts,
    verdict: threshold.judge(counts, site.threshold),
    minutes_kept: minutes.sum(square => square.kept),
    minutes_lost: minutes.sum(square => square.lost),
  }
}

fn count_hour(site: Site, scene: Scene) -> Hour {
  claim result.gardens.size == site.gardens.size
  claim every i, garden in site.gardens {
    result.gardens[i] == exposure.count(compare(garden.grid, scene))
      and result.gardens[i].total() == garden.grid.size
  }

  Hour { scene, gardens: site.gardens.map(garden => exposure.count(compare(garden.grid, scene))) }
}

pub fn examine(site: Site, date: time.Date) -> Day {
  claim result.gardens.size == site.gardens.size
  claim every i, finding in result.gardens {
    finding.counts.total() == site.gardens[i].grid.size
      and finding.verdict == threshold.judge(finding.counts, site.threshold)
  }

  claim every hour in result.hours {
    every i, garden in site.gardens { hour.gardens[i].total() == garden.grid.size }
  }

  day = scenes(site, date, site.step_minutes)
  Day {
    date,
    hours: scenes(site, date, 60).map(scene => count_hour(site, scene)),
    gardens: site.gardens.map(garden => assess(site, garden, day)),
  }
}
