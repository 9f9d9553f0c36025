// Follows the sun through a day, before and after the works, and finds what each garden keeps.
import time
import ./exposure { Counts, Exposure, Sunlight }
import ./grid { Grid }
import ./shadow { Reach, Shadow }
import ./site { Garden, Hours, Site, Step }
import ./sun
import ./threshold { Verdict }

// The shadows at one moment.
pub data Scene {
  moment: Moment,
  sun: sun.Position,
  kept: Shadow,        // Cast both before the works and after them.
  demolished: Shadow,  // Cast only before.
  added: Shadow,       // Cast only after, by the extension and the new fences.
}

// What one garden keeps of the officer's hours of sun on one date.
pub data Finding {
  squares: List<Exposure>,
  counts: Counts,
  verdict: Verdict,
  minutes_before: Size,  // These two are summed over the squares.
  minutes_after: Size,
}

// `gardens` is in the same order as the site's, here and in a Day.
pub data Hour { scene: Scene, gardens: List<Counts> }

pub data Day { date: time.Date, hours: List<Hour>, gardens: List<Finding> }

// Whether the scene has the sun of its moment, and the shadows of the right things.
spec fn is_scene_of(site: Site, scene: Scene) -> Bool {
  identical(scene.sun, sun.position(site.place, scene.moment))
    and scene.sun.altitude >= shadow.sunrise_altitude
    and scene.kept == shadow.cast(
      site.buildings.filter(building => not building.is_demolished),
      site.fences.filter(fence => not fence.is_demolished),
      Reach.of(scene.sun, site.north),
    )
    and scene.demolished == shadow.cast(
      site.buildings.filter(building => building.is_demolished),
      site.fences.filter(fence => fence.is_demolished),
      Reach.of(scene.sun, site.north),
    )
    and scene.added == shadow.cast(site.extension, site.new_fences, Reach.of(scene.sun, site.north))
}

spec fn is_sun_counted(site: Site, moment: Moment) -> Bool {
  not (sun.position(site.place, moment).altitude < max(site.lowest_sun, shadow.sunrise_altitude))
}

// The moments that count, among the date's first `minutes`.
spec fn sampled_before(site: Site, date: time.Date, step: Step, minutes: Int) -> [Moment] {
  if not (0 < minutes <= 24 * 60) { return [] }
  last = minutes - 1
  moment = date.start_of_day() + 1m * last
  earlier = sampled_before(site, date, step, last)
  if last % step == 0 and is_sun_counted(site, moment) { earlier + [moment] } else { earlier }
}

// The scenes every `step` minutes, while the sun is high enough to count. In the UK, all of a
// date's daylight falls within that date in UTC, and an hour in UTC is also an hour on the clock.
fn scenes(site: Site, date: time.Date, step: Step) -> List<Scene> {
  claim every scene in result { is_scene_of(site, scene) }

  // No moment is missed, counted twice or taken from another date.
  claim result.map(scene => scene.moment) == sampled_before(site, date, step, 24 * 60)

  kept_buildings = site.kept_buildings()
  kept_fences = site.kept_fences()
  demolished_buildings = site.demolished_buildings()
  demolished_fences = site.demolished_fences()
  var found = List<Scene>()
  for minute in 0..24 * 60 {
    invariant found.map(scene => scene.moment) == sampled_before(site, date, step, minute)

    if minute % step != 0 { continue }
    moment = date.start_of_day() + 1m * minute
    position = sun.position(site.place, moment)
    if position.altitude < max(site.lowest_sun, shadow.sunrise_altitude) { continue }
    reach = Reach.of(position, site.north)
    found.push(Scene {
      moment,
      sun: position,
      kept: shadow.cast(kept_buildings, kept_fences, reach),
      demolished: shadow.cast(demolished_buildings, demolished_fences, reach),
      added: shadow.cast(site.extension, site.new_fences, reach),
    })
  }

  found
}

fn compare(grid: Grid, scene: Scene) -> List<Exposure> {
  claim result.size == grid.size
  claim every i in 0..grid.size {
    (result[i] is :still_shaded | :newly_sunny) == is_shaded_before(grid, scene, i)
      and (result[i] is :newly_shaded)
        == (is_shaded_after(grid, scene, i) and not is_shaded_before(grid, scene, i))
      and (result[i] is :newly_sunny)
        == (is_shaded_before(grid, scene, i) and not is_shaded_after(grid, scene, i))
  }

  exposure.subtract(
    grid.covered_by(scene.kept),
    grid.covered_by(scene.demolished),
    grid.covered_by(scene.added),
  )
}

spec fn is_under(grid: Grid, cast: Shadow, square: Int) -> Bool {
  grid.covered_by(cast).get(square) == true
}

spec fn is_shaded_before(grid: Grid, scene: Scene, square: Int) -> Bool {
  is_under(grid, scene.kept, square) or is_under(grid, scene.demolished, square)
}

spec fn is_shaded_after(grid: Grid, scene: Scene, square: Int) -> Bool {
  is_under(grid, scene.kept, square) or is_under(grid, scene.added, square)
}

// In how many of the scenes a square has the sun, before the works and after them.
spec fn sun_before(grid: Grid, day: [Scene], square: Int) -> Int {
  day.count(scene => not is_shaded_before(grid, scene, square))
}

spec fn sun_after(grid: Grid, day: [Scene], square: Int) -> Int {
  day.count(scene => not is_shaded_after(grid, scene, square))
}

// Each scene stands for the `step` minutes around it.
fn sunlight(grid: Grid, day: [Scene], step: Step) -> List<Sunlight> {
  claim result.size == grid.size
  claim every i in 0..grid.size {
    result[i].after == step * sun_after(grid, day, i)
      and result[i].before == step * sun_before(grid, day, i)
  }

  var squares = List.filled(grid.size, Sunlight {})
  for at, scene in day {
    invariant every i in 0..grid.size {
      squares[i].after == step * sun_after(grid, day[..at], i)
        and squares[i].before == step * sun_before(grid, day[..at], i)
    }

    exposure.add_minutes(edit squares, compare(grid, scene), u16(step))
  }

  squares
}

fn minutes_needed(hours: Hours) -> Int {
  claim (result - 1) * 100 < hours.units * 60 <= result * 100

  (hours.units * 60).ceil_div(100)
}

// Whether this many samples of sun make up the officer's hours, which are held in hundredths.
spec fn is_enough(site: Site, samples: Int) -> Bool {
  samples * site.step_minutes * 100 >= site.sun_hours.units * 60
}

// Over a day, a square is already shaded just when it's short of the officer's hours before the
// works. It's sunny or newly sunny just when it has them afterwards.
spec fn is_sorted_fairly(site: Site, grid: Grid, day: [Scene], squares: [Exposure]) -> Bool {
  squares.size == grid.size and every i, square in squares {
    (square is :still_shaded | :newly_sunny) == not is_enough(site, sun_before(grid, day, i))
      and (square is :sunny | :newly_sunny) == is_enough(site, sun_after(grid, day, i))
  }
}

fn assess(site: Site, garden: Garden, day: [Scene]) -> Finding {
  claim is_sorted_fairly(site, garden.grid, day, result.squares)
  claim result.counts == exposure.count(result.squares)
  claim result.verdict == threshold.judge(result.counts, site.threshold)

  minutes = sunlight(garden.grid, day, site.step_minutes)
  needed = minutes_needed(site.sun_hours)
  squares = minutes.map(square => square.exposure(needed))
  counts = exposure.count(squares)
  Finding {
    squares,
    counts,
    verdict: threshold.judge(counts, site.threshold),
    minutes_before: minutes.sum(square => Int(square.before)),
    minutes_after: minutes.sum(square => Int(square.after)),
  }
}

// At a moment, all the ground in the existing shadow is already shaded. Only ground outside it can
// be newly shaded, and only ground inside it can be newly sunny. The counts add up exactly.
spec fn is_counted_fairly(grid: Grid, scene: Scene, counts: Counts) -> Bool {
  opaque
  squares = range_list(0, grid.size)
  counts.already_shaded == squares.count(i => is_shaded_before(grid, scene, i))
    and counts.newly_shaded == squares.count(
      i => is_shaded_after(grid, scene, i) and not is_shaded_before(grid, scene, i)
    )
    and counts.newly_sunny == squares.count(
      i => is_shaded_before(grid, scene, i) and not is_shaded_after(grid, scene, i)
    )
    and counts.sunny + counts.already_shaded + counts.newly_shaded == grid.size
}

fn count_garden(grid: Grid, scene: Scene) -> Counts {
  claim is_counted_fairly(grid, scene, result)

  exposure.count(compare(grid, scene))
}

fn count_hour(site: Site, scene: Scene) -> Hour {
  claim identical(result.scene, scene)
  claim result.gardens.size == site.gardens.size
  claim every i, garden in site.gardens { is_counted_fairly(garden.grid, scene, result.gardens[i]) }

  Hour { scene, gardens: site.gardens.map(garden => count_garden(garden.grid, scene)) }
}

pub fn examine(site: Site, date: time.Date) -> Day {
  // Each hour of the date is there, and its shaded ground is never counted as newly shaded.
  claim result.date == date
  claim identical(result.hours.map(hour => hour.scene), scenes(site, date, 60))
  claim every hour in result.hours {
    hour.gardens.size == site.gardens.size and every i, garden in site.gardens {
      is_counted_fairly(garden.grid, hour.scene, hour.gardens[i])
    }
  }

  // Nor is ground that was already short of the officer's hours over the day.
  claim result.gardens.size == site.gardens.size
  claim every i, garden in site.gardens {
    result.gardens[i].counts == exposure.count(result.gardens[i].squares)
      and is_sorted_fairly(
        site,
        garden.grid,
        scenes(site, date, site.step_minutes),
        result.gardens[i].squares,
      )
  }

  // The day's counts add up exactly, and are judged only against the officer's threshold.
  claim every i, finding in result.gardens {
    finding.counts.total() == site.gardens[i].grid.size
      and finding.verdict == threshold.judge(finding.counts, site.threshold)
  }

  day = scenes(site, date, site.step_minutes)
  Day {
    date,
    hours: scenes(site, date, 60).map(scene => count_hour(site, scene)),
    gardens: site.gardens.map(garden => assess(site, garden, day)),
  }
}

// The extension is never blamed for a square unless, at some moment, it took the sun from it.
pub proof fn blame_needs_new_shadow(
  site: Site,
  grid: Grid,
  day: [Scene],
  squares: [Exposure],
  square: Int,
) {
  require is_sorted_fairly(site, grid, day, squares), 0 <= square < squares.size
  require every scene in day {
    if is_under(grid, scene.added, square) { is_shaded_before(grid, scene, square) }
  }

  claim squares[square] is not :newly_shaded
}

// Works that cast the very shadow that they remove gain and lose nothing.
pub proof fn rebuilding_changes_nothing(
  site: Site,
  grid: Grid,
  day: [Scene],
  squares: [Exposure],
  square: Int,
) {
  require is_sorted_fairly(site, grid, day, squares), 0 <= square < squares.size
  require every scene in day {
    is_under(grid, scene.added, square) == is_under(grid, scene.demolished, square)
  }

  claim squares[square] is not (:newly_shaded | :newly_sunny)
  claim sun_after(grid, day, square) == sun_before(grid, day, square)
}

// Demolishing more leaves each square the sun that it had before, and no less afterwards. That
// never adds a newly shaded square or a flag.
pub proof fn more_sun_never_adds_blame(
  site: Site,
  grid: Grid,
  day: [Scene],
  squares: [Exposure],
  cleared_day: [Scene],
  cleared: [Exposure],
) {
  require is_sorted_fairly(site, grid, day, squares)
  require is_sorted_fairly(site, grid, cleared_day, cleared), grid.size <= Size.max_items()
  require every i in 0..grid.size {
    sun_before(grid, cleared_day, i) == sun_before(grid, day, i)
      and sun_after(grid, cleared_day, i) >= sun_after(grid, day, i)
  }

  claim every i, square in cleared {
    if square is :newly_shaded { squares[i] is :newly_shaded }
  }

  claim if threshold.judge(exposure.count(cleared), site.threshold) is :flagged {
    threshold.judge(exposure.count(squares), site.threshold) is :flagged
  }

  exposure.brighter_squares_count_better(squares, cleared)
}
