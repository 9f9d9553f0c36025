import ./shadow { Building, Fence }
import ./shapes { at, outline, rectangle }

type Offset = Int where -8 <= it <= 8
type Length = Int where 1 <= it <= 9
type DayOfYear = Int where 0 <= it <= 364

data Block { x: Offset, y: Offset, width: Length, depth: Length, height: Length }

fn Block.building(self) -> Building {
  Building { footprint: rectangle(@x, @y, @x + @width, @y + @depth), eaves: @height * 1000 }
}

fn in_2027(month: Int, day: Int) -> time.Date {
  time.Date.of(2027, month, day) else panic("no such date")
}

// A garden 6 m square in London, with nothing around it yet.
fn open_site(step_minutes: Step = 1) -> Site {
  lawn = rectangle(0, 0, 6, 6)
  Site {
    title: "Test",
    place: sun.Place { latitude: 51.5, longitude: 0.0 },
    north: 0.0,
    dates: [],
    sun_hours: 2,
    threshold: threshold.Threshold { percent_of_garden: 50 },
    lowest_sun: 0.0,
    square: 0.25,
    step_minutes,
    whole_percentages: false,
    buildings: [],
    extension: [],
    fences: [],
    new_fences: [],
    gardens: [Garden { name: "Lawn", outline: lawn, grid: Grid.new(lawn, 250_000) }],
  }
}

// A long block along the garden's south side.
fn wall(height: shadow.Height) -> Building {
  Building { footprint: rectangle(-5000, -3, 5000, 0), eaves: height }
}

test "open ground has the sun all day" {
  // The sun's centre is above the horizon for 16 h 24 min, and takes 2 minutes more at each end to
  // clear it.
  day = examine(open_site(), in_2027(6, 21))
  expect day.gardens[0].counts == Counts { sunny: 576 }
  expect day.gardens[0].minutes_after == 576 * (16 * 60 + 20)
  expect day.hours.size == 17
}

test "low sun isn't counted if the officer says so" {
  day = examine(Site { ..open_site(), lowest_sun: 15.5 }, in_2027(12, 21))
  expect day.gardens[0].counts == Counts { already_shaded: 576 }
  expect day.hours.is_empty()
}

// At the equinox, an east-west wall's shadow is its height times tan(latitude) deep all day.
test "a wall at the equinox shades the strip that a textbook says" {
  site = Site { ..open_site(), buildings: [wall(1200)], extension: [wall(3200)] }
  day = examine(site, in_2027(3, 20))

  // The shadows are 1.51 m and 4.02 m deep, which is 6 rows and 16.
  expected = Counts { already_shaded: 6 * 24, newly_shaded: 10 * 24, sunny: 8 * 24 }
  expect day.gardens[0].counts == expected
  expect day.gardens[0].verdict == :flagged
  expect day.hours[5].gardens == [expected]
}

test "an extension to the north takes nothing in winter" {
  site = Site { ..open_site(), extension: [wall(9000)], north: 180.0 }
  finding = examine(site, in_2027(12, 21)).gardens[0]
  expect finding.minutes_after == finding.minutes_before
}

test "an extension that's hidden inside a building takes nothing, even where they share walls" (
  height: Length,
  days: DayOfYear,
) {
  footprint = outline([(1, -4), (5, -1), (2, 3), (-2, 0)])
  site = Site {
    ..open_site(20),
    buildings: [Building { footprint, eaves: 9001 }],
    extension: [Building { footprint, eaves: height * 997 }],
  }

  finding = examine(site, in_2027(1, 1).plus_days(days) else panic("it's in 2027")).gardens[0]
  expect finding.minutes_after == finding.minutes_before and finding.verdict == :no_area_lost
}

test "the comparison matches two separate studies, before and after building" (
  house: Block,
  extension: Block,
  days: DayOfYear,
) {
  date = in_2027(1, 1).plus_days(days) else panic("it's in 2027")
  site = Site { ..open_site(30), buildings: [house.building()], sun_hours: 4 }
  compared = examine(Site { ..site, extension: [extension.building()] }, date).gardens[0]
  before = examine(site, date).gardens[0]
  after =
    examine(Site { ..site, buildings: [house.building(), extension.building()] }, date).gardens[0]

  for i, square in compared.squares {
    expect (square is :still_shaded) == (before.squares[i] is not :sunny)
    expect (square is :sunny) == (after.squares[i] is :sunny)
  }

  expect compared.minutes_after == after.minutes_after
  expect compared.minutes_before == before.minutes_after
}

test "a part of a minute has to be made up with a whole one" {
  // Open ground has 16 h 20 min, which is between 16.33 hours and 16.34.
  expect examine(Site { ..open_site(), sun_hours: 16.33 }, in_2027(6, 21)).gardens[0].counts
    == Counts { sunny: 576 }
  expect examine(Site { ..open_site(), sun_hours: 16.34 }, in_2027(6, 21)).gardens[0].counts
    == Counts { already_shaded: 576 }
}

// A fence across the block's diagonal.
fn Block.fence(self) -> Fence {
  Fence { line: [at(@x, @y), at(@x + @width, @y + @depth)], height: @height * 500 }
}

type Fate = kept | demolished | added
data Thing { block: Block, is_fence: Bool, fate: Fate }
type Things = List<Thing> where it.size <= 5

fn site_with(things: [Thing]) -> Site {
  strictest = threshold.Threshold { percent_of_former: 100 }
  var site = Site { ..open_site(60), sun_hours: 4, threshold: strictest }
  for thing in things {
    is_demolished = thing.fate is :demolished
    match (thing.fate, thing.is_fence) {
      (:added, true) => site.new_fences.push(thing.block.fence())
      (:added, false) => site.extension.push(thing.block.building())
      (_, true) => site.fences.push(Fence { ..thing.block.fence(), is_demolished })
      (_, false) => site.buildings.push(Building { ..thing.block.building(), is_demolished })
    }
  }

  site
}

fn study_of(things: [Thing], days: DayOfYear) -> Day {
  examine(site_with(things), in_2027(1, 1).plus_days(days) else panic("it's in 2027"))
}

// A site where nothing changes, with all the things but those of one fate.
fn all_but(things: [Thing], fate: Fate) -> List<Thing> {
  things.filter(thing => thing.fate != fate).map(thing => Thing { ..thing, fate: :kept })
}

test "any works match separate studies of what stands today and what would then stand" (
  things: Things,
  days: DayOfYear,
) {
  compared = study_of(things, days)
  before = study_of(all_but(things, :added), days)
  after = study_of(all_but(things, :demolished), days)
  for i, square in compared.gardens[0].squares {
    expect (square is :sunny | :newly_shaded) == (before.gardens[0].squares[i] is :sunny)
    expect (square is :sunny | :newly_sunny) == (after.gardens[0].squares[i] is :sunny)
  }

  expect compared.gardens[0].minutes_before == before.gardens[0].minutes_before
  expect compared.gardens[0].minutes_after == after.gardens[0].minutes_before
  for i, hour in compared.hours {
    counts = hour.gardens[0]
    expect counts.sunny + counts.newly_shaded == before.hours[i].gardens[0].sunny
    expect counts.sunny + counts.newly_sunny == after.hours[i].gardens[0].sunny
  }
}

test "rebuilding something as it was is the same as keeping it" (
  things: Things,
  thing: Thing,
  days: DayOfYear,
) {
  kept = study_of(things + [Thing { ..thing, fate: :kept }], days)
  rebuilt =
    study_of(things + [Thing { ..thing, fate: :demolished }, Thing { ..thing, fate: :added }], days)
  expect rebuilt.gardens == kept.gardens
  expect rebuilt.hours.map(hour => hour.gardens) == kept.hours.map(hour => hour.gardens)
}

test "demolishing one more thing never adds a newly shaded square or a flag" (
  things: Things,
  thing: Thing,
  days: DayOfYear,
) {
  kept = study_of(things + [Thing { ..thing, fate: :kept }], days)
  cleared = study_of(things + [Thing { ..thing, fate: :demolished }], days)
  if cleared.gardens[0].verdict is :flagged { expect kept.gardens[0].verdict is :flagged }
  for i, square in cleared.gardens[0].squares {
    if square is :newly_shaded { expect kept.gardens[0].squares[i] is :newly_shaded }
  }

  for i, hour in cleared.hours {
    expect hour.gardens[0].newly_shaded <= kept.hours[i].gardens[0].newly_shaded
  }
}
