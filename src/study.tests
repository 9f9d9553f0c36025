import ./shadow { Building }
import ./shapes { outline, rectangle }

type Offset = Int where -8 <= it <= 8
type Length = Int where 1 <= it <= 9
type DayOfYear = Int where 0 <= it <= 364

data Block { x: Offset, y: Offset, width: Length, depth: Length, height: Length }

fn Block.building(self) -> Building {
  Building { footprint: rectangle(@x, @y, @x + @width, @y + @depth), eaves: @height * 1000 }
}

fn in_2027(month: Int, day: Int) -> time.Date {
  time.Date.of(2027, month, day) else panic("no such date")
}

// A garden 6 m square in London, with nothing around it yet.
fn open_site(step_minutes: Step = 1) -> Site {
  lawn = rectangle(0, 0, 6, 6)
  Site {
    title: "Test",
    place: sun.Place { latitude: 51.5, longitude: 0.0 },
    north: 0.0,
    dates: [],
    sun_hours: 2,
    threshold: threshold.Threshold { percent_of_garden: 50 },
    lowest_sun: 0.0,
    square: 0.25,
    step_minutes,
    buildings: [],
    extension: [],
    fences: [],
    new_fences: [],
    gardens: [Garden { name: "Lawn", outline: lawn, grid: Grid.new(lawn, 250_000) }],
  }
}

// A long block along the garden's south side.
fn wall(height: shadow.Height) -> Building {
  Building { footprint: rectangle(-5000, -3, 5000, 0), eaves: height }
}

test "open ground has the sun all day" {
  // The sun's centre is above the horizon for 16 h 24 min, and takes 2 minutes more at each end to
  // clear it.
  day = examine(open_site(), in_2027(6, 21))
  expect day.gardens[0].counts == Counts { sunny: 576 }
  expect day.gardens[0].minutes_after == 576 * (16 * 60 + 20)
  expect day.hours.size == 17
}

test "low sun isn't counted if the officer says so" {
  day = examine(Site { ..open_site(), lowest_sun: 15.5 }, in_2027(12, 21))
  expect day.gardens[0].counts == Counts { already_shaded: 576 }
  expect day.hours.is_empty()
}

// At the equinox, an east-west wall's shadow is its height times tan(latitude) deep all day.
test "a wall at the equinox shades the strip that a textbook says" {
  site = Site { ..open_site(), buildings: [wall(1200)], extension: [wall(3200)] }
  day = examine(site, in_2027(3, 20))

  // The shadows are 1.51 m and 4.02 m deep, which is 6 rows and 16.
  expected = Counts { already_shaded: 6 * 24, newly_shaded: 10 * 24, sunny: 8 * 24 }
  expect day.gardens[0].counts == expected
  expect day.gardens[0].verdict == :flagged
  expect day.hours[5].gardens == [expected]
}

test "an extension to the north takes nothing in winter" {
  site = Site { ..open_site(), extension: [wall(9000)], north: 180.0 }
  finding = examine(site, in_2027(12, 21)).gardens[0]
  expect finding.minutes_after == finding.minutes_before
}

test "an extension that's hidden inside a building takes nothing, even where they share walls" (
  height: Length,
  days: DayOfYear,
) {
  footprint = outline([(1, -4), (5, -1), (2, 3), (-2, 0)])
  site = Site {
    ..open_site(20),
    buildings: [Building { footprint, eaves: 9001 }],
    extension: [Building { footprint, eaves: height * 997 }],
  }

  finding = examine(site, in_2027(1, 1).plus_days(days) else panic("it's in 2027")).gardens[0]
  expect finding.minutes_after == finding.minutes_before and finding.verdict == :no_area_lost
}

test "the comparison matches two separate studies, before and after building" (
  house: Block,
  extension: Block,
  days: DayOfYear,
) {
  date = in_2027(1, 1).plus_days(days) else panic("it's in 2027")
  site = Site { ..open_site(30), buildings: [house.building()], sun_hours: 4 }
  compared = examine(Site { ..site, extension: [extension.building()] }, date).gardens[0]
  before = examine(site, date).gardens[0]
  after =
    examine(Site { ..site, buildings: [house.building(), extension.building()] }, date).gardens[0]

  for i, square in compared.squares {
    expect (square is :still_shaded) == (before.squares[i] is not :sunny)
    expect (square is :sunny) == (after.squares[i] is :sunny)
  }

  expect compared.minutes_after == after.minutes_after
  expect compared.minutes_before == before.minutes_after
}

test "a part of a minute has to be made up with a whole one" {
  // Open ground has 16 h 20 min, which is between 16.33 hours and 16.34.
  expect examine(Site { ..open_site(), sun_hours: 16.33 }, in_2027(6, 21)).gardens[0].counts
    == Counts { sunny: 576 }
  expect examine(Site { ..open_site(), sun_hours: 16.34 }, in_2027(6, 21)).gardens[0].counts
    == Counts { already_shaded: 576 }
}
