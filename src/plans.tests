import ./svg { panels }

const example: Str = embed "../examples/acacia-road.json"

fn surveyed(source: Str = example) -> Site { Site { ..site.read(source), step_minutes: 60 } }

fn hour_plans(shown: Site) -> List<Text> {
  day = study.examine(shown, shown.dates[0])
  day.hours.map(hour => hour_plan(shown, day, hour))
}

fn all_plans(shown: Site) -> List<Text> {
  hour_plans(shown) + [day_plan(shown, study.examine(shown, shown.dates[0]))]
}

test "every panel of every plan draws a house in the same place, at the printed scale" {
  for page in all_plans(surveyed()) {
    expect page.contains(`width="420mm" height="297mm" viewBox="0 0 420 297"`)
    expect page.contains("Scale 1:200")

    // No. 12 is 6 m by 8 m, so it's 30 mm by 40 mm.
    expect panels(page).count(panel => panel.contains("M14 145L44 145L44 105L14 105Z")) == 3

    // The scale bar starts at 280 mm.
    expect page.contains(`x="330" y="228" text-anchor="middle">10 m<`)
  }
}

test "the existing plan has no trace of the extension" {
  shown = surveyed()
  taller = surveyed(example.replace(`"ridge": 7.2`, `"ridge": 12`))
  before = hour_plans(shown)[5]
  after = hour_plans(taller)[5]
  expect panels(before)[0] == panels(after)[0] and not panels(before)[0].contains(new_roof)
  expect panels(before)[1] != panels(after)[1]
}

test "existing shade is painted over new shade" {
  page = hour_plans(surveyed())[5]
  (below, some(above)) = panels(page)[2].cut_text(old_shade) else panic("it has existing shade")
  expect below.contains(new_shade) and below.contains(new_shade_elsewhere)
  expect not above.contains(new_shade) and not above.contains(new_shade_elsewhere)
}

test "names can't break the drawing" {
  page = hour_plans(surveyed(example.replace("Acacia", "<b>&")))[0]
  expect page.contains("12 &lt;b&gt;&amp; Road") and not page.contains("<b>")
}

test "many gardens lengthen the sheet, and don't change the scale" {
  shown = surveyed()
  page = hour_plans(Site { ..shown, gardens: List.filled(20, shown.gardens[0]) })[0]
  expect page.contains(`width="420mm" height="359mm" viewBox="0 0 420 359"`)
    and page.contains("Scale 1:200")
}

// Reads the shapes of one colour off a panel of the example, and scales them back up to the ground.
fn painted(panel: Str, colour: Str) -> List<Polygon> {
  line = panel.lines().first_where(text => text.contains(colour)) else panic("no such colour")
  line.split('M').list()[1..].map(shape => {
    corners = shape.cut('Z').0.split('L').map(corner => {
      [x, y] =
        corner.words().filter_map(word => word.to_float()) else panic("a corner is two numbers")
      Point { x: on_ground(x - 14.0), y: on_ground(145.0 - y) }
    })

    Polygon.of(corners) else panic("a shape has three corners")
  })
}

fn on_ground(millimetres: F64) -> Int {
  (millimetres * 200_000.0).round().to_int() else panic("it's small")
}

// How many of the gardens' sample squares show this colour, once `cover` is painted on top.
fn squares_painted(panel: Str, colour: Str, cover: Str? = none) -> Int {
  surveyed().gardens.sum(garden => {
    below = garden.grid.covered_by(painted(panel, colour))
    above = garden.grid.covered_by(if cover is some(top) { painted(panel, top) } else { [] })
    List.filled_by(below.size, i => below[i] and not above[i]).count(shows => shows)
  })
}

test "each hour's plan shades as many squares as its table counts" {
  shown = surveyed()
  day = study.examine(shown, shown.dates[0])
  for hour in day.hours {
    already = hour.gardens.sum(counts => counts.already_shaded)
    newly = hour.gardens.sum(counts => counts.newly_shaded)
    page = hour_plan(shown, day, hour)
    [existing, proposed, difference] = panels(page) else panic("there are three panels")
    expect squares_painted(existing, shade) == already
    expect squares_painted(proposed, shade) == already + newly
    expect squares_painted(difference, new_shade, cover: old_shade) == newly
  }
}

test "the day's plan paints as many squares as its table counts" {
  shown = surveyed()
  day = study.examine(shown, shown.dates[0])
  sunny = day.gardens.sum(finding => finding.counts.sunny)
  already = day.gardens.sum(finding => finding.counts.already_shaded)
  newly = day.gardens.sum(finding => finding.counts.newly_shaded)
  expect min(sunny, min(already, newly)) > 0

  page = day_plan(shown, day)
  [existing, proposed, difference] = panels(page) else panic("there are three panels")
  expect [sunlit, shade].map(colour => squares_painted(existing, colour))
    == [sunny + newly, already]
  expect [sunlit, shade].map(colour => squares_painted(proposed, colour))
    == [sunny, already + newly]
  expect [sunlit, old_shade, new_shade].map(colour => squares_painted(difference, colour))
    == [sunny, already, newly]
  expect page.contains(">FLAGGED<")
}
