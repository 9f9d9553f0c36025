const example: Str = embed "../examples/acacia-road.json"

fn surveyed(source: Str = example) -> Site { Site { ..site.read(source), step_minutes: 60 } }

fn hour_plans(shown: Site) -> List<Text> {
  day = study.examine(shown, shown.dates[0])
  day.hours.map(hour => hour_plan(shown, day, hour))
}

fn all_plans(shown: Site) -> List<Text> {
  hour_plans(shown) + [day_plan(shown, study.examine(shown, shown.dates[0]))]
}

// The drawings in a sheet's three panels.
fn panels(svg: Str) -> List<Str> {
  svg.split_text("<svg x=").list()[1..].map(part => part.cut_text("</svg>").0)
}

test "every panel of every plan draws a house in the same place, at the printed scale" {
  for svg in all_plans(surveyed()) {
    expect svg.contains(`width="420mm" height="297mm" viewBox="0 0 420 297"`)
    expect svg.contains("Scale 1:200")

    // No. 12 is 6 m by 8 m, so it's 30 mm by 40 mm.
    expect panels(svg).count(panel => panel.contains("M14 145L44 145L44 105L14 105Z")) == 3

    // The scale bar starts at 280 mm.
    expect svg.contains(`x="330" y="228" text-anchor="middle">10 m<`)
  }
}

test "the existing plan has no trace of the extension" {
  shown = surveyed()
  taller = surveyed(example.replace(`"ridge": 7.2`, `"ridge": 12`))
  before = hour_plans(shown)[5]
  after = hour_plans(taller)[5]
  expect panels(before)[0] == panels(after)[0] and not panels(before)[0].contains(new_roof)
  expect panels(before)[1] != panels(after)[1]
}

test "existing shade is painted over new shade" {
  svg = hour_plans(surveyed())[5]
  (below, some(above)) = panels(svg)[2].cut_text(old_shade) else panic("it has existing shade")
  expect below.contains(new_shade) and below.contains(new_shade_elsewhere)
  expect not above.contains(new_shade) and not above.contains(new_shade_elsewhere)
}

test "names can't break the drawing" {
  svg = hour_plans(surveyed(example.replace("Acacia", "<b>&")))[0]
  expect svg.contains("12 &lt;b&gt;&amp; Road") and not svg.contains("<b>")
}

test "many gardens lengthen the sheet, and don't change the scale" {
  shown = surveyed()
  svg = hour_plans(Site { ..shown, gardens: List.filled(20, shown.gardens[0]) })[0]
  expect svg.contains(`width="420mm" height="359mm" viewBox="0 0 420 359"`)
    and svg.contains("Scale 1:200")
}

// Measures the rectangles of one colour, in sample squares. At 1:200, one is 0.5 mm across.
fn squares_painted(panel: Str, colour: Str) -> F64 {
  line = panel.lines().first_where(text => text.contains(colour)) else panic("no such colour")
  var area = 0.0
  for rectangle in line.split('M').list()[1..] {
    corners = rectangle.cut('Z').0.replace("L", " ").words().filter_map(word => word.to_float())
    area += (corners[2] - corners[0]) * (corners[1] - corners[5])
  }

  area / 0.25
}

test "the day's plan paints as many squares as its table counts" {
  shown = surveyed()
  day = study.examine(shown, shown.dates[0])
  sunny = F64(day.gardens.sum(finding => finding.counts.sunny))
  already = F64(day.gardens.sum(finding => finding.counts.already_shaded))
  newly = F64(day.gardens.sum(finding => finding.counts.newly_shaded))
  expect min(sunny, min(already, newly)) > 0.0

  svg = day_plan(shown, day)
  [existing, proposed, difference] = panels(svg) else panic("there are three panels")
  expect [sunlit, shade].map(colour => squares_painted(existing, colour))
    == [sunny + newly, already]
  expect [sunlit, shade].map(colour => squares_painted(proposed, colour))
    == [sunny, already + newly]
  expect [sunlit, old_shade, new_shade].map(colour => squares_painted(difference, colour))
    == [sunny, already, newly]
  expect svg.contains(">FLAGGED<")
}
