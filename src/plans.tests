const example: Str = embed "../examples/acacia-road.json"

fn surveyed(source: Str = example) -> Site { Site { ..site.read(source), step_minutes: 60 } }

fn hour_plans(shown: Site) -> List<Text> {
  day = study.examine(shown, shown.dates[0])
  day.hours.map(hour => hour_plan(shown, day, hour))
}

// The drawings in a sheet's three panels.
fn panels(svg: Str) -> List<Str> {
  svg.split_text("<svg x=").list()[1..].map(part => part.cut_text("</svg>").0)
}

test "every panel of every plan draws a house in the same place, at the printed scale" {
  for svg in hour_plans(surveyed()) {
    expect svg.contains(`width="420mm" height="297mm" viewBox="0 0 420 297"`)
    expect svg.contains("Scale 1:200")

    // No. 12 is 6 m by 8 m, so it's 30 mm by 40 mm.
    expect panels(svg).count(panel => panel.contains("M14 145L44 145L44 105L14 105Z")) == 3

    // The scale bar starts at 280 mm.
    expect svg.contains(`x="330" y="228" text-anchor="middle">10 m<`)
  }
}

test "the existing plan has no trace of the extension" {
  shown = surveyed()
  taller = surveyed(example.replace(`"ridge": 7.2`, `"ridge": 12`))
  before = hour_plans(shown)[5]
  after = hour_plans(taller)[5]
  expect panels(before)[0] == panels(after)[0] and not panels(before)[0].contains(new_roof)
  expect panels(before)[1] != panels(after)[1]
}

test "existing shade is painted over new shade" {
  svg = hour_plans(surveyed())[5]
  (below, some(above)) = panels(svg)[2].cut_text(old_shade) else panic("it has existing shade")
  expect below.contains(new_shade) and below.contains(new_shade_elsewhere)
  expect not above.contains(new_shade) and not above.contains(new_shade_elsewhere)
}

test "names can't break the drawing" {
  svg = hour_plans(surveyed(example.replace("Acacia", "<b>&")))[0]
  expect svg.contains("12 &lt;b&gt;&amp; Road") and not svg.contains("<b>")
}

test "many gardens lengthen the sheet, and don't change the scale" {
  shown = surveyed()
  svg = hour_plans(Site { ..shown, gardens: List.filled(20, shown.gardens[0]) })[0]
  expect svg.contains(`width="420mm" height="359mm" viewBox="0 0 420 359"`)
    and svg.contains("Scale 1:200")
}
