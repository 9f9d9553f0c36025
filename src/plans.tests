// What the plans show. numbering.tests has the gardens' numbers, and sheet.tests the layout around
// the plans.
import random
import ./drafts { Draft, Points, acacia_road, awkward, cleared, garage, open_lawn }
import ./drawn { all_sheets, hour_sheets, spots }
import ./grid { Grid }
import ./shapes
import ./svg { Spot, panels, words }

// The Acacia Road example, sampled by the hour to be quick.
fn example() -> Draft { Draft { ..acacia_road(), step_minutes: 60 } }

// The sheet for 13:00 on the first date.
fn sheet_at_one(draft: Draft) -> Text {
  pages = hour_sheets(draft.surveyed())
  pages.first_where(page => page.contains(">Shadows at 13:00 ")) else panic("the sun is up")
}

// ---- Scale, position and wording

test "every panel of every plan draws a house in the same place, at the printed scale" {
  for page in all_sheets(example().surveyed()) {
    expect page.contains(`width="420mm" height="297mm" viewBox="0 0 420 297"`)
    expect page.contains("Scale 1:200")

    // No. 12 is 6 m by 8 m, so it's 30 mm by 40 mm.
    expect panels(page).count(panel => panel.contains("M14 145L44 145L44 105L14 105Z")) == 3

    // The scale bar starts at 280 mm.
    expect page.contains(`x="330" y="228" text-anchor="middle">10 m<`)
  }
}

test "many gardens lengthen the sheet, and don't change the scale" {
  shown = example().surveyed()
  page = hour_sheets(Site { ..shown, gardens: List.filled(20, shown.gardens[0]) })[0]
  expect page.contains(`width="420mm" height="359mm" viewBox="0 0 420 359"`)
    and page.contains("Scale 1:200")
}

test "the origin makes no difference to any sheet, even on the National Grid" {
  (east, north) = each((471_003, 173_001), (-999_987, -999_991))
  far = awkward().moved(east, north).surveyed()
  expect far.gardens[0].outline[0] == shapes.at(east, north)
  expect all_sheets(far) == all_sheets(awkward().surveyed())
}

test "a site in Lerwick can be given in National Grid coordinates" {
  far = awkward().moved(447_500, 1_141_300).surveyed()
  expect far.gardens[0].outline[0] == shapes.at(447_500, 1_141_300)
}

// The Grid is 700 km from west to east, and 1,300 km from south to north.
test "a site has the same plan in every 100 km square of the National Grid" {
  home = hour_sheets(open_lawn().surveyed())
  east = each(0..7) * 100_000
  north = each(0..13) * 100_000
  for inset in [0, 99_980] {
    expect hour_sheets(open_lawn().moved(east + inset, north + inset).surveyed()) == home
  }
}

test "a sheet names its site and its own date, and says how its figures were reached" {
  shown = example().surveyed()
  june = study.examine(shown, shown.dates[1])
  title = "Rear extension at 14 Acacia Road, Reading"
  method =
    "Level ground, sampled in 0.1 m squares every 60 minutes. Sun below 10° isn&#39;t counted."

  whole_day = words(Plotter.new(shown).day_sheet(june))
  expect whole_day[..2] == [title, "Gardens with 2 hours of sun, 21 June 2027"]
  expect whole_day.last_items(2) == [wording.rule(shown), method]

  morning = words(Plotter.new(shown).hour_sheet(june, june.hours[3]))
  expect morning[..3] == [
    title,
    "Shadows at 10:00 BST, 21 June 2027",
    "Sun 44.9° above the horizon, on a bearing of 110.4°",
  ]
  expect morning.last() == "The table counts sample squares at this moment. {method}"
}

test "names can't break the drawing" {
  var draft = Draft { ..example(), title: "Rear extension at 14 <b>& Road, Reading" }
  draft.gardens[0].name = "12 <b>& Road"
  draft.gardens[1].name = "16 <b>& Road"
  page = hour_sheets(draft.surveyed())[0]
  expect page.contains("12 &lt;b&gt;&amp; Road") and not page.contains("<b>")
}

// ---- What's built and what's demolished

test "what's built is drawn where it stands, and the extension only once it's proposed" {
  shown = awkward().surveyed()
  roofs = spots(shown, [shapes.at(2, -1), shapes.at(10, 6), shapes.at(6, -2), shapes.at(-1, 2)])
  for page in all_sheets(shown) {
    standing = svg.key_colour(page, "Existing building")
    proposed = svg.key_colour(page, "Extension")
    for i, panel in panels(page) {
      seen = svg.colours_at(panel, roofs)
      expect seen[..2] == [standing, standing]
      expect seen[2..].all(colour => (colour == proposed) == (i > 0) and colour != standing)

      fence = svg.tags(panel)
          .first_where(tag => tag.attribute("stroke") == svg.key_colour(page, "Fence"))
        else panic("no fence is drawn")
      expect fence.shapes() == [spots(shown, [shapes.at(8, 0), shapes.at(8, 8), shapes.at(0, 8)])]
    }
  }
}

test "every panel shows a house's name and ridge, and the gardens' outlines" {
  for page in all_sheets(example().surveyed()) {
    for panel in panels(page) {
      expect words(panel).has("No. 12")
      lines =
        svg.tags(panel).filter(tag => tag.attributes.has("stroke")).map(tag => tag.attribute("d"))
      expect lines.has("M14 125L44 125")
      expect lines.any(line => line.starts_with("M14 105L44 105L44 70L14 70ZM77.75 105L114 105"))
    }
  }
}

test "the existing plan has no trace of the extension" {
  var taller = example()
  taller.extension[0].ridge = 12
  before = sheet_at_one(example())
  after = sheet_at_one(taller)
  expect panels(before)[0] == panels(after)[0] and not panels(before)[0].contains(new_roof)
  expect panels(before)[1] != panels(after)[1]
}

test "the existing plan is the same whatever is proposed" {
  shown = cleared().surveyed()
  unchanged = Site {
    ..shown,
    buildings: shown.buildings.map(standing => Building { ..standing, is_demolished: false }),
    fences: shown.fences.map(fence => Fence { ..fence, is_demolished: false }),
    new_fences: [],
  }

  expect hour_sheets(shown).map(page => Text(panels(page)[0]))
    == hour_sheets(unchanged).map(page => Text(panels(page)[0]))
}

test "a new fence has its own colour, and is drawn only once it's proposed" {
  line: List<Point> = [shapes.at(8, 0), shapes.at(8, 8), shapes.at(12, 8)]
  shown = Site { ..awkward().surveyed(), new_fences: [Fence { line, height: 2400 }] }
  without = all_sheets(awkward().surveyed())
  for i, page in all_sheets(shown) {
    colour = svg.key_colour(page, "New fence")
    expect not without[i].contains(colour) and not without[i].contains("New fence")
    expect panels(page)[0] == panels(without[i])[0]
    for panel in panels(page)[1..] {
      expect svg.lines_in(panel, colour).flat_map(tag => tag.shapes()) == [spots(shown, line)]
    }
  }
}

test "afterwards, what's demolished is only a dashed line, over whatever takes its place" {
  shown = cleared().surveyed()
  outlines: List<List<(Int, Int)>> = [
    [(9, 5), (9, 7), (11, 7), (11, 5), (9, 5)],
    [(-2, 1), (0, 1), (0, 3), (-2, 3), (-2, 1)],
    [(8, 0), (8, 8), (0, 8)],
  ]
  for page in all_sheets(shown) {
    colour = svg.key_mark(page, "Demolished").attribute("stroke")
    expect not panels(page)[0].contains(colour)
    for panel in panels(page)[1..] {
      [line] = svg.lines_in(panel, colour) else panic("nothing else has that colour")
      expect line.shapes() == outlines.map(corners => spots(shown, shapes.outline(corners)))
      expect line.attribute("fill") == "none"

      dashes = line.attribute("stroke-dasharray")
      expect dashes != ""
        and dashes == svg.key_mark(page, "Demolished").attribute("stroke-dasharray")
      expect dashes != svg.lines_in(panel, "#1d7a2e")[0].attribute("stroke-dasharray")

      above = panel.cut_text(colour).1 else panic("it's there")
      expect not above.contains("<path") and not above.contains("<rect")
      expect svg.colours_at(panel, spots(shown, [shapes.at(10, 6)])) != [roof]
      expect not words(panel).has("Shed") and svg.lines_in(panel, timber)[0].shapes().is_empty()
    }
  }
}

test "the key names just the new marks that a site calls for, each in a colour of its own" {
  (is_demolished, has_new_fence) = (each(false, true), each(false, true))
  fence = Fence { line: [shapes.at(0, 20), shapes.at(20, 20)], height: 2000 }
  var shown = Site { ..open_lawn().surveyed(), fences: [Fence { ..fence, is_demolished }] }
  if has_new_fence { shown.new_fences.push(fence) }
  for page in all_sheets(shown) {
    below_plans = page.split_text("</svg>").list()[3]
    for (label, colour, is_needed) in [
      ("New fence", new_timber, has_new_fence),
      ("Demolished", demolition, is_demolished),
      ("Newly sunny garden", new_sun, is_demolished),
    ] {
      expect words(page).has(label) == is_needed
      expect below_plans.count(colour) == if is_needed { 1 } else { 0 }
    }
  }
}

// ---- Sun and shade

// How many of the gardens' sample squares a viewer shows in each of these colours.
fn squares_in(shown: Site, panel: Str, colours: [Str]) -> List<Int> {
  centres = shown.gardens.flat_map(garden => shapes.centres(garden.grid))
  seen = svg.colours_at(panel, spots(shown, centres))
  colours.map(colour => seen.count(other => other == colour))
}

test "each hour's plan shades as many squares as its table counts" {
  shown = example().surveyed()
  day = study.examine(shown, shown.dates[0])
  for hour in day.hours {
    already = hour.gardens.sum(counts => counts.already_shaded)
    newly = hour.gardens.sum(counts => counts.newly_shaded)
    page = Plotter.new(shown).hour_sheet(day, hour)
    [existing, proposed, difference] = panels(page) else panic("there are three panels")
    expect squares_in(shown, existing, [shade]) == [already]
    expect squares_in(shown, proposed, [shade]) == [already + newly]
    expect squares_in(shown, difference, [old_shade, new_shade]) == [already, newly]
  }
}

test "the day's plan paints as many squares as its table counts" {
  shown = example().surveyed()
  day = study.examine(shown, shown.dates[0])
  sunny = day.gardens.sum(finding => finding.counts.sunny)
  already = day.gardens.sum(finding => finding.counts.already_shaded)
  newly = day.gardens.sum(finding => finding.counts.newly_shaded)
  expect min(sunny, min(already, newly)) > 0

  page = Plotter.new(shown).day_sheet(day)
  [existing, proposed, difference] = panels(page) else panic("there are three panels")
  expect squares_in(shown, existing, [sunlit, shade]) == [sunny + newly, already]
  expect squares_in(shown, proposed, [sunlit, shade]) == [sunny, already + newly]
  expect squares_in(shown, difference, [sunlit, old_shade, new_shade]) == [sunny, already, newly]
  expect page.contains(">FLAGGED<")
}

// Expects each panel to show these points in the colours that the key gives their labels.
fn expect_seen(page: Str, at: [Spot], labels: [[Str; 3]]) {
  var key = Map<Text, Text>()
  for i, panel in panels(page) {
    expect svg.colours_at(panel, at) == labels.map(
      three => Text(key.get_or_insert_by(three[i], () => svg.key_colour(page, three[i])))
    )
  }
}

table hour_labels(kind: Exposure) -> [Str; 3] {
  :sunny        => ["Garden in sun", "Garden in sun", "Garden in sun"]
  :still_shaded => ["Shadow", "Shadow", "Already shaded"]
  :newly_shaded => ["Garden in sun", "Shadow", "Newly shaded garden"]
  :newly_sunny  => ["Shadow", "Garden in sun", "Newly sunny garden"]
}

test "at each hour, a viewer shows every square in the key's colour for what it's counted as" {
  (shown, kind_count) = each((awkward().surveyed(), 3), (cleared().surveyed(), 4))
  day = study.examine(shown, shown.dates[0])
  var kinds = Set<Exposure>()
  for hour in day.hours {
    page = Plotter.new(shown).hour_sheet(day, hour)
    for i, garden in shown.gardens {
      counted = exposure.subtract(
        garden.grid.covered_by(hour.scene.kept),
        garden.grid.covered_by(hour.scene.demolished),
        garden.grid.covered_by(hour.scene.added),
      )
      expect exposure.count(counted) == hour.gardens[i]
      kinds.extend(counted)
      expect_seen(page, spots(shown, shapes.centres(garden.grid)), counted.map(hour_labels))
    }
  }

  expect kinds.size == kind_count
}

table day_labels(kind: Exposure) -> [Str; 3] {
  :sunny        => ["At least 6 hours of sun", "At least 6 hours of sun", "At least 6 hours of sun"]
  :still_shaded => ["Less than 6 hours of sun", "Less than 6 hours of sun", "Already had less"]
  :newly_shaded => ["At least 6 hours of sun", "Less than 6 hours of sun", "Less because of the extension"]
  :newly_sunny  => ["Less than 6 hours of sun", "At least 6 hours of sun", "Newly sunny garden"]
}

test "over the day, a viewer shows every square in the key's colour for what it's counted as" {
  (shown, varied, kind_count) = each((awkward().surveyed(), 0, 3), (cleared().surveyed(), 2, 4))
  day = study.examine(shown, shown.dates[0])
  page = Plotter.new(shown).day_sheet(day)
  expect Set.of(day.gardens[varied].squares).size == kind_count
  for i, garden in shown.gardens {
    expect_seen(
      page,
      spots(shown, shapes.centres(garden.grid)),
      day.gardens[i].squares.map(day_labels),
    )
  }
}

test "existing shade is painted over new shade" {
  page = sheet_at_one(example())
  (below, some(above)) = panels(page)[2].cut_text(old_shade) else panic("it has existing shade")
  expect below.contains(new_shade) and below.contains(new_shade_elsewhere)
  expect not above.contains(new_shade) and not above.contains(new_shade_elsewhere)
}

test "new shade that's on nobody's garden has its own colour" {
  // At noon, only the small extension shades the ground a metre north of it.
  shown = awkward().surveyed()
  page = sheet_at_one(awkward())
  expect svg.colours_at(panels(page)[2], spots(shown, [shapes.at(-1, 4)]))
    == [svg.key_colour(page, "Other newly shaded ground")]
}

test "the ground where a shed stood is newly sunny, if it's in a garden" {
  footprint = shapes.rectangle(10, 18, 14, 22)
  shown = Site {
    ..open_lawn().surveyed(),
    buildings: [Building { footprint, eaves: 2000, is_demolished: true }],
  }

  for page in all_sheets(shown) {
    under = spots(shown, [shapes.at(12, 19), shapes.at(12, 21)])
    expect svg.colours_at(panels(page)[0], under) == [roof, roof]
    expect svg.colours_at(panels(page)[2], under)
      == [svg.key_colour(page, "Newly sunny garden"), ""]
  }
}

// ---- Gardens whose squares overlap

// The garage example, with other outlines for its garden and its patio.
fn garage_with(garden: Points, patio: Points) -> Site {
  var draft = garage()
  draft.gardens[0].outline = garden
  draft.gardens[1].outline = patio
  draft.surveyed()
}

test "a day's sheet doesn't show old shade as new where gardens overlap or share a boundary" {
  (garden, patio) = each(
    (drafts.rectangle(0, 8, 6, 19), drafts.rectangle(0.25, 8.25, 6, 13)),
    (drafts.rectangle(0, 8, 3.3, 19), drafts.rectangle(3.3, 8, 6, 19)),
  )
  shown = garage_with(garden, patio)
  page = Plotter.new(shown).day_sheet(study.examine(shown, shown.dates[0]))
  around = spots(shown, shapes.centres(Grid.new(shapes.rectangle(0, 8, 6, 19), 250_000)))
  before = svg.colours_at(panels(page)[0], around)
  change = svg.colours_at(panels(page)[2], around)
  expect change.has(new_shade)
  for i, colour in change {
    if colour == new_shade { expect before[i] == sunlit }
  }
}

// A plot's bottom left corner in quarters of a metre, and its size in metres. Sizes often tie.
type Quarters = Int where 0 <= it <= 7
type Stretch = Int where 2 <= it <= 4
data Bed { x: Quarters, y: Quarters, width: Stretch, depth: Stretch, is_triangle: Bool }
type Beds = List<Bed> where 2 <= it.size <= 5

fn Bed.garden(self) -> site.Garden {
  corners = shapes.rectangle(3, 3, 3 + @width, 3 + @depth)
    .map(corner => Point { x: corner.x + @x * 250_000, y: corner.y + @y * 250_000 })
  outline =
    Polygon.of(corners[..if @is_triangle { 3 } else { 4 }]) else panic("it has three corners")
  site.Garden { name: "Bed", outline, grid: Grid.new(outline, geometry.metre) }
}

test "a day's three plans all show the square of the smallest garden there, or the first on a tie" (
  beds: Beds,
  seed: u32,
) {
  shown = Site {
    ..open_lawn().surveyed(),
    sun_hours: 6,
    fences: [Fence { line: [shapes.at(0, 0), shapes.at(9, 0)], height: 1, is_demolished: true }],
    gardens: beds.map(bed => bed.garden()),
  }

  // Any square may be of any kind, so that those that overlap mostly differ.
  var day = study.examine(shown, shown.dates[0]), rng = random.new(seed)
  for edit finding in day.gardens {
    for edit square in finding.squares { square = Exposure.all[rng.below(4)] }
  }

  var covered = List<Point>(), bare = List<Point>(), kinds = List<Exposure>()
  for point in shapes.centres(Grid.new(shapes.rectangle(3, 3, 9, 9), 250_000)) {
    var fewest = Int.max_value(), kind: Exposure? = none
    for i, garden in shown.gardens {
      square = shapes.centres(garden.grid).find_where(
        centre => max((centre.x - point.x).abs(), (centre.y - point.y).abs()) < 500_000
      ) else continue
      if garden.grid.size < fewest {
        fewest = garden.grid.size
        kind = day.gardens[i].squares[square]
      }
    }

    if kind is some(found) {
      covered.push(point)
      kinds.push(found)
    } else {
      bare.push(point)
    }
  }

  page = Plotter.new(shown).day_sheet(day)
  expect_seen(page, spots(shown, covered), kinds.map(day_labels))
  for panel in panels(page) {
    expect svg.colours_at(panel, spots(shown, bare)).all(colour => colour == lawn or colour == "")
  }
}

// ---- Buildings' names

type Depth = Int where 0 <= it <= 5
type Letters = Int where 1 <= it <= 24

// The "New shade" panel at noon, with this extension on the lawn.
fn panel_with(footprint: Polygon, name: Str) -> Text {
  extension = Building { name, footprint, eaves: 3000 }
  panels(hour_sheets(Site { ..open_lawn().surveyed(), extension: [extension] })[0])[2]
}

test "the examples have all their names and numbers in the usual places" {
  (draft, expected) = each(
    (
      example(),
      "No. 12 at 29,125|No. 14 at 59,125|No. 16 at 97.75,125|Shed at 106.5,41.25|1 at 29,87.25|2 at 95.75,69.75|Extension at 57,91.25",
    ),
    (
      Draft { ..garage(), step_minutes: 60 },
      "No. 12 at 49,117.5|No. 14 at 79,117.5|Garage at 73,57.5|1 at 49,68.75|2 at 49,83.75|Extension at 77,86.25",
    ),
  )
  for page in all_sheets(draft.surveyed()) {
    places = panels(page)
      .flat_map(panel => svg.labels(panel))
      .map(label => "{label.letters.text} at {label.centre.x},{label.centre.y}")
    expect Set.of(places).keys().join("|") == expected
  }
}

test "a name is shown on a roof of any shape that has room for it" {
  footprint = shapes.outline(
    each<List<(Int, Int)>>(
      [(4, 0), (10, 6), (6, 10), (0, 4)],
      [(0, 0), (0, 6), (2, 6), (2, 4), (8, 4), (8, 0)],
    )
  )
  expect words(panel_with(footprint, "Garden room")).has("Garden room")
}

test "a name isn't written across the inner wall of an L" {
  garden_room = drafts.Building {
    name: "Garden room",
    footprint: [(6, 9), (12, 9), (12, 11.05), (7.5, 11.05), (7.5, 13), (6, 13)],
    eaves: 3,
  }

  expect not words(sheet_at_one(Draft { ..example(), extension: [garden_room] })).has("Garden room")
}

test "a name in capitals is left off a roof that's too short for it" {
  // It's 43.6 mm long, and the roofs are 40 mm and 60 mm.
  name = "PROPOSED GARDEN ROOM"
  expect not words(panel_with(shapes.rectangle(0, 0, 8, 4), name)).has(name)
  expect words(panel_with(shapes.rectangle(0, 0, 12, 4), name)).has(name)
}

test "naming a building of any shape changes the colour of no ground" (
  near: [Depth; 4],
  deep: [Depth; 4],
  letters: Letters,
) {
  // Its front and back walls are 12 m long, and each may bend in or out at two corners.
  front = List.filled_by(4, i => (4 * i, Int(near[i])))
  back = List.filled_by(4, i => (4 * i, near[i] + 1 + deep[i]))
  footprint = shapes.outline(front + back.reversed())
  shown = open_lawn().surveyed()
  around = spots(shown, shapes.centres(Grid.new(shapes.rectangle(0, 0, 12, 11), 230_000)))
  named = svg.colours_at(panel_with(footprint, "n".repeat(letters)), around)
  unnamed = svg.colours_at(panel_with(footprint, ""), around)
  for i, colour in named { expect colour == unnamed[i] }
}

// Tries a name on roofs of every length, whose ends lean in by this many metres.
fn expect_inside_or_left_off(name: Str, lean: Int = 0) {
  view = Frame { centre: shapes.at(10, 2), scale: 200 }
  var was_shown = false
  for step in 1..=120 {
    length = 2 * lean * geometry.metre + step * 200_000
    footprint: Polygon = [
      shapes.at(0, 0),
      Point { x: length, y: 0 },
      Point { x: length - lean * geometry.metre, y: 4 * geometry.metre },
      shapes.at(lean, 4),
    ]
    drawing = building(view, Building { name, footprint, eaves: 3000 }, roof).xml()
    [label, ..] = svg.labels(drawing) else continue
    expect label.letters.text == name.replace("&", "&amp;")
    was_shown = true

    // It's neither shrunk nor squeezed, and the patch behind it keeps a ridge off every letter.
    expect label.letters.attributes == Map.of_pairs([("y", "1.1"), ("text-anchor", "middle")])
    half = label.letters.text_width(:plain) / 2.0
    expect label.patch.number("width") >= 2.0 * half

    walls = svg.path(drawing, roof).shapes()
    for (across, down) in [(-half, -1.8), (half, -1.8), (half, 1.8), (-half, 1.8)] {
      expect svg.is_filled(walls, Spot { x: label.centre.x + across, y: label.centre.y + down })
    }
  }

  expect was_shown
}

const alphabet: Str = "ABCDEFGHIJKLMNOPQRSTUVWXYZabcdefghijklmnopqrstuvwxyz0123456789 .,-()@&%"

test "a name that's all one letter is wholly inside its roof, or left off" {
  for letter in alphabet.chars {
    for count in [1, 7, 30] { expect_inside_or_left_off("{letter}".repeat(count)) }
  }
}

type Spelling = List<u8> where 1 <= it.size <= 30

test "any name is wholly inside its roof, or left off" (spelling: Spelling, lean: Depth) {
  letters = spelling.map(choice => "{Char(alphabet[Int(choice) % alphabet.size])}")
  expect_inside_or_left_off(letters.join(""), lean)
}
