// Measures finished sheets, as the officer would with a ruler and a protractor.
import ./drafts { Building, Draft, Garden, rectangle }
import ./plans { Plotter }
import ./shadow { Fence }
import ./shapes { at }
import ./study
import ./svg { Spot }

// A garden that's `metres` wide, and a post that stands in it. On 15 April, the sun is due south at
// noon GMT.
fn lawn(metres: Int, north: Int = 0, name: Str = "Lawn") -> Site {
  depth = F64(min(metres, 100))
  Draft {
    latitude: 51.5,
    longitude: 0,
    north: F64(north),
    dates: ["2027-04-15"],
    sun_hours: 1,
    lowest_sun: 47.5,
    square: depth,
    step_minutes: 60,
    extension: [Building { footprint: [(1, 1), (1.01, 1), (1, 1.01)], eaves: 10 }],
    gardens: [Garden { name, outline: rectangle(0, 0, F64(metres), depth) }],
  }.surveyed()
}

fn sheets(metres: Int, north: Int = 0, name: Str = "Lawn") -> List<Text> {
  sheets_of(lawn(metres, north, name))
}

fn sheets_of(shown: Site) -> List<Text> {
  day = study.examine(shown, shown.dates[0])
  [noon] = day.hours else panic("the sun is that high only at noon")
  plotter = Plotter.new(shown)
  [plotter.hour_sheet(day, noon), plotter.day_sheet(day)]
}

fn is_near(a: F64, b: F64, margin: F64) -> Bool { (a - b).abs() <= margin }

test "the printed scale and the scale bar both give a garden's true width" {
  (metres, scale) = each(
    (6, 50),
    (12, 100),
    (24, 200),
    (30, 250),
    (61, 500),
    (122, 1000),
    (150, 1250),
    (300, 2500),
    (600, 5000),
    (1200, 10_000),
    (4000, 40_000),
    (10_000, 160_000),
  )
  for page in sheets(metres) {
    expect svg.printed_scale(page) == F64(scale)

    // One unit of the drawing is a millimetre of paper, in each panel too.
    expect page.contains(`width="420mm" height="297mm" viewBox="0 0 420 297"`)
    expect page.count("viewBox") == 1 and not page.contains("scale(")

    // Lengths on paper are written to a thousandth of a millimetre.
    for panel in svg.panels(page) {
      [corners] = svg.path(panel, "#cfe6b0").shapes() else panic("there's one garden")
      expect is_near(corners[1].x - corners[0].x, F64(metres * 1000) / F64(scale), 0.0011)
      expect is_near(corners[0].y - corners[3].y, F64(min(metres, 100) * 1000) / F64(scale), 0.0011)
    }

    tags = svg.tags(page)
    steps = tags.filter(tag => tag.name == "rect" and tag.attribute("height") == "2")
    start = tags.last_where(tag => tag.text == "0" and tag.attribute("text-anchor") == "middle")
      else panic("the bar starts at 0")
    end = tags.first_where(tag => tag.text.ends_with(" m")) else panic("the bar has a length")
    labelled = end.text.trim_suffix(" m").to_float() else panic("that's a number")
    length = labelled * 1000.0 / F64(scale)
    expect 20.0 <= length <= 60.0
    expect is_near(end.number("x") - start.number("x"), length, 0.0011)
    expect steps.size == 5
    for i, step in steps {
      expect is_near(step.number("x") - start.number("x"), F64(i) * length / 5.0, 0.0011)
      expect is_near(step.number("width"), length / 5.0, 0.0011)
    }
  }
}

// Degrees clockwise from the top of the paper.
fn bearing(spot: Spot) -> F64 { spot.x.atan2(-spot.y).to_degrees() }

fn is_same_bearing(a: F64, b: F64, margin: F64) -> Bool {
  is_near(((a - b) / 360.0).round() * 360.0, a - b, margin)
}

fn farthest(corners: [Spot], from: Spot) -> Spot {
  corners
      .map(corner => Spot { x: corner.x - from.x, y: corner.y - from.y })
      .max_by(spot => spot.x.hypot(spot.y))
    else panic("a shape has corners")
}

test "the north arrow and its letter point the way that the noon shadow falls" {
  north = each(0, 20, 90, 135, 180, 290, -45, 360)
  pages = sheets(6, north)
  for page in pages {
    tags = svg.tags(page)
    arrow = tags.first_where(tag => tag.attribute("transform").starts_with("rotate("))
      else panic("there's an arrow")
    turn = arrow.attribute("transform").trim_prefix("rotate(").trim_suffix(")").to_float()
      else panic("that's an angle")

    // SVG turns a shape clockwise.
    tip = farthest(arrow.shapes()[0], Spot { x: 0.0, y: 0.0 })
    expect is_same_bearing(bearing(tip) + turn, F64(north), 0.001)

    // The middle of a letter is 1.1 mm above its baseline.
    letter = tags.first_where(tag => tag.text == "N") else panic("the arrow has a letter")
    expect is_same_bearing(
      bearing(Spot { x: letter.number("x"), y: letter.number("y") - 1.1 }),
      F64(north),
      0.1,
    )
  }

  // At noon the sun is 48.3° up, so a 10 m post's shadow is 8.9 m long, or 178 mm at 1:50.
  proposed = svg.panels(pages[0])[1]
  post = svg.path(proposed, svg.key_colour(pages[0], "Extension")).shapes()[0][0]
  cast = svg.path(proposed, svg.key_colour(pages[0], "Shadow")).shapes().flat_map(shape => shape)
  end = farthest(cast, post)
  expect is_same_bearing(bearing(end), F64(north), 0.2)
  expect is_near(end.x.hypot(end.y), 178.3, 0.5)
}

test "the panels stand side by side, each under its heading" {
  for page in sheets(6) {
    tags = svg.tags(page)
    var panels = List<Text>()
    for i, tag in tags {
      if i == 0 or tag.name != "svg" { continue }
      heading = tags[i - 2]
      expect heading.number("x") == tag.number("x")
      panels.push(
        "{heading.text} {["x", "y", "width", "height"].map(name => tag.attribute(name)).join(" ")}"
      )
    }

    expect panels
      == ["Existing 12 37 128 180", "Proposed 146 37 128 180", "New shade 280 37 128 180"]
  }
}

test "a long name is cut between characters, and a shorter one is left whole" {
  expect svg.table_rows(sheets(6, name: "é".repeat(42))[0])[1][0] == "(1) {"é".repeat(42)}"
  expect svg.table_rows(sheets(6, name: "é".repeat(43))[0])[1][0] == "(1) {"é".repeat(41)}…"
}

fn titled(title: Str, gardens: Int = 1) -> List<Text> {
  shown = lawn(6)
  sheets_of(Site { ..shown, title, gardens: List.filled(gardens, shown.gardens[0]) })
}

type Letters = Int where 1 <= it <= 14
type ManyLetters = Int where 15 <= it <= 250
type Word = ordinary(Letters) | long(ManyLetters) | extra_space
type Gardens = Int where 1 <= it <= 9

// The words run on through the alphabet, so a letter that's lost or out of place shows.
fn in_capitals(words: [Word]) -> Text {
  var title = "", written = 0
  for word in words {
    letters = match word {
      :ordinary(n) => Int(n)
      :long(n) => Int(n)
      :extra_space => 0
    }

    title.add("ABCDEFGHIJKLMNOPQRSTUVWXYZ".repeat(11)[written % 26..][..letters] + " ")
    written += letters
  }

  title
}

test "any title is shown whole, inside the margins" (words: List<Word>) {
  title = in_capitals(words)
  for page in titled(title) {
    lines = svg.title_lines(page)
    for i, line in lines {
      expect line.number("font-size") == 4.2
      expect line.number("x") == 12.0 and line.extent(:capitals).right <= 420.0 - 12.0

      // A line of Helvetica is 1.15 times as deep as its size.
      if i == 0 { expect line.number("y") == 16.0 }
      if i > 0 {
        expect line.number("y") - lines[i - 1].number("y") >= 1.15 * 4.2
      }
    }

    shown = lines.flat_map(line => line.text.words().map(word => Text(word)))
    expect shown.join("") == title.replace(" ", "")
    for word in title.words() { expect shown.has(word) or word.size > 100 }
  }
}

test "the rest of a sheet only moves down to clear its title, and is on A3 if it fits" (
  words: List<Word>,
  gardens: Gardens,
) {
  short = titled("Short", gardens)
  pages = titled(in_capitals(words), gardens)
  last_line = svg.title_lines(pages[0]).last() else panic("there's a title")
  for i, page in pages {
    expect svg.title_lines(page).last() == last_line
    expect svg.below_title(page, last_line.number("y") - 16.0) == svg.below_title(short[i])

    tags = svg.tags(page)
    last_note = tags.last_where(tag => tag.name == "text") else panic("there's a note")
    height = max(297.0, last_note.number("y") + 12.0)
    expect page.contains("width=\"420mm\" height=\"{height}mm\" viewBox=\"0 0 420 {height}\"")
    expect page.contains("<rect width=\"420\" height=\"{height}\"")
  }
}

fn lines_of(title: Str) -> List<Text> { svg.title_lines(titled(title)[0]).map(line => line.text) }

test "a title of up to 100 characters is left as it was typed" {
  title = each<Text>("", " ", " Two  spaces ", "é".repeat(100), "word ".repeat(20))
  expect lines_of(title) == [title]
}

test "a line of a longer title takes as many words as fit in 100 characters" {
  (a, b) = ("a".repeat(50), "b".repeat(49))
  expect lines_of("{a} {b} c") == ["{a} {b}", "c"]
  expect lines_of("{a} {b}b c") == [a, "{b}b c"]
  expect lines_of("  {a}{" ".repeat(300)}{b}  ") == ["{a} {b}"]
  expect lines_of(" ".repeat(101)) == [""]

  // A character counts once, however it's written in the file.
  expect lines_of("{"&".repeat(98)} < é") == ["{"&amp;".repeat(98)} &lt;", "é"]
}

test "only a word that's too long for a line is cut, and never between a letter and its accent" {
  letter = each("W", "é", "e\u{301}")
  full = letter.repeat(100)
  expect lines_of("a {full} b") == ["a", full, "b"]
  expect lines_of("a {full}{letter} b") == ["a", full, "{letter} b"]
  expect lines_of("{full}{full}") == [full, full]
}

test "a sheet grows only once its title has used up the room on A3" {
  // With one garden, the day's sheet has 28 mm to spare, and an hour's has 33 mm.
  (lines, heights) = each((6, [297.0, 297.0]), (7, [297.0, 299.0]), (8, [299.0, 304.0]))
  for i, page in titled("W".repeat(100 * lines)) {
    expect page.contains("viewBox=\"0 0 420 {heights[i]}\"")
  }
}

test "the words of the key, the table and the notes are well apart, and on the sheet" {
  fence = Fence { line: [at(0, 0), at(6, 0)], height: 4000 }
  var shown = lawn(6, name: "THE REAR GARDEN AND PATIO OF NUMBER TWELVE")
  shown.fences.push(Fence { ..fence, is_demolished: each(false, true) })
  if each(false, true) { shown.new_fences.push(fence) }
  (lines, gardens) = each((1, 1), (9, 12))
  shown.title = "W".repeat(100 * lines)
  shown.gardens = List.filled(gardens, shown.gardens[0])
  for page in sheets_of(shown) {
    tags = svg.tags(page)
    panel = tags.last_where(tag => tag.name == "svg") else panic("there's a panel")
    paper = tags.first_where(tag => tag.name == "rect") else panic("there's a background")
    below_plans = page.split_text("</svg>").list()[3]
    texts = svg.tags(below_plans).filter(tag => tag.name == "text" and tag.text != "N")
    for i, text in texts {
      own = text.extent(:bold)
      y = text.number("y")
      expect 12.0 <= own.left and own.right <= 408.001
      expect panel.number("y") + 184.0 <= y <= paper.number("height") - 12.0
      for other in texts[..i] {
        if (other.number("y") - y).abs() >= 4.0 { continue }
        beside = other.extent(:bold)
        expect beside.right + 2.0 <= own.left or own.right + 2.0 <= beside.left
      }
    }
  }
}
