// Reads a sheet back, for tests. It shares no code with what draws one.
import ./helvetica { Lettering }
import ./printed { Table }

// An opening or closing tag, and the text that follows it. A closing tag's name starts with /.
pub data Tag { name: Text, attributes: Map<Text, Text>, text: Text }

pub fn tags(svg: Str) -> List<Tag> {
  svg.split('<').list()[1..].map(part => {
    (inside, some(text)) = part.cut('>') else panic("a tag ends")
    (name, rest) = inside.cut(' ')
    pieces = (rest else "").replace("'", "\"").split('"').map(piece => Text(piece))
    var attributes = Map<Text, Text>()
    for i in 1..pieces.size by 2 {
      attributes[pieces[i - 1].trim_chars(ascii_set(" ="))] = pieces[i]
    }

    Tag { name, attributes, text }
  })
}

pub fn Tag.attribute(self, name: Str) -> Text { @attributes.get(name) else "" }

pub fn Tag.number(self, name: Str) -> F64 { @attribute(name).to_float() else panic("no {name}") }

// All that's written on a sheet or a panel.
pub fn words(svg: Str) -> List<Text> {
  tags(svg).filter(tag => tag.name == "text").map(tag => tag.text)
}

fn is_table_row(line: Str) -> Bool { line.contains("text-anchor='end'") }

// The cells of the table, from its headings down. Each row is on a line of its own. On the paper,
// it has to be below the one before, with each cell under its heading.
pub fn table_rows(svg: Str) -> List<List<Text>> {
  rows = svg.lines()
    .filter(line => is_table_row(line))
    .map(line => tags(line).filter(tag => tag.name == "text"))
  for i, row in rows {
    lefts = row.map(cell => cell.number("x"))
    expect lefts == rows[0].map(heading => heading.number("x"))
    for j in 1..row.size {
      expect lefts[j] >= lefts[j - 1] + 20.0 and row[j].number("y") == row[0].number("y")
    }

    if i > 0 {
      expect row[0].number("y") >= rows[i - 1][0].number("y") + 4.0
    }
  }

  rows.map(row => row.map(cell => cell.text))
}

pub fn sheet_table(svg: Str) -> Table { Table.of(table_rows(svg)) }

// A sheet's lines, with the gardens' figures cut from the columns that have these headings.
pub fn without_figures(svg: Str, headings: [Str]) -> List<Text> {
  columns = sheet_table(svg).headings
  svg.lines().map(line => {
    if not is_table_row(line) or words(line) == columns { return Text(line) }
    var cells = line.split_text("</text>").map(cell => Text(cell))
    for i, column in columns {
      if headings.has(column) { cells[i] = "" }
    }

    cells.join("</text>")
  })
}

// The drawings in a sheet's three panels.
pub fn panels(svg: Str) -> List<Str> {
  svg.split_text("<svg x=").list()[1..].map(part => part.cut_text("</svg>").0)
}

// A point on the paper, in millimetres. y runs down.
pub data Spot { x: F64, y: F64 }

// The corners of each of a path's shapes.
pub fn Tag.shapes(self) -> List<List<Spot>> {
  @attribute("d").split('M').list()[1..].map(shape => {
    shape.trim_suffix("Z").split('L').map(corner => {
      [x, y] = corner.words().filter_map(word => word.to_float()) else panic("it's two numbers")
      Spot { x, y }
    })
  })
}

// Where a group's `translate` moves what's in it.
pub fn Tag.offset(self) -> Spot {
  transform = @attribute("transform")
  numbers = transform.strip_prefix("translate(") else return Spot { x: 0.0, y: 0.0 }
  [x, y] = numbers.trim_suffix(")").words().filter_map(word => word.to_float())
    else panic("it's two numbers")
  Spot { x, y }
}

// A building's name or a garden's number. `patch` is the rectangle or disc behind its letters.
pub data Label { centre: Spot, patch: Tag, letters: Tag }

// All that's written on a panel. Each is a group that's moved into place.
pub fn labels(panel: Str) -> List<Label> {
  all = tags(panel)
  var found = List<Label>()
  for at, letters in all {
    if letters.name != "text" { continue }
    [.., group, patch] = all[..at] else panic("a label is a group that starts with a patch")
    found.push(Label { centre: group.offset(), patch, letters })
  }

  found
}

// The paths that are drawn as lines of this colour.
pub fn lines_in(panel: Str, colour: Str) -> List<Tag> {
  tags(panel).filter(tag => tag.name == "path" and tag.attribute("stroke") == colour)
}

// The first path that's filled with this colour.
pub fn path(svg: Str, colour: Str) -> Tag {
  tags(svg).first_where(tag => tag.name == "path" and tag.attribute("fill") == colour)
    else panic("no path is {colour}")
}

// The mark that the key puts beside this label.
pub fn key_mark(svg: Str, label: Str) -> Tag {
  all = tags(svg)
  at = all.find_where(
    tag => tag.text == label and tag.attribute("font-size") == "" and tag.attributes.has("x")
  ) else panic("the key has no {label}")
  all[at - 1]
}

pub fn key_colour(svg: Str, label: Str) -> Text { key_mark(svg, label).attribute("fill") }

// The n of the label "Scale 1:n".
pub fn printed_scale(svg: Str) -> F64 {
  (svg.cut_text(">Scale 1:").1 else "").cut('<').0.to_float() else panic("the sheet has no scale")
}

// SVG fills a spot unless the shapes wind around it as often one way as the other.
pub fn is_filled(shapes: [List<Spot>], spot: Spot) -> Bool {
  var turns = 0
  for shape in shapes {
    for i, a in shape {
      b = shape[(i + 1) % shape.size]
      if (a.y <= spot.y) == (b.y <= spot.y) { continue }
      if a.x + (spot.y - a.y) / (b.y - a.y) * (b.x - a.x) > spot.x {
        turns += if b.y > a.y { 1 } else { -1 }
      }
    }
  }

  turns != 0
}

// The colour that a viewer shows at each of these spots of a panel. Lines, letters and the
// see-through discs behind the gardens' numbers are left out.
pub fn colours_at(panel: Str, spots: [Spot]) -> List<Text> {
  expect not panel.contains("-rule")
  var colours = List.filled(spots.size, Text(""))
  var clips = Map<Text, List<List<Spot>>>(), clip: List<List<Spot>>? = none
  all = tags(panel)
  for at, tag in all {
    match tag.name {
      "clipPath" => clips["url(#{tag.attribute("id")})"] = all[at + 1].shapes()
      "g" => clip = clips.get(tag.attribute("clip-path"))
      "/g" => clip = none
      "rect" if tag.attributes.has("x") => {
        offset = all[at - 1].offset()
        left = offset.x + tag.number("x")
        top = offset.y + tag.number("y")
        right = left + tag.number("width")
        bottom = top + tag.number("height")
        for i, spot in spots {
          if left < spot.x < right and top < spot.y < bottom { colours[i] = tag.attribute("fill") }
        }
      }
      "path" if tag.attribute("fill").starts_with("#") => {
        shapes = tag.shapes()
        for i, spot in spots {
          if clip is some(window) and not is_filled(window, spot) { continue }
          if is_filled(shapes, spot) { colours[i] = tag.attribute("fill") }
        }
      }
      else => {}
    }
  }

  colours
}

// The lines of a sheet's title, which are all that's written before its heading.
pub fn title_lines(svg: Str) -> List<Tag> {
  texts = tags(svg).filter(tag => tag.name == "text")
  heading = texts.find_where(tag => tag.attribute("font-size") == "7") else panic("no heading")
  copy texts[..heading]
}

// The size of a text that doesn't give its own.
const font_size = 3.2

pub data Extent { left: F64, right: F64 }

pub fn Tag.text_width(self, lettering: Lettering) -> F64 {
  size = if @attributes.has("font-size") { @number("font-size") } else { font_size }
  helvetica.width(@text.replace("&amp;", "&"), lettering, size)
}

// The furthest that a text that has an x can reach on the paper.
pub fn Tag.extent(self, lettering: Lettering) -> Extent {
  width = @text_width(lettering)
  left = match @attribute("text-anchor") {
    "end" => @number("x") - width
    "middle" => @number("x") - width / 2.0
    else => @number("x")
  }

  Extent { left, right: left + width }
}

// Every tag from a sheet's heading on, as it would be if all of that were moved up the paper.
pub fn below_title(svg: Str, raised_by: F64 = 0.0) -> List<Tag> {
  all = tags(svg)
  heading = all.find_where(tag => tag.attribute("font-size") == "7") else panic("no heading")
  var found = copy all[heading..]
  var group_end = ""  // What's in a panel or a moved group goes with it.
  for edit tag in found {
    if group_end != "" {
      if tag.name == group_end { group_end = "" }
    } else if tag.attributes.has("y") {
      tag.attributes["y"] = (tag.number("y") - raised_by).to_fixed(3)
      if tag.name == "svg" { group_end = "/svg" }
    } else if tag.name == "g" and tag.attributes.has("transform") {
      tag.attributes["transform"] = "translate({tag.offset().x} {tag.offset().y - raised_by})"
      group_end = "/g"
    } else if tag.name == "path" {
      [left, y, right] = tag.attribute("d").split_in(ascii_set("M H")).filter_map(n => n.to_float())
        else panic("it's a level line")
      tag.attributes["d"] = "M{left} {(y - raised_by).to_fixed(3)}H{right}"
    }
  }

  found
}
