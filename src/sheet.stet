// Lays out an A3 sheet in SVG: three plans side by side, a key, a scale bar, a north arrow and a
// table. One SVG unit is a millimetre of paper.
import markup
import unicode
import unicode/wrapping
import ./frame { Frame, number, panel_height, panel_width }
import ./geometry { metre }
import ./site { Site }

pub data Panel { heading: Text, drawing: Html }

// A line of the key.
pub data Swatch { colour: Text, label: Text, is_dashed: Bool = false }

pub data Sheet {
  heading: Text,
  detail: Text,
  panels: List<Panel>,
  key: List<Swatch>,
  columns: List<Text>,     // The table's headings, after the gardens' names.
  rows: List<List<Text>>,  // One for each garden.
  notes: List<Text>,
}

pub const ink: Str = "#22262b"

const width = 420
const a3_height = 297
const margin = 12
const right = width - margin
const panel_gap = 6
const title_top = 16
const line_height = 5
const key_columns = 4

// The table's first column has room for a garden's number, and a name of this many characters.
const garden_column_width = 92
const name_length = 42

// The other columns share the rest equally, if that leaves room for the widest heading, which is
// "% sunny before", and a gap. It does for a day's 11 columns, but not once "Newly sunny" is added.
const min_equal_column_width = 27
const max_equal_columns = (right - margin - garden_column_width) / min_equal_column_width

// In characters. However short its heading, a column has room for a result such as "no threshold".
const min_column_length = 12

// A line has room for this many characters that are about as wide as a W, the widest letter.
const title_length = 100

pub fn Sheet.svg(self, site: Site, view: Frame) -> Text {
  title = title_lines(site.title)
  heading_top = title_top + (title.size - 1) * line_height + 9
  panel_top = heading_top + 12
  key_top = panel_top + panel_height + 5
  table_top = key_top + @key.size.ceil_div(key_columns) * line_height + 7
  notes_top = table_top + (@rows.size + 1) * line_height + 3

  // With many gardens or a long title, the sheet is longer than A3. The plans keep their scale.
  height = max(a3_height, notes_top + (@notes.size - 1) * line_height + margin)
  titles: List<Html> = List.filled_by(title.size, i => {
    """
      <text x="{margin}" y="{title_top + i * line_height}" font-size="4.2">{title[i]}</text>

      """
  })

  panels = List.filled_by(@panels.size, i => {
    panel(@panels[i], margin + i * (panel_width + panel_gap), panel_top)
  })

  notes: List<Html> = List.filled_by(@notes.size, i => {
    "<text x='{margin}' y='{notes_top + i * line_height}' fill='#555c64'>{@notes[i]}</text>\n"
  })

  page: Html = """
    <svg xmlns="http://www.w3.org/2000/svg" width="{width}mm" height="{height}mm" viewBox="0 0 {width} {height}" font-family="Helvetica, Arial, sans-serif" font-size="3.2" fill="{ink}">
    <title>{site.title}: {@heading}</title>
    <rect width="{width}" height="{height}" fill="#fff"/>
    {titles}<text x="{margin}" y="{heading_top}" font-size="7" font-weight="bold">{@heading}</text>
    <text x="{right}" y="{heading_top}" font-size="4.2" text-anchor="end">{@detail}</text>
    {panels}{key(@key, key_top)}{scale_bar(view, key_top)}{north_arrow(site.north, key_top)}{@table(site, table_top)}{notes}</svg>

    """
  page.xml()
}

// A title that fits on one line is left just as it was typed.
fn title_lines(title: Str) -> List<Text> {
  if unicode.grapheme_count(title) <= title_length { return [title] }
  pieces = title.words().list().flat_map(word => pieces_of(word))
  wrapping.at_spaces(pieces.join(" "), F64(title_length), word => F64(unicode.grapheme_count(word)))
}

// Cuts a word that's too long for a line. Each piece but the last fills one, so no two share a
// line.
fn pieces_of(word: Str) -> List<Text> {
  unicode.graphemes(word).list().chunks(title_length).map(letters => letters.join(""))
}

// The inner <svg> cuts off the shadows that run out of the panel.
fn panel(shown: Panel, left: Int, panel_top: Int) -> Html {
  """
    <text x="{left}" y="{panel_top - 2}" font-size="4.2" font-weight="bold">{shown.heading}</text>
    <svg x="{left}" y="{panel_top}" width="{panel_width}" height="{panel_height}">
    {shown.drawing}</svg>
    <rect x="{left}" y="{panel_top}" width="{panel_width}" height="{panel_height}" fill="none" stroke="{ink}" stroke-width="0.25"/>

    """
}

fn key(swatches: [Swatch], key_top: Int) -> List<Html> {
  List.filled_by(swatches.size, i => {
    left = margin + i % key_columns * 67
    top = key_top + i / key_columns * line_height
    """
      {swatches[i].sample(left, top)}
      <text x="{left + 8}" y="{top + 3}">{swatches[i].label}</text>

      """
  })
}

fn Swatch.sample(self, left: Int, top: Int) -> Html {
  if @is_dashed { return dashed("M{left} {top + 2}H{left + 6}", @colour) }
  """
    <rect x="{left}" y="{top}" width="6" height="3.4" fill="{@colour}" stroke="{ink}" stroke-width="0.15"/>
    """
}

// Each dash has a white edge, so that it stands out on any wall, fence or shade.
pub fn dashed(path: Str, colour: Str) -> Html {
  """
    <path d="{path}" fill="none" stroke="#fff" stroke-width="0.9" stroke-dasharray="2.2 1.6"/>
    <path d="{path}" fill="none" stroke="{colour}" stroke-width="0.55" stroke-dasharray="2.2 1.6"/>

    """
}

// The bar has five steps, each the longest round number of metres that's at most 12 mm on paper.
fn metres_per_step(view: Frame) -> F64 {
  var step = 0.1
  for power in 0..7 {
    for tenths in [2, 5, 10] {
      metres = F64(tenths * 10.pow(power)) / 10.0
      if metres * view.length(metre) <= 12.0 { step = metres }
    }
  }

  step
}

fn scale_bar(view: Frame, key_top: Int) -> Html {
  left = margin + 2 * (panel_width + panel_gap)
  metres = metres_per_step(view)
  step = metres * view.length(metre)
  steps: List<Html> = List.filled_by(5, i => {
    fill = if i % 2 == 0 { ink } else { "#fff" }
    "<rect x='{number(F64(left) + F64(i) * step)}' y='{key_top}' width='{number(step)}' height='2' fill='{fill}'/>"
  })

  """
    <g stroke="{ink}" stroke-width="0.2">{steps}</g>
    <text x="{left}" y="{key_top + 6}" text-anchor="middle">0</text>
    <text x="{number(F64(left) + 5.0 * step)}" y="{key_top + 6}" text-anchor="middle">{number(5.0 * metres)} m</text>
    <text x="{left + 66}" y="{key_top + 2}" font-weight="bold">Scale 1:{view.scale}</text>
    <text x="{left + 66}" y="{key_top + 6}">printed at 100%</text>

    """
}

fn north_arrow(bearing: F64, key_top: Int) -> Html {
  x = 6.3 * bearing.to_radians().sin()
  y = 1.1 - 6.3 * bearing.to_radians().cos()
  """
    <g transform="translate({right - 10} {key_top + 6})">
    <circle r="4" fill="none" stroke="{ink}" stroke-width="0.2"/>
    <path d="M0 -4L1.8 3.2L0 1.8L-1.8 3.2Z" transform="rotate({number(bearing)})"/>
    <text x="{number(x)}" y="{number(y)}" font-weight="bold" text-anchor="middle">N</text>
    </g>

    """
}

// A long name would run into the figures. The garden's number still identifies it.
fn shortened(name: Str) -> Text {
  if name.char_count() <= name_length { return name }
  var short = ""
  for character in name.char_list()[..name_length - 1] { short.push_char(character) }
  short + "…"
}

// Where each column ends. If equal columns would be too narrow for the longer headings, those get
// more of the room.
fn column_ends(headings: [Text]) -> List<Int> {
  shares: List<Int> = headings.map(heading => {
    if headings.size <= max_equal_columns {
      1
    } else {
      max(heading.char_count(), min_column_length)
    }
  })

  left = margin + garden_column_width
  List.filled_by(shares.size, i => left + shares[..i + 1].sum() * (right - left) / shares.sum())
}

fn Sheet.table(self, site: Site, table_top: Int) -> Html {
  ends = column_ends(@columns)
  rows = List.filled_by(@rows.size, i => {
    name = "({i + 1}) {shortened(site.gardens[i].name)}"
    row(name, @rows[i], ends, table_top + (i + 1) * line_height)
  })

  """
    <g font-weight="bold">{row("Garden", @columns, ends, table_top)}</g>
    <path d="M{margin} {table_top}.9H{right}" stroke="{ink}" stroke-width="0.2"/>
    {rows}
    """
}

fn row(name: Str, cells: [Text], ends: [Int], y: Int) -> Html {
  figures: List<Html> = List.filled_by(cells.size, i => {
    "<text x='{ends[i]}' y='{y}' text-anchor='end'>{cells[i]}</text>"
  })

  "<text x='{margin}' y='{y}'>{name}</text>{figures}\n"
}
