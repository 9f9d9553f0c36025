// Draws the existing and proposed plans, and the difference between them.
import markup
import ./exposure { Exposure }
import ./frame { Frame, number }
import ./geometry { Bounds, Point, Polygon }
import ./numbering
import ./shadow { Building, Fence }
import ./sheet { Panel, Sheet, Swatch, ink }
import ./site { Site }
import ./study { Day, Hour, Scene }
import ./tables
import ./wording

const ground: Str = "#faf8f2"
const lawn: Str = "#cfe6b0"
const sunlit: Str = "#ffe17a"
const shade: Str = "#8e9bb0"
const old_shade: Str = "#ccd2dc"
const new_shade: Str = "#e0531a"
const new_shade_elsewhere: Str = "#f7cdb4"
const new_sun: Str = "#3cd2e6"
const roof: Str = "#e4ddd0"
const new_roof: Str = "#d5b8e6"
const timber: Str = "#6b4420"
const new_timber: Str = "#a64ce0"
const demolition: Str = "#a50021"

// The three plans on a sheet, from left to right.
table Plan   | heading: Str | is_after_works: Bool {
  existing   | "Existing"   | false
  proposed   | "Proposed"   | true
  difference | "New shade"  | true
}

// Draws a site's sheets. They all share its frame and the places of its gardens' numbers, which can
// take a long search to find.
pub type Plotter { site: read Site, view: Frame, numbers: List<Point> }

pub fn Plotter.new(site: Site) -> Plotter {
  view = Frame.of(site)
  Plotter { site, view, numbers: numbering.places(site, view) }
}

fn fill(view: Frame, polygons: [Polygon], colour: Str) -> Html {
  "<path d='{view.shapes(polygons)}' fill='{colour}'/>\n"
}

fn garden_outlines(site: Site) -> List<Polygon> {
  site.gardens.map(garden => geometry.anticlockwise(garden.outline))
}

fn building(view: Frame, shown: Building, colour: Str) -> Html {
  ridge = if shown.ridge is some(top) { view.line([top.from, top.to]) } else { "" }
  """
    <path d="{view.line(shown.footprint)}Z" fill="{colour}" stroke="{ink}" stroke-width="0.35"/>
    <path d="{ridge}" stroke="#8a8378" stroke-width="0.3" stroke-linecap="round"/>
    {building_name(view, shown, colour)}
    """
}

// In tenths of a millimetre. Each is the widest of its group in Helvetica and Arial, rounded up.
table letter_width(letter: Char) -> Int {
  ' ' or '.' or 'f' or 'i' or 'j' or 'l' or 'r' or 't' or 'I' => 11
  'm' or 'w' or 'M' or 'W' => 33
  'a'..='z' or '0'..='9'   => 18
  'A'..='Z'                => 25
  else                     => 33
}

// In millimetres of paper. Narrow letters can make up for wide ones, but no name gets less room
// than ordinary small letters would, in case the viewer has a wider font.
fn name_width(name: Str) -> F64 {
  tenths = name.char_list().sum(letter => letter_width(letter))
  F64(max(tenths, name.char_count() * letter_width('n'))) / 10.0
}

// The name is left out if there's no room for it on the roof, where it can't hide a shadow.
fn building_name(view: Frame, shown: Building, colour: Str) -> Html {
  y = Bounds.around(shown.footprint).centre().y
  var left = 0, right = 0, crossings = List<Int>()
  geometry.each_span(shown.footprint, y, edit crossings, (from, to) => {
    if to - from > right - left {
      left = from
      right = to
    }
  })

  centre = Point { x: (left + right) / 2, y }
  text_width = name_width(shown.name)
  has_room = geometry.encloses(shown.footprint, view.under(centre, text_width + 4.0, 6.0))
  if shown.name.is_empty() or not has_room { return "" }
  """
    <g transform="translate({number(view.x(centre))} {number(view.y(centre))})"><rect x="{number(-text_width / 2.0)}" y="-1.8" width="{number(text_width)}" height="3.6" fill="{colour}"/><text y="1.1" text-anchor="middle">{shown.name}</text></g>

    """
}

fn garden_number(view: Frame, centre: Point, count: Int) -> Html {
  """
    <g transform="translate({number(view.x(centre))} {number(view.y(centre))})"><circle r="{number(numbering.radius)}" fill="#fff" fill-opacity="0.6" stroke="{ink}" stroke-width="{number(numbering.rim_width)}"/><text y="1.1" text-anchor="middle" font-weight="bold">{count}</text></g>

    """
}

// They're wider than old fences and go under them, so both show where they share a line.
fn Plotter.new_fences(self) -> Html {
  if @site.new_fences.is_empty() { return "" }
  lines = @site.new_fences.map(fence => @view.line(fence.line)).join("")
  "<path d='{lines}' fill='none' stroke='{new_timber}' stroke-width='1.4'/>\n"
}

fn Plotter.demolished(self) -> Html {
  walls = @site.demolished_buildings().map(shown => shown.footprint + [shown.footprint[0]])
  fences = @site.demolished_fences().map(fence => fence.line)

  // If a shared wall were drawn twice, one line's dashes could fill the other's gaps.
  lines = geometry.without_overlaps(walls + fences)
  sheet.dashed(lines.map(line => @view.line(line)).join(""), demolition)
}

fn Plotter.panels(self, shading: fn(Plan) -> List<Html>) -> List<Panel> {
  Plan.all.map(plan => Panel { heading: plan.heading, drawing: @draw(plan, shading(plan)) })
}

// Draws the site around `shading`, which lies on the ground under everything that's built.
fn Plotter.draw(self, plan: Plan, shading: [Html]) -> Html {
  gardens = garden_outlines(@site)
  built: List<Html> = if plan.is_after_works {
    [@new_fences(), standing(@view, @site.kept_buildings(), @site.kept_fences())]
      + @site.extension.map(shown => building(@view, shown, new_roof))
  } else {
    [standing(@view, @site.buildings, @site.fences)]
  }

  // This goes over whatever takes its place, and over the garden's outline that a fence follows.
  gone: Html = if plan.is_after_works and @site.has_demolition() { @demolished() } else { "" }
  numbers = List.filled_by(@numbers.size, i => garden_number(@view, @numbers[i], i + 1))
  """
    <rect width="{frame.panel_width}" height="{frame.panel_height}" fill="{ground}"/>
    {fill(@view, gardens, lawn)}{Html.join(shading)}{built}<path d="{@view.shapes(gardens)}" fill="none" stroke="#1d7a2e" stroke-width="0.35" stroke-dasharray="1.6 1"/>
    {gone}{numbers}
    """
}

fn standing(view: Frame, buildings: [Building], fences: [Fence]) -> Html {
  lines = fences.map(fence => view.line(fence.line)).join("")
  """
    <path d="{lines}" fill="none" stroke="{timber}" stroke-width="0.7"/>
    {buildings.map(shown => building(view, shown, roof))}
    """
}

// The part of the key that all of a site's sheets share.
fn site_key(site: Site) -> List<Swatch> {
  var key: List<Swatch> = [
    Swatch { colour: roof, label: "Existing building" },
    Swatch { colour: new_roof, label: "Extension" },
    Swatch { colour: timber, label: "Fence" },
  ]
  if not site.new_fences.is_empty() { key.push(Swatch { colour: new_timber, label: "New fence" }) }
  if site.has_demolition() {
    key.push(Swatch { colour: demolition, label: "Demolished", is_dashed: true })
    key.push(Swatch { colour: new_sun, label: "Newly sunny garden" })
  }

  key
}

// Shows just the part of the drawing that's inside the window.
fn clipped(view: Frame, id: Literal, window: [Polygon], drawing: Html) -> Html {
  """
    <clipPath id="{id}"><path d="{view.shapes(window)}"/></clipPath>
    <g clip-path="url(#{id})">{drawing}</g>

    """
}

// Ground that's shaded both times is painted last, which leaves just the changes showing.
fn Plotter.new_shade_layers(self, scene: Scene) -> List<Html> {
  gardens = garden_outlines(@site)
  var layers: List<Html> = [
    fill(@view, scene.added, new_shade_elsewhere),
    clipped(@view, "gardens", gardens, fill(@view, scene.added, new_shade)),
  ]
  if not scene.demolished.is_empty() {
    layers.push(clipped(@view, "gained", gardens, fill(@view, scene.demolished, new_sun)))
    layers.push(clipped(@view, "replaced", scene.added, fill(@view, scene.demolished, old_shade)))
  }

  layers.push(fill(@view, scene.kept, old_shade))
  layers
}

fn Plotter.shadows(self, plan: Plan, scene: Scene) -> List<Html> {
  match plan {
    :existing => [fill(@view, scene.kept + scene.demolished, shade)]
    :proposed => [fill(@view, scene.kept + scene.added, shade)]
    :difference => @new_shade_layers(scene)
  }
}

pub fn Plotter.hour_sheet(self, day: Day, hour: Hour) -> Text {
  scene = hour.scene
  key: List<Swatch> = [
    Swatch { colour: lawn, label: "Garden in sun" },
    Swatch { colour: shade, label: "Shadow" },
    Swatch { colour: old_shade, label: "Already shaded" },
    Swatch { colour: new_shade, label: "Newly shaded garden" },
    Swatch { colour: new_shade_elsewhere, label: "Other newly shaded ground" },
  ]
  columns = tables.hour_columns(@site)
  Sheet {
    heading: "Shadows at {wording.clock("%H:%M %Z", scene.moment)}, {wording.date(day.date)}",
    detail: "Sun {scene.sun.altitude.to_fixed(1)}° above the horizon, on a bearing of {scene.sun.azimuth.to_fixed(1)}°",
    panels: @panels(plan => @shadows(plan, scene)),
    key: key + site_key(@site),
    columns: columns.map(column => Text(column.heading)),
    rows: hour.gardens.map(counts => columns.map(column => column.cell(@site, counts))),
    notes: ["The table counts sample squares at this moment. {wording.method(@site)}"]
      + wording.further_notes(@site),
  }.svg(@site, @view)
}

// A square's colour on one of a day's plans.
fn square_colour(plan: Plan, kind: Exposure) -> Str {
  match plan {
    :existing => if kind.is_sunny_before { sunlit } else { shade }
    :proposed => if kind.is_sunny_after { sunlit } else { shade }
    :difference => match kind {
      :sunny => sunlit
      :newly_shaded => new_shade
      :still_shaded => old_shade
      :newly_sunny => new_sun
    }
  }
}

// Colours the sample squares on one of a day's plans. Each garden is painted whole, over the larger
// ones, so where their squares overlap, the same one is on top in all three plans.
fn Plotter.squares(self, plan: Plan, day: Day) -> List<Html> {
  var layers = List<Html>()
  for i in @site.gardens_by_size().reversed() {
    found = day.gardens[i].squares
    for colour, kinds in Exposure.all.group_by(kind => Text(square_colour(plan, kind))) {
      patches = @site.gardens[i].grid.patches(square => kinds.has(found[square]))
      if not patches.is_empty() { layers.push(fill(@view, patches, colour)) }
    }
  }

  layers
}

// Shows the very squares that the table counts.
pub fn Plotter.day_sheet(self, day: Day) -> Text {
  key: List<Swatch> = [
    Swatch { colour: sunlit, label: "At least {wording.sun_hours(@site)}" },
    Swatch { colour: shade, label: "Less than {wording.sun_hours(@site)}" },
    Swatch { colour: old_shade, label: "Already had less" },
    Swatch { colour: new_shade, label: "Less because of the extension" },
  ]
  columns = tables.columns(@site).filter(column => column is not :garden)
  Sheet {
    heading: "Gardens with {wording.sun_hours(@site)}, {wording.date(day.date)}",
    detail: "Over the whole day",
    panels: @panels(plan => @squares(plan, day)),
    key: key + site_key(@site),
    columns: columns.map(column => Text("{column.group} {column.heading}".trim())),
    rows: tables.garden_rows(@site, day, columns),
    notes: [wording.rule(@site), wording.method(@site)] + wording.further_notes(@site),
  }.svg(@site, @view)
}
