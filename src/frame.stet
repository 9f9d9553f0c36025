// Places the site on paper. A frame depends only on the site, so all of its plans match.
import ./geometry { Bounds, Point, Polygon, millimetre }
import ./site { Site }

// The size of one plan, and the space that's kept clear around the site, in millimetres of paper.
pub const panel_width = 128
pub const panel_height = 180
const border = 3

// The scale is 1 to `scale`.
pub data Frame { centre: Point, scale: Int }

// The scales on a surveyor's rule.
const standard_scales = [50, 100, 200, 250, 500, 1000, 1250, 2500, 5000]
const readable_scale = 250

fn fits(bounds: Bounds, scale: Int) -> Bool {
  bounds.width() <= (panel_width - 2 * border) * millimetre * scale
    and bounds.height() <= (panel_height - 2 * border) * millimetre * scale
}

fn choose_scale(bounds: Bounds) -> Int {
  claim fits(bounds, result)

  for scale in standard_scales {
    if fits(bounds, scale) { return scale }
  }

  var scale = 10_000
  while not fits(bounds, scale) { scale *= 2 }
  scale
}

// Shows all of the gardens and the extension. It shows everything else too, unless that would make
// them too small to read.
pub fn Frame.of(site: Site) -> Frame {
  var points = List<Point>()
  for garden in site.gardens { points.extend(garden.outline) }
  for building in site.extension { points.extend(building.footprint) }
  subject = Bounds.around(points)

  for building in site.buildings { points.extend(building.footprint) }
  for fence in site.fences { points.extend(fence.line) }
  everything = Bounds.around(points)

  scale = min(choose_scale(everything), max(choose_scale(subject), readable_scale))
  Frame {
    centre: if fits(everything, scale) { everything.centre() } else { subject.centre() },
    scale,
  }
}

// Converts a length on the ground to millimetres of paper.
pub fn Frame.length(self, micrometres: Int) -> F64 { F64(micrometres) / F64(@scale * millimetre) }

// From the panel's top left corner. On paper, y runs down.
pub fn Frame.x(self, point: Point) -> F64 { F64(panel_width) / 2.0 + @length(point.x - @centre.x) }
pub fn Frame.y(self, point: Point) -> F64 { F64(panel_height) / 2.0 - @length(point.y - @centre.y) }

// A length on paper, as it's written in SVG.
pub fn number(millimetres: F64) -> Text { millimetres.to_fixed(3).without_trailing_zeros() }

// SVG path data for an open line.
pub fn Frame.line(self, points: [Point]) -> Text {
  "M" + points.map(point => "{number(@x(point))} {number(@y(point))}").join("L")
}

// SVG path data for closed shapes. If they all run the same way round, filling it gives their
// union.
pub fn Frame.shapes(self, polygons: [Polygon]) -> Text {
  polygons.map(polygon => @line(polygon) + "Z").join("")
}
