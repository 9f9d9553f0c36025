// Places the site on paper. A frame depends only on the site, so all of its plans match.
import ./geometry { Bounds, Point, Polygon, millimetre }
import ./site { Site }

// The size of one plan, and the space that's kept clear around the site, in millimetres of paper.
pub const panel_width = 128
pub const panel_height = 180
const border = 3

// The scale is 1 to `scale`.
pub data Frame { centre: Point, scale: Int }

// The scales on a surveyor's rule.
const standard_scales = [50, 100, 200, 250, 500, 1000, 1250, 2500, 5000]
const readable_scale = 250

fn fits(bounds: Bounds, scale: Int) -> Bool {
  bounds.width() <= (panel_width - 2 * border) * millimetre * scale
    and bounds.height() <= (panel_height - 2 * border) * millimetre * scale
}

fn choose_scale(bounds: Bounds) -> Int {
  claim fits(bounds, result)
  claim result >= 50

  // No larger standard scale would do.
  claim every scale in standard_scales {
    if scale < result { not fits(bounds, scale) }
  }

  for scale in standard_scales {
    if fits(bounds, scale) { return scale }
  }

  var scale = 10_000
  while not fits(bounds, scale) { scale *= 2 }
  scale
}

// Whether these points all land on a panel, whose middle shows the frame's centre.
spec fn shows(view: Frame, points: [Point]) -> Bool {
  every point in points {
    2 * (point.x - view.centre.x).abs() < panel_width * 1000 * view.scale
      and 2 * (point.y - view.centre.y).abs() < panel_height * 1000 * view.scale
  }
}

// Shows all of the gardens and the works. It shows everything else too, unless that would make
// them too small to read.
pub fn Frame.of(site: Site) -> Frame {
  claim every garden in site.gardens { shows(result, garden.outline) }
  claim every building in site.extension { shows(result, building.footprint) }
  claim every fence in site.new_fences { shows(result, fence.line) }
  claim every building in site.buildings {
    if building.is_demolished { shows(result, building.footprint) }
  }

  claim every fence in site.fences {
    if fence.is_demolished { shows(result, fence.line) }
  }

  needed = site.gardens.flat_map(garden => garden.outline)
    + site.extension.flat_map(building => building.footprint)
    + site.new_fences.flat_map(fence => fence.line)
    + site.demolished_buildings().flat_map(building => building.footprint)
    + site.demolished_fences().flat_map(fence => fence.line)
  others = site.buildings.flat_map(building => building.footprint)
    + site.fences.flat_map(fence => fence.line)
  Frame.around(needed, others)
}

fn Frame.around(needed: [Point], others: [Point]) -> Frame {
  claim shows(result, needed)

  subject = Bounds.around(needed)
  everything = Bounds.around(needed + others)
  scale = min(choose_scale(everything), max(choose_scale(subject), readable_scale))
  Frame {
    centre: if fits(everything, scale) { everything.centre() } else { subject.centre() },
    scale,
  }
}

// Converts a length on the ground to millimetres of paper.
pub fn Frame.length(self, micrometres: Int) -> F64 { F64(micrometres) / F64(@scale * millimetre) }

// The ground that a label hides. Its size is in millimetres of paper.
pub fn Frame.under(self, centre: Point, width: F64, height: F64) -> Bounds {
  across = @ground_length(width / 2.0)
  up = @ground_length(height / 2.0)
  Bounds {
    left: centre.x - across,
    bottom: centre.y - up,
    right: centre.x + across,
    top: centre.y + up,
  }
}

// Converts millimetres of paper to a length on the ground.
pub fn Frame.ground_length(self, millimetres: F64) -> Int {
  (millimetres * F64(@scale * millimetre)).round().to_int() else panic("it's the size of a label")
}

// From the panel's top left corner. On paper, y runs down.
pub fn Frame.x(self, point: Point) -> F64 { F64(panel_width) / 2.0 + @length(point.x - @centre.x) }
pub fn Frame.y(self, point: Point) -> F64 { F64(panel_height) / 2.0 - @length(point.y - @centre.y) }

// A length on paper, as it's written in SVG.
pub fn number(millimetres: F64) -> Text { millimetres.to_fixed(3).without_trailing_zeros() }

// SVG path data for an open line.
pub fn Frame.line(self, points: [Point]) -> Text {
  "M" + points.map(point => "{number(@x(point))} {number(@y(point))}").join("L")
}

// SVG path data for closed shapes. If they all run the same way round, filling it gives their
// union.
pub fn Frame.shapes(self, polygons: [Polygon]) -> Text {
  polygons.map(polygon => @line(polygon) + "Z").join("")
}
