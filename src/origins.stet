// Refuses a site whose parts were measured from different origins.
import ./geometry { Point, metre }
import ./site { Site }
import ./survey { Mistake }

// In metres. Anything further off was surely measured from another origin.
const max_distance = 10_000

// Whether the points are all within 10 km of the first garden's first corner, both in x and in y.
spec fn is_on_site(site: Site, points: [Point]) -> Bool {
  site.gardens.size > 0 and every point in points {
    (point.x - site.gardens[0].outline[0].x).abs() <= 10_000 * metre
      and (point.y - site.gardens[0].outline[0].y).abs() <= 10_000 * metre
  }
}

pub spec fn has_one_origin(site: Site) -> Bool {
  (every building in site.buildings { is_on_site(site, building.footprint) })
    and (every building in site.extension { is_on_site(site, building.footprint) })
    and (every fence in site.fences { is_on_site(site, fence.line) })
    and (every fence in site.new_fences { is_on_site(site, fence.line) })
    and (every plot in site.gardens { is_on_site(site, plot.outline) })
}

pub fn check(site: Site) {
  claim if succeeds { has_one_origin(site) }

  corner = site.gardens[0].outline[0]
  for i, building in site.buildings { check_near(corner, building.footprint, "buildings[{i}]") }
  for i, building in site.extension { check_near(corner, building.footprint, "extension[{i}]") }
  for i, fence in site.fences { check_near(corner, fence.line, "fences[{i}]") }
  for i, fence in site.new_fences { check_near(corner, fence.line, "new_fences[{i}]") }
  for i, plot in site.gardens { check_near(corner, plot.outline, "gardens[{i}]") }
}

fn check_near(corner: Point, points: [Point], place: Str) {
  for point in points {
    if max((point.x - corner.x).abs(), (point.y - corner.y).abs()) > max_distance * metre {
      fail Mistake {
        place,
        reason: "has a point over {max_distance.with_commas()} metres in x or y from the first garden's first corner; measure everything from one origin",
      }
    }
  }
}
