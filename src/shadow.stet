// The shadows that buildings and fences cast on level ground.
import ./geometry { Point, Polygon }
import ./sun

// In millimetres above the ground.
pub type Height = Int where 0 <= it <= 1_000_000

// The roof slopes up from the eaves to this line. If both ends are the same, it's a pyramid.
pub data Ridge { from: Point, to: Point, height: Height }

// A building with a ridge has a convex footprint. One without has a flat roof at its eaves.
pub data Building {
  name: Text = "",
  footprint: Polygon,
  eaves: Height,
  ridge: Ridge? = none,
  is_demolished: Bool = false,
}

pub data Fence { line: List<Point>, height: Height, is_demolished: Bool = false }

// How far a shadow falls across the plan for each millimetre of height, in micrometres. Rounding
// the direction once, and not each corner of each shadow, keeps a hidden wall's shadow exactly
// inside the shadow that hides it.
pub data Reach { x: Int, y: Int }

// The ground that any of these anticlockwise polygons covers. They may overlap.
pub type Shadow = List<Polygon>

// The sun counts as up once its whole disc has cleared the horizon, at this many degrees.
pub const sunrise_altitude = 0.27

// `north` is the direction of true north, in degrees clockwise from the top of the plan.
pub fn Reach.of(position: sun.Position, north: F64) -> Reach {
  require position.altitude >= sunrise_altitude

  length = F64(geometry.millimetre) / position.altitude.to_radians().tan()
  bearing = (position.azimuth + north).to_radians()
  Reach { x: nearest(-length * bearing.sin()), y: nearest(-length * bearing.cos()) }
}

fn nearest(length: F64) -> Int {
  length.round().to_int() else panic("the sun is above the horizon")
}

// Where the shadow of a point at this height lands.
fn Reach.project(self, point: Point, height: Height) -> Point {
  Point { x: point.x + @x * height, y: point.y + @y * height }
}

fn add_wall(edit shadow: Shadow, from: Point, to: Point, height: Height, reach: Reach) {
  corners = [from, to, reach.project(from, height), reach.project(to, height)]

  // A wall that's edge-on to the sun casts nothing.
  if geometry.convex_hull(corners) is some(polygon) { shadow.push(polygon) }
}

fn add_building(edit shadow: Shadow, building: Building, reach: Reach) {
  if building.ridge is some(ridge) {
    // The shadow of a convex solid is the hull of its corners' shadows.
    corners = building.footprint
      + building.footprint.map(corner => reach.project(corner, building.eaves))
      + [reach.project(ridge.from, ridge.height), reach.project(ridge.to, ridge.height)]
    shadow.push(geometry.convex_hull(corners) else panic("a footprint encloses some ground"))
  } else {
    // A line from outside that meets a flat roof has passed through a wall first.
    shadow.push(geometry.anticlockwise(building.footprint))
    for (from, to) in geometry.edges(building.footprint) {
      add_wall(edit shadow, from, to, building.eaves, reach)
    }
  }
}

// The shadow includes the ground that the buildings stand on.
pub fn cast(buildings: [Building], fences: [Fence], reach: Reach) -> Shadow {
  var shadow = List<Polygon>()
  for building in buildings { add_building(edit shadow, building, reach) }
  for fence in fences {
    for i in 1..fence.line.size {
      add_wall(edit shadow, fence.line[i - 1], fence.line[i], fence.height, reach)
    }
  }

  shadow
}
