// Turns the outlines and heights that the officer measured, in metres, into buildings, fences and
// gardens. It refuses those that couldn't be built or sampled.
import json { Json }
import ./geometry { Bounds, Point, Polygon, millimetre }
import ./grid { Grid }
import ./shadow { Building, Fence, Height, Ridge }
import ./site { Garden, SquareSide }

// The National Grid's northings end at 1,300 km, beyond Shetland.
type Coordinate = F64 where -1.3e6 <= it <= 1.3e6, "must be from -1,300,000 to 1,300,000 metres"
type Metres = F64 where 0.0 < it <= 1000.0, "must be above 0 and at most 1,000 metres"

pub type Corner = (Coordinate, Coordinate)

pub type Name = Text
  where not it.chars.any(c => c.is_unsafe_to_print()),
    "can't have line breaks or control characters"

pub data BuildingEntry {
  name: Name = "",
  footprint: List<Corner>,
  eaves: Metres,
  ridge: Metres? = none,
  ridge_line: (Corner, Corner)? = none,
}

pub data FenceEntry { line: List<Corner>, height: Metres }
pub data GardenEntry { name: Name, outline: List<Corner> }

BuildingEntry is Json
FenceEntry is Json
GardenEntry is Json

// `place` is a path in the site file, such as buildings[2].ridge.
pub data Mistake { place: Text, reason: Text }

// How far a measured corner or ridge may be from where it would ideally be.
const tolerance = 50.0 * F64(millimetre)

fn millimetres(metres: F64) -> Int {
  (metres * 1000.0).round().to_int() else panic("lengths are checked as they're read")
}

fn height(metres: Metres) -> Height { millimetres(metres) }

fn point(corner: Corner) -> Point {
  Point { x: millimetres(corner.0) * millimetre, y: millimetres(corner.1) * millimetre }
}

fn distinct_points(corners: [Corner]) -> List<Point> {
  var points = corners.map(point)
  points.dedup()
  points
}

pub fn outline(corners: [Corner], place: Str) -> Polygon {
  var points = distinct_points(corners)

  // Mapping software repeats the first corner at the end.
  if points.first() == points.last() { _ = points.pop() }
  polygon = Polygon.of(points) else fail Mistake { place, reason: "needs at least three corners" }
  if not geometry.is_simple(polygon) {
    fail Mistake { place, reason: "crosses or touches itself; list the corners in order" }
  }

  polygon
}

pub fn fence(entry: FenceEntry, place: Str) -> Fence {
  line = distinct_points(entry.line)
  if line.size < 2 {
    fail Mistake { place: "{place}.line", reason: "needs at least two points" }
  }

  Fence { line, height: height(entry.height) }
}

pub fn building(entry: BuildingEntry, place: Str) -> Building {
  footprint = outline(entry.footprint, "{place}.footprint")
  Building {
    name: entry.name,
    footprint,
    eaves: height(entry.eaves),
    ridge: ridge(entry, footprint, place),
  }
}

fn ridge(entry: BuildingEntry, footprint: Polygon, place: Str) -> Ridge? {
  top = entry.ridge else {
    if entry.ridge_line is none { return none }
    fail Mistake { place: "{place}.ridge", reason: "is needed with a ridge_line" }
  }

  if top < entry.eaves {
    fail Mistake { place: "{place}.ridge", reason: "is below the eaves" }
  }

  if top == entry.eaves { return none }

  hull = geometry.convex_hull(footprint) else panic("a simple outline encloses some ground")
  if geometry.deepest_dent(footprint, hull) > tolerance {
    fail Mistake {
      place: "{place}.footprint",
      reason: "has an inward corner, so one ridge can't roof it; enter each wing as a building",
    }
  }

  (from, to) = ridge_line(entry, footprint, place)
  if [from, to].any(end => geometry.distance_outside(hull, end) > tolerance) {
    fail Mistake { place: "{place}.ridge_line", reason: "goes outside the footprint" }
  }

  Ridge { from, to, height: height(top) }
}

// Unless it's given, the ridge runs from gable to gable, alongside the first wall.
fn ridge_line(entry: BuildingEntry, footprint: Polygon, place: Str) -> (Point, Point) {
  if entry.ridge_line is some((from, to)) { return (point(from), point(to)) }
  [a, b, c, d] = footprint else fail Mistake {
    place: "{place}.ridge_line",
    reason: "is needed unless the footprint has four corners",
  }

  (geometry.midpoint(d, a), geometry.midpoint(b, c))
}

pub fn gardens(entries: [GardenEntry], square: SquareSide) -> List<Garden> {
  if entries.is_empty() { fail Mistake { place: "gardens", reason: "needs a garden" } }
  var found = List<Garden>()
  for i, entry in entries {
    place = "gardens[{i}].name"
    if entry.name.is_blank() { fail Mistake { place, reason: "can't be blank" } }
    if found.any(other => other.name == entry.name) {
      fail Mistake { place, reason: "is used twice" }
    }

    found.push(garden(entry, square, "gardens[{i}].outline"))
  }

  found
}

// An outline that was entered in millimetres would otherwise use up the machine's memory.
const max_squares = 10_000_000

fn garden(entry: GardenEntry, square: SquareSide, place: Str) -> Garden {
  boundary = outline(entry.outline, place)
  side = square.units * 10 * millimetre
  bounds = Bounds.around(boundary)
  if bounds.width().ceil_div(side) * bounds.height().ceil_div(side) > max_squares {
    fail Mistake {
      place,
      reason: "spans over {max_squares.with_commas()} squares; check that it's in metres, or set a larger square",
    }
  }

  grid = Grid.new(boundary, side)
  if grid.size == 0 {
    fail Mistake { place, reason: "holds no sample square; set a smaller square" }
  }

  Garden { name: entry.name, outline: boundary, grid }
}
