// Points and polygons on the plan. Coordinates are whole micrometres, so every test here is exact:
// two shadows that share an edge leave no gap or sliver between them.

pub const millimetre = 1000
pub const metre = 1_000_000

// x runs to the right of the plan, and y runs up it.
pub data Point { x: Int, y: Int }

// The corners in order. The last one joins the first.
pub type Polygon = List<Point> where it.size >= 3

pub data Bounds { left: Int, bottom: Int, right: Int, top: Int }

pub spec fn Bounds.holds(self, points: [Point]) -> Bool {
  every point in points { @left <= point.x <= @right and @bottom <= point.y <= @top }
}

pub fn Bounds.around(points: [Point]) -> Bounds {
  require not points.is_empty()

  claim result.holds(points)

  first = points[0]
  var bounds = Bounds { left: first.x, bottom: first.y, right: first.x, top: first.y }
  for point in points {
    bounds.left = min(bounds.left, point.x)
    bounds.bottom = min(bounds.bottom, point.y)
    bounds.right = max(bounds.right, point.x)
    bounds.top = max(bounds.top, point.y)
  }

  bounds
}

pub fn Bounds.width(self) -> Int { @right - @left }
pub fn Bounds.height(self) -> Int { @top - @bottom }

pub fn Bounds.centre(self) -> Point { Point { x: (@left + @right) / 2, y: (@bottom + @top) / 2 } }

pub fn Bounds.overlaps(self, other: Bounds) -> Bool {
  @left <= other.right and other.left <= @right and @bottom <= other.top and other.bottom <= @top
}

pub fn midpoint(a: Point, b: Point) -> Point { Point { x: (a.x + b.x) / 2, y: (a.y + b.y) / 2 } }

pub fn edges(polygon: Polygon) -> List<(Point, Point)> {
  List.filled_by(polygon.size, i => (polygon[i], polygon[(i + 1) % polygon.size]))
}

// Twice the triangle's area. It's positive if c is to the left of the line from a to b.
fn turn(a: Point, b: Point, c: Point) -> i128 {
  i128(b.x - a.x) * i128(c.y - a.y) - i128(b.y - a.y) * i128(c.x - a.x)
}

// Returns the same polygon, with its corners in anticlockwise order.
pub fn anticlockwise(polygon: Polygon) -> Polygon {
  twice_area = edges(polygon).sum(((a, b)) => turn(polygon[0], a, b))
  if twice_area < 0 { polygon.reversed() } else { polygon }
}

// The smallest convex polygon around the points, anticlockwise. It's none if they lie on one line.
pub fn convex_hull(points: [Point]) -> Polygon? {
  sorted = points.sorted_by(point => (point.x, point.y))
  Polygon.of(half_hull(sorted) + half_hull(sorted.reversed()))
}

// Leaves out the last point, which starts the other half.
fn half_hull(sorted: [Point]) -> List<Point> {
  var chain = List<Point>()
  for point in sorted {
    while chain is [.., a, b] and turn(a, b, point) <= 0 { _ = chain.pop() }
    chain.push(point)
  }

  _ = chain.pop()
  chain
}

// How far a simple outline strays from its convex hull. Each corner is measured from the side of
// the hull that bridges its dent, since the bottom of a deep one may be close to some other side.
pub fn deepest_dent(outline: Polygon, hull: Polygon) -> F64 {
  corners = anticlockwise(outline)
  var at = corners.find(hull[0]) else panic("a hull is made of the outline's corners")
  var deepest = 0.0
  for (a, b) in edges(hull) {
    while corners[at] != b {
      deepest = max(deepest, distance_from_segment(corners[at], a, b))
      at = (at + 1) % corners.size
    }
  }

  deepest
}

// How far the point is inside an anticlockwise convex polygon's nearest side, or negative if it's
// outside.
fn depth_inside(convex: Polygon, point: Point) -> F64 {
  var depth = F64.infinity()
  for (a, b) in edges(convex) { depth = min(depth, F64(turn(a, b, point)) / distance(a, b)) }

  depth
}

// How far the point is from an anticlockwise convex polygon, or 0 if it's inside. Beyond a sharp
// corner, this is much more than the distance from the line of either side.
pub fn distance_outside(convex: Polygon, point: Point) -> F64 {
  if depth_inside(convex, point) >= 0.0 { return 0.0 }
  var nearest = F64.infinity()
  for (a, b) in edges(convex) { nearest = min(nearest, distance_from_segment(point, a, b)) }
  nearest
}

fn distance_from_segment(point: Point, a: Point, b: Point) -> F64 {
  if is_behind(point, a, b) { return distance(point, a) }
  if is_behind(point, b, a) { return distance(point, b) }
  F64(turn(a, b, point)).abs() / distance(a, b)
}

// Whether the point is behind someone who stands at a and faces b.
fn is_behind(point: Point, a: Point, b: Point) -> Bool {
  i128(b.x - a.x) * i128(point.x - a.x) + i128(b.y - a.y) * i128(point.y - a.y) < 0
}

pub fn distance(a: Point, b: Point) -> F64 { F64(b.x - a.x).hypot(F64(b.y - a.y)) }

fn is_on_segment(point: Point, a: Point, b: Point) -> Bool {
  turn(a, b, point) == 0 and Bounds.around([a, b]).overlaps(Bounds.around([point]))
}

fn straddles(a: Point, b: Point, c: Point, d: Point) -> Bool {
  (turn(a, b, c) < 0 and turn(a, b, d) > 0) or (turn(a, b, c) > 0 and turn(a, b, d) < 0)
}

// Whether the outline encloses some ground, and never crosses or touches itself.
pub fn is_simple(polygon: Polygon) -> Bool {
  sides = edges(polygon)
  for i, (a, b) in sides {
    for j, (c, d) in sides {
      is_own_corner = j == i or j == (i + 1) % sides.size
      if not is_own_corner and is_on_segment(c, a, b) { return false }
      if straddles(a, b, c, d) and straddles(c, d, a, b) { return false }
    }
  }

  true
}

// Calls `visit(from, to)` for each stretch `from <= x < to` of the level line at `y` that's inside
// the polygon, from left to right. A point on a left or bottom edge is inside, and one on a right
// or top edge isn't, so a point on the edge between two polygons belongs to just one of them.
// `crossings` is working space, which saves allocating for every line.
pub fn each_span(polygon: Polygon, y: Int, edit crossings: List<Int>, visit: fn(Int, Int)) {
  crossings.clear()
  var previous = polygon[polygon.size - 1]
  for corner in polygon {
    if (previous.y <= y) != (corner.y <= y) {
      run = (y - previous.y).mul_div(corner.x - previous.x, corner.y - previous.y, :ceiling)
        else panic("a crossing lies between the ends of its edge")
      crossings.push(previous.x + run)
    }

    previous = corner
  }

  crossings.sort()
  for pair in crossings.chunks(2) { visit(pair[0], pair[1]) }
}

fn is_inside(polygon: Polygon, point: Point) -> Bool {
  var inside = false, crossings = List<Int>()
  each_span(polygon, point.y, edit crossings, (from, to) => {
    if from <= point.x < to { inside = true }
  })

  inside
}

// Whether one of the polygon's edges passes through the box. Touching it doesn't count.
fn cuts(polygon: Polygon, box: Bounds) -> Bool {
  bottom_left = Point { x: box.left, y: box.bottom }
  bottom_right = Point { x: box.right, y: box.bottom }
  top_left = Point { x: box.left, y: box.top }
  top_right = Point { x: box.right, y: box.top }
  edges(polygon).any(((a, b)) => {
    min(a.x, b.x) < box.right
      and box.left < max(a.x, b.x)
      and min(a.y, b.y) < box.top
      and box.bottom < max(a.y, b.y)
      and (straddles(a, b, bottom_left, top_right) or straddles(a, b, top_left, bottom_right))
  })
}

// Whether all of the box is inside the polygon.
pub fn encloses(polygon: Polygon, box: Bounds) -> Bool {
  is_inside(polygon, box.centre()) and not cuts(polygon, box)
}

// Whether any of the box is inside the polygon.
pub fn meets(polygon: Polygon, box: Bounds) -> Bool {
  Bounds.around(polygon).overlaps(box) and (is_inside(polygon, box.centre()) or cuts(polygon, box))
}

// Returns the same lines, with a stretch that several share left in just the first of them.
pub fn without_overlaps(lines: [List<Point>]) -> List<List<Point>> {
  corners = lines.flat_map(line => line)
  var found = List<List<Point>>(), seen = Set<(Point, Point)>()
  for line in lines {
    for i in 1..line.size {
      stops = stops_along(line[i - 1], line[i], corners)
      for j in 1..stops.size {
        (from, to) = (stops[j - 1], stops[j])
        if seen.has((from, to)) or seen.has((to, from)) { continue }
        seen.add((from, to))
        if found.last()?.last() != from { found.push([from]) }
        found[found.size - 1].push(to)
      }
    }
  }

  found
}

// Measured to the centimetre, a corner on a slanting wall can be nearly this far out of line.
const measuring_error = 15.0 * F64(millimetre)

// The ends of a segment, and the corners that it passes on the way, in order.
fn stops_along(a: Point, b: Point, corners: [Point]) -> List<Point> {
  passed = corners.filter(corner => {
    not is_behind(corner, a, b)
      and not is_behind(corner, b, a)
      and distance_from_segment(corner, a, b) <= measuring_error
  })

  var stops = [a] + passed.sorted_by(corner => distance(a, corner)) + [b]
  stops.dedup()
  stops
}
