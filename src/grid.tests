import ./geometry { metre }
import ./shadow { Building, Fence, Reach, Ridge }
import ./shapes { at, centres, outline, rectangle }

test "the squares fill the outline" {
  expect Grid.new(rectangle(-3, -7, 5, 3), metre / 10).size == 8000
  expect centres(Grid.new(outline([(0, 0), (6, 0), (6, 2), (2, 2), (2, 4), (0, 4)]), 2 * metre))
    == [at(1, 1), at(3, 1), at(5, 1), at(1, 3)]
}

test "a square is kept only if its centre is inside" {
  expect centres(Grid.new(outline([(0, 0), (5, 0), (0, 5)]), 2 * metre))
    == [at(1, 1), at(3, 1), at(1, 3)]
  expect Grid.new(rectangle(0, 0, 1, 9), 4 * metre).size == 0
}

test "patches cover just the chosen squares" (chosen: [Bool; 11]) {
  grid = Grid.new(
    outline([(0, 0), (5, 0), (5, 3), (3, 3), (3, 1), (2, 1), (2, 2), (0, 2), (0, 1)]),
    metre,
  )
  expect grid.size == 11
  expect grid.covered_by(grid.patches(i => chosen[i])) == List.filled_by(11, i => chosen[i])
}

type Small = Int where -5 <= it <= 5
type Corners = List<(Small, Small)> where 3 <= it.size <= 7

fn polygon_of(corners: Corners) -> Polygon { outline(corners.map(((x, y)) => (Int(x), Int(y)))) }

// Counts the edges to the right of the point, so one that's on a left or bottom edge is inside.
fn is_inside(polygon: Polygon, point: Point) -> Bool {
  var inside = false
  for i, a in polygon {
    b = polygon[(i + 1) % polygon.size]
    (low, high) = if a.y < b.y { (a, b) } else { (b, a) }
    is_to_right = (high.x - low.x) * (point.y - low.y) > (point.x - low.x) * (high.y - low.y)
    if low.y <= point.y < high.y and is_to_right { inside = not inside }
  }

  inside
}

// With whole metres, many centres are exactly on an edge or a corner.
test "squares and their shade match a test of each centre by itself" (
  garden: Corners,
  shades: [Corners; 2],
) {
  side = each(metre, 2 * metre)
  lawn = polygon_of(garden)
  left = lawn.map(corner => corner.x).min() else panic("it has corners")
  bottom = lawn.map(corner => corner.y).min() else panic("it has corners")
  var inside = List<Point>()
  for row in 0..10 {
    for column in 0..10 {
      centre = Point { x: left + column * side + side / 2, y: bottom + row * side + side / 2 }
      if is_inside(lawn, centre) { inside.push(centre) }
    }
  }

  grid = Grid.new(lawn, side)
  expect centres(grid) == inside and grid.size == inside.size

  cast = shades.map(corners => polygon_of(corners))
  expect grid.covered_by(cast) == inside.map(centre => cast.any(shade => is_inside(shade, centre)))
}

// The rest of this file checks shadows against a model that casts none. It follows a ray from each
// square toward the sun, and asks whether that passes through a solid.

type Offset = Int where -6 <= it <= 3
type Length = Int where 1 <= it <= 6
type Rise = Int where 0 <= it <= 3
type Slope = Int where -3000 <= it <= 3000

// In metres. The ridge runs along x, and stops `hip` quarters of the way in from each end to the
// middle.
data Block {
  x: Offset,
  y: Offset,
  width: Length,
  depth: Length,
  eaves: Length,
  rise: Rise,
  hip: Rise,
}

// Turns the whole site, by an angle whose sine and cosine are exact in fifths.
table Turn | cos: Int | sin: Int {
  square   | 5        | 0
  slight   | 4        | 3
  steep    | -3       | 4
}

fn Turn.point(self, x: F64, y: F64) -> Point {
  Point {
    x: ((x * F64(@cos) - y * F64(@sin)) * 200_000.0).round().to_int() else panic("it's small"),
    y: ((x * F64(@sin) + y * F64(@cos)) * 200_000.0).round().to_int() else panic("it's small"),
  }
}

fn Turn.polygon(self, corners: [(Int, Int)]) -> Polygon {
  Polygon.of(corners.map(((x, y)) => @point(F64(x), F64(y)))) else panic("it has three corners")
}

fn Block.building(self, turn: Turn) -> Building {
  right = @x + @width
  top = @y + @depth
  inset = F64(@width * @hip) / 8.0
  middle = F64(@y + top) / 2.0
  Building {
    footprint: turn.polygon([(@x, @y), (right, @y), (right, top), (@x, top)]),
    eaves: @eaves * 1000,
    ridge: Ridge {
      from: turn.point(F64(@x) + inset, middle),
      to: turn.point(F64(right) - inset, middle),
      height: (@eaves + @rise) * 1000,
    },
  }
}

// One number for each face. The point is inside the block if none is negative.
fn Block.clearances(self, x: F64, y: F64, z: F64) -> List<F64> {
  ends = [x - F64(@x), F64(@x + @width) - x]
  sides = [y - F64(@y), F64(@y + @depth) - y]
  var faces = ends.map(end => end) + sides.map(side => side)
  for side in sides {
    faces.push(F64(@eaves) + F64(@rise) * side / (F64(@depth) / 2.0) - z)
  }

  if @hip > 0 {
    for end in ends {
      faces.push(F64(@eaves) + F64(@rise) * end / (F64(@width * @hip) / 8.0) - z)
    }
  }

  faces
}

// Whether the ray meets the block, once each face has been moved out by `margin`.
fn Block.is_hit(self, turn: Turn, from: Point, reach: Reach, margin: F64) -> Bool {
  ray = [0, 1000].map(height => {
    x = F64(from.x - reach.x * height) / 5e6
    y = F64(from.y - reach.y * height) / 5e6
    @clearances(
      x * F64(turn.cos) + y * F64(turn.sin),
      y * F64(turn.cos) - x * F64(turn.sin),
      F64(height) / 1000.0,
    )
  })

  var enters = 0.0, leaves = F64.infinity()
  for face, clearance in ray[0] {
    change = ray[1][face] - clearance
    if change > 0.0 { enters = max(enters, -(clearance + margin) / change) }
    if change < 0.0 { leaves = min(leaves, -(clearance + margin) / change) }
    if change == 0.0 and clearance + margin < 0.0 { return false }
  }

  enters <= leaves
}

// A ray that grazes a solid may go either way.
fn expect_shadow_of(blocks: [Block], turn: Turn, reach: Reach, cast: Shadow) {
  grid = Grid.new(outline([(-9, -8), (9, -9), (8, 9), (0, 2), (-9, 9)]), 930_002)
  covered = grid.covered_by(cast)
  for i, centre in centres(grid) {
    if covered[i] {
      expect blocks.any(block => block.is_hit(turn, centre, reach, 1e-9))
    } else {
      expect not blocks.any(block => block.is_hit(turn, centre, reach, -1e-9))
    }
  }
}

test "gabled and hipped roofs shade the squares whose rays they block" (
  blocks: [Block; 2],
  turn: Turn,
  x: Slope,
  y: Slope,
) {
  reach = Reach { x, y }
  cast = shadow.cast(blocks.map(block => block.building(turn)), [], reach)
  expect_shadow_of(blocks, turn, reach, cast)
}

test "an L with a flat roof shades what its two wings would" (turn: Turn, x: Slope, y: Slope) {
  reach = Reach { x, y }
  footprint = turn.polygon([(-3, 3), (-1, 3), (-1, -1), (3, -1), (3, -3), (-3, -3)])
  wing = Block { x: -3, y: -3, width: 6, depth: 2, eaves: 3, rise: 0, hip: 0 }
  cast = shadow.cast([Building { footprint, eaves: 3000 }], [], reach)
  expect_shadow_of([wing, Block { ..wing, width: 2, depth: 6 }], turn, reach, cast)
}

test "a closed fence shades the ground outside it as a box would" (x: Slope, y: Slope) {
  reach = Reach { x, y }
  pen = rectangle(-2, -2, 2, 2)
  cast = shadow.cast([], [Fence { line: pen + [pen[0]], height: 2000 }], reach)
  box = Block { x: -2, y: -2, width: 4, depth: 4, eaves: 2, rise: 0, hip: 0 }
  expect_shadow_of([box], :square, reach, cast + [pen])
}
