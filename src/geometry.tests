import ./shapes { at, outline, rectangle }

type Small = Int where -4 <= it <= 4

fn spans(polygon: Polygon, y: Int) -> List<(Int, Int)> {
  var found = List<(Int, Int)>(), crossings = List<Int>()
  each_span(polygon, y, edit crossings, (from, to) => found.push((from, to)))
  found
}

test "a hull drops inner, repeated and in-line points" {
  points = [at(2, 2), at(4, 4), at(0, 0), at(2, 0), at(0, 4), at(4, 0), at(4, 4)]
  expect convex_hull(points) == rectangle(0, 0, 4, 4)
  expect convex_hull([at(0, 0), at(1, 1), at(3, 3), at(1, 1)]) is none
}

test "a hull is made of the points, and holds them all" (corners: List<(Small, Small)>) {
  points = corners.map(((x, y)) => at(x, y))
  hull = convex_hull(points) else return
  expect is_simple(hull) and anticlockwise(hull) == hull
  expect hull.all(corner => points.has(corner))
  expect points.all(point => depth_inside(hull, point) >= 0.0)
}

test "depth is measured from the nearest side" {
  expect depth_inside(rectangle(0, 0, 9, 9), at(2, 5)) == 2e6
  expect depth_inside(rectangle(0, 0, 9, 9), at(5, 10)) == -1e6
}

test "distance outside is measured from the nearest side or corner" (x: Small, y: Small) {
  beside = F64(max(0, max(-2 - x, x - 1)))
  above = F64(max(0, max(-1 - y, y - 2)))
  expect (distance_outside(rectangle(-2, -1, 1, 2), at(x, y)) - 1e6 * beside.hypot(above)).abs()
    < 0.001
}

test "a dent is measured from its own mouth" {
  u = outline([(0, 0), (9, 0), (9, 9), (7, 9), (7, 1), (2, 1), (2, 9), (0, 9)])
  expect deepest_dent(u, rectangle(0, 0, 9, 9)) == 8e6
  expect deepest_dent(outline([(0, 9), (9, 9), (9, 0), (4, 0), (0, 0)]), rectangle(0, 0, 9, 9))
    == 0.0
}

test "a clockwise polygon is turned round" {
  expect anticlockwise(outline([(0, 1), (1, 1), (1, 0), (0, 0)])) == rectangle(0, 0, 1, 1)
}

test "an outline can't cross itself, touch itself or be flat" {
  expect is_simple(outline([(0, 0), (2, 0), (4, 0), (4, 2), (2, 2), (2, 4), (0, 4)]))
  expect not is_simple(outline([(0, 0), (4, 0), (0, 4), (4, 4)]))
  expect not is_simple(outline([(0, 0), (4, 0), (4, 4), (2, 0), (0, 4)]))
  expect not is_simple(outline([(0, 0), (4, 0), (2, 0)]))
  expect not is_simple(outline([(0, 0), (4, 0), (4, 0), (0, 4)]))
}

test "a line through a U has two spans" {
  u = outline([(0, 0), (3, 0), (3, 3), (2, 3), (2, 1), (1, 1), (1, 3), (0, 3)])
  expect spans(u, 2 * metre) == [(0, metre), (2 * metre, 3 * metre)]
  expect spans(u, 0) == [(0, 3 * metre)]
  expect spans(u, 3 * metre).is_empty()
}

test "two polygons meet exactly along a slanting edge" {
  y = each(0, 1, 1_234_567, 6_999_999)
  left = spans(outline([(0, 0), (3, 7), (0, 7)]), y)
  right = spans(outline([(0, 0), (3, 0), (3, 7)]), y)
  expect left[0].1 == right[0].0
}

test "a span has just the whole micrometres that are inside" {
  // At this height, the sides are 3/7 of a micrometre in from each end of the base.
  expect spans(outline([(0, 0), (6, 0), (3, 7)]), 1) == [(1, 6 * metre)]
}

test "a box is enclosed if it touches the outline, but not if it crosses it" {
  ell = outline([(0, 0), (8, 0), (8, 4), (4, 4), (0, 8)])
  expect encloses(ell, Bounds.around(rectangle(0, 0, 8, 4)))
  expect encloses(ell, Bounds.around(rectangle(1, 1, 3, 5)))
  expect not encloses(ell, Bounds.around(rectangle(1, 1, 3, 6)))
  expect not encloses(ell, Bounds.around(rectangle(5, 5, 7, 7)))
  expect not encloses(ell, Bounds.around(rectangle(-1, -1, 9, 9)))
}

test "a box meets a polygon if they share any ground" {
  ell = outline([(0, 0), (8, 0), (8, 4), (4, 4), (0, 8)])
  expect meets(ell, Bounds.around(rectangle(1, 1, 2, 2)))
  expect meets(ell, Bounds.around(rectangle(5, 3, 7, 9)))
  expect meets(ell, Bounds.around(rectangle(-1, -1, 19, 19)))
  expect not meets(ell, Bounds.around(rectangle(4, 4, 7, 7)))
}

test "a stretch that two lines share is kept once, whichever way they run" {
  long: List<Point> = [at(0, 0), at(6, 6)]
  other: List<Point> = [at(0, 2), at(2, 2), at(4, 4), at(0, 4)]
  first: List<Point> = [at(0, 0), at(2, 2), at(4, 4), at(6, 6)]
  expect without_overlaps([long, other]) == [first, [at(0, 2), at(2, 2)], [at(4, 4), at(0, 4)]]
  expect without_overlaps([other, each(other, other.reversed())]) == [other]
}

test "lines that cross or run side by side are left whole" {
  lines: List<List<Point>> = [[at(0, 0), at(6, 0)], [at(0, 1), at(6, 1)], [at(3, -2), at(3, 2)]]
  expect without_overlaps(lines) == lines
}

test "a corner that's rounded off a slanting wall still shares it" {
  corner = Point { x: metre, y: 330 * millimetre }
  expect without_overlaps([[at(0, 0), at(3, 1)], [corner, at(0, 0)]])
    == [[at(0, 0), corner, at(3, 1)]]
}
