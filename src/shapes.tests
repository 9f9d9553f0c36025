// Shapes for tests, in metres.
import ./geometry { Point, Polygon, metre }

pub fn at(x: Int, y: Int) -> Point { Point { x: x * metre, y: y * metre } }

pub fn outline(corners: [(Int, Int)]) -> Polygon {
  Polygon.of(corners.map(((x, y)) => at(x, y))) else panic("an outline has three corners")
}

pub fn rectangle(left: Int, bottom: Int, right: Int, top: Int) -> Polygon {
  outline([(left, bottom), (right, bottom), (right, top), (left, top)])
}
