// Shapes for tests, in metres.
import ./geometry { Point, Polygon, metre }
import ./grid { Grid }

pub fn at(x: Int, y: Int) -> Point { Point { x: x * metre, y: y * metre } }

pub fn outline(corners: [(Int, Int)]) -> Polygon {
  Polygon.of(corners.map(((x, y)) => at(x, y))) else panic("an outline has three corners")
}

pub fn rectangle(left: Int, bottom: Int, right: Int, top: Int) -> Polygon {
  outline([(left, bottom), (right, bottom), (right, top), (left, top)])
}

// The centres of a grid's squares, in the order of their numbers.
pub fn centres(grid: Grid) -> List<Point> {
  grid.runs.flat_map(run => {
    List.filled_by(run.size, i => Point { x: run.first.x + i * grid.side, y: run.first.y })
  })
}

// Moves every point in a site file, or in a part of one. Points are the only lists of two numbers.
pub fn moved(source: Str, east: Int, north: Int) -> Text {
  source.split('[')
    .map(part => {
      (inside, rest) = part.cut(']')
      [x, y] = inside.split(',').filter_map(word => word.trim().to_float()) else return Text(part)
      "{x + F64(east)}, {y + F64(north)}]{rest else ""}"
    })
    .join("[")
}
