// A garden's sample squares. Each square is judged at its centre.
import ./geometry { Bounds, Point, Polygon }
import ./shadow { Shadow }

// The side of a square, in micrometres.
pub type Side = Int where it >= 2

// Squares that lie side by side. The squares of a grid are numbered, and `start` is the number of
// the leftmost, whose centre is `first`.
pub data Run { first: Point, start: Size, size: Size }

pub type Grid {
  pub readonly side: Side,
  pub readonly runs: List<Run>,
  pub readonly size: Size,
  bounds: Bounds,
}

// Lays squares from the bottom left of the outline, and keeps those whose centres are inside it.
pub fn Grid.new(outline: Polygon, side: Side) -> Grid {
  bounds = Bounds.around(outline)
  first_x = bounds.left + side / 2
  var runs = List<Run>(), size = 0, crossings = List<Int>()
  for y in bounds.bottom + side / 2..bounds.top by side {
    geometry.each_span(outline, y, edit crossings, (from, to) => {
      column = (from - first_x).ceil_div(side)
      count = (to - first_x).ceil_div(side) - column
      if count > 0 {
        runs.push(Run { first: Point { x: first_x + column * side, y }, start: size, size: count })
        size += count
      }
    })
  }

  Grid { side, runs, size, bounds }
}

// Says for each square whether it's in the shadow.
pub fn Grid.covered_by(self, shadow: Shadow) -> List<Bool> {
  claim result.size == @size

  var covered = List.filled(@size, false), crossings = List<Int>()
  for polygon in shadow {
    bounds = Bounds.around(polygon)
    if not bounds.overlaps(@bounds) { continue }
    for run in @runs {
      if not (bounds.bottom <= run.first.y < bounds.top) { continue }
      geometry.each_span(polygon, run.first.y, edit crossings, (from, to) => {
        start = run.start + run.squares_before(from, @side)
        end = run.start + run.squares_before(to, @side)
        covered[start..end].fill(true)
      })
    }
  }

  covered
}

// How many of the run's centres are to the left of x.
fn Run.squares_before(self, x: Int, side: Side) -> Int {
  (x - @first.x).ceil_div(side).clamp(0, @size)
}

// Returns rectangles that together cover just the chosen squares, which are given by number.
pub fn Grid.patches(self, is_chosen: fn(Int) -> Bool) -> List<Polygon> {
  var patches = List<Polygon>()
  for run in @runs {
    var from = 0
    for to in 0..=run.size {
      if to < run.size and is_chosen(run.start + to) { continue }
      if from < to { patches.push(run.rectangle(from, to, @side)) }
      from = to + 1
    }
  }

  patches
}

fn Run.rectangle(self, from: Int, to: Int, side: Side) -> Polygon {
  left = @first.x - side / 2 + from * side
  right = left + (to - from) * side
  bottom = @first.y - side / 2
  top = bottom + side
  [
    Point { x: left, y: bottom },
    Point { x: right, y: bottom },
    Point { x: right, y: top },
    Point { x: left, y: top },
  ]
}
