// Chooses where each garden's number goes on the plans.
//
// Each number starts at the best of a few evenly spaced places, which is quick to find and usually
// clear. One that isn't clear then has its whole garden searched for room.
import ./frame { Frame }
import ./geometry { Bounds, Point, Polygon }
import ./grid { Grid }
import ./site { Garden, Site }

// The radius of a number's disc, in millimetres of paper.
pub const radius = 2.6
pub const rim_width = 0.2

// How a disc is fitted. A rough fit leaves out the rim, and keeps numbers apart as if they were
// square. It only chooses where a number starts, and the exact fit decides whether it stays there.
// The exact fit could do both jobs, but some numbers would then move on plans that are redrawn.
table Fit | width: F64 {
  rough   | 2.0 * radius
  exact   | 2.0 * radius + rim_width
}

// In a 7 mm square, a disc can move 1.6 mm each way. So a search in these steps can't miss one.
const search_step = 1.5

// The places that are tried along each side of a garden, in tenths of the way.
const tenths = [5, 3, 7, 1, 9]

// The best comes first. They're on the rows of squares, so they're inside whatever its shape.
fn choices(grid: Grid) -> List<Point> {
  tenths.flat_map(across => {
    tenths.map(up => {
      run = grid.runs[grid.runs.size * up / 10]
      Point { x: run.first.x + (run.size - 1) * grid.side * across / 10, y: run.first.y }
    })
  })
}

// The part of a garden that's outside some other gardens, and isn't under another number.
data Room { view: Frame, outline: read Polygon, gardens: [Polygon], numbers: [Point] }

fn Room.is_clear_of_numbers(self, centre: Point, fit: Fit) -> Bool {
  width = @view.under(centre, fit.width, fit.width).width()
  (left, right) = (centre.x - width, centre.x + width)
  (bottom, top) = (centre.y - width, centre.y + width)
  not @numbers.any(other => {
    left <= other.x <= right
      and bottom <= other.y <= top
      and (fit is :rough or geometry.distance(centre, other) < F64(width))
  })
}

fn Room.holds_disc(self, centre: Point, fit: Fit) -> Bool {
  disc = @view.under(centre, fit.width, fit.width)
  @is_clear_of_numbers(centre, fit)
    and geometry.encloses(@outline, disc)
    and not @gardens.any(other => geometry.meets(other, disc))
}

// The first point that has room for a disc. Failing that, it's one that hides no other number.
fn Room.best_of(self, points: [Point]) -> Point {
  points.first_where(point => @holds_disc(point, :rough))
    else points.first_where(point => @is_clear_of_numbers(point, :rough))
    else points[0]
}

// Finds the place for a disc that's nearest the middle of the room.
fn Room.search(self) -> Point? {
  grid = Grid.new(@outline, @view.ground_length(search_step))
  covered = grid.covered_by(@gardens)  // This saves trying the places in other gardens.
  var found = List<Point>()
  for run in grid.runs {
    for i in 0..run.size {
      point = Point { x: run.first.x + i * grid.side, y: run.first.y }
      if not covered[run.start + i] and @holds_disc(point, :exact) { found.push(point) }
    }
  }

  if found.is_empty() { return none }
  middle = Bounds.around(found).centre()
  found.min_by(point => geometry.distance(point, middle))
}

// The gardens that have a number so far. They take turns from the smallest, which has least room,
// and each list is in that order.
data Numbered {
  view: Frame,
  outlines: List<Polygon> = [],
  sizes: List<Size> = [],  // In squares.
  numbers: List<Point> = [],
}

fn Numbered.add(edit self, garden: Garden) {
  room = Room { view: @view, outline: garden.outline, gardens: @outlines, numbers: @numbers }
  start = room.best_of(choices(garden.grid))
  @outlines.push(garden.outline)
  @sizes.push(garden.grid.size)
  @numbers.push(start)
}

// Where a garden's number should move to. It's none if it's clear already, or has nowhere to go.
fn Numbered.better_place(self, turn: Int) -> Point? {
  others = @numbers[..turn] + @numbers[turn + 1..]

  // If it can't keep off the earlier gardens of its own size, it still keeps off the smaller ones.
  smaller = @sizes.partition_point(size => size < @sizes[turn])
  for avoided in [@outlines[..turn], @outlines[..smaller]] {
    room = Room { view: @view, outline: @outlines[turn], gardens: avoided, numbers: others }
    if room.holds_disc(@numbers[turn], :exact) { return none }
    if room.search() is some(point) { return point }
  }

  none
}

// Returns a point in each garden. Where a garden has a 7 mm square of paper that's clear of other
// numbers and of smaller gardens, such as its patio, its number is wholly inside it and clear of
// them.
pub fn places(site: Site, view: Frame) -> List<Point> {
  order = site.gardens_by_size()
  var numbered = Numbered { view }
  for i in order { numbered.add(site.gardens[i]) }

  // One number's move can make room for another. It never lands on another, so this ends.
  var has_moved = true
  while has_moved {
    has_moved = false
    for turn in 0..order.size {
      numbered.numbers[turn] = numbered.better_place(turn) else continue
      has_moved = true
    }
  }

  var as_listed = copy numbered.numbers
  for turn, i in order { as_listed[i] = numbered.numbers[turn] }
  as_listed
}
