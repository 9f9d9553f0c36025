// Chooses where each garden's number goes on the plans.
import ./frame { Frame }
import ./geometry { Bounds, Point, Polygon }
import ./grid { Grid }
import ./site { Site }

// The radius of a number's disc, in millimetres of paper.
pub const radius = 2.6
pub const rim_width = 0.2

// The disc's whole width, with its rim.
const diameter = 2.0 * radius + rim_width

// In a 7 mm square, a disc can move 1.6 mm each way. So a search in these steps can't miss one.
const search_step = 1.5

// The places that are tried along each side of a garden, in tenths of the way.
const tenths = [5, 3, 7, 1, 9]

// The best comes first. They're on the rows of squares, so they're inside whatever its shape.
fn choices(grid: Grid) -> List<Point> {
  tenths.flat_map(across => {
    tenths.map(up => {
      run = grid.runs[grid.runs.size * up / 10]
      Point { x: run.first.x + (run.size - 1) * grid.side * across / 10, y: run.first.y }
    })
  })
}

fn under_disc(view: Frame, centre: Point) -> Bounds {
  view.under(centre, 2.0 * radius, 2.0 * radius)
}

// Gives each garden the best of its choices. Smaller gardens choose first, having less room.
fn first_places(site: Site, view: Frame) -> List<Point> {
  gardens = site.gardens
  order = site.gardens_by_size()
  var placed = gardens.map(garden => choices(garden.grid)[0]), taken = List<Bounds>()
  for turn, i in order {
    free = choices(gardens[i].grid).filter(point => {
      disc = under_disc(view, point)
      not taken.any(other => other.overlaps(disc))
    })

    clear = free.first_where(point => {
      disc = under_disc(view, point)
      geometry.encloses(gardens[i].outline, disc)
        and not order[..turn].any(smaller => geometry.meets(gardens[smaller].outline, disc))
    })

    if (clear else free.first()) is some(point) { placed[i] = point }
    taken.push(under_disc(view, placed[i]))
  }

  placed
}

// The part of a garden that's outside some other gardens, and isn't under another number.
data Room { outline: Polygon, gardens: List<Polygon>, numbers: List<Point> }

fn Room.holds_disc(self, view: Frame, centre: Point) -> Bool {
  disc = view.under(centre, diameter, diameter)
  @numbers.all(other => geometry.distance(centre, other) >= F64(disc.width()))
    and geometry.encloses(@outline, disc)
    and not @gardens.any(other => geometry.meets(other, disc))
}

// Finds the place for a disc that's nearest the middle of the room.
fn Room.search(self, view: Frame) -> Point? {
  grid = Grid.new(@outline, view.ground_length(search_step))
  covered = grid.covered_by(@gardens)  // This saves trying the places in other gardens.
  var found = List<Point>()
  for run in grid.runs {
    for i in 0..run.size {
      point = Point { x: run.first.x + i * grid.side, y: run.first.y }
      if not covered[run.start + i] and @holds_disc(view, point) { found.push(point) }
    }
  }

  if found.is_empty() { return none }
  middle = Bounds.around(found).centre()
  found.min_by(point => geometry.distance(point, middle))
}

// Where a garden's number should move to. It's none if it's clear already, or has nowhere to go.
fn better_place(site: Site, view: Frame, placed: [Point], garden: Int, earlier: [Int]) -> Point? {
  // If it can't keep off the earlier gardens of its own size, it still keeps off the smaller ones.
  smaller = earlier.filter(i => site.gardens[i].grid.size < site.gardens[garden].grid.size)
  for avoided in [earlier, smaller[..]] {
    room = Room {
      outline: site.gardens[garden].outline,
      gardens: avoided.map(i => site.gardens[i].outline),
      numbers: placed[..garden] + placed[garden + 1..],
    }

    if room.holds_disc(view, placed[garden]) { return none }
    if room.search(view) is some(point) { return point }
  }

  none
}

// Returns a point in each garden. Where a garden has a 7 mm square of paper that's clear of other
// numbers and of smaller gardens, such as its patio, its number is wholly inside it and clear of
// them.
pub fn places(site: Site) -> List<Point> {
  view = Frame.of(site)
  order = site.gardens_by_size()
  var placed = first_places(site, view), has_moved = true

  // One number's move can make room for another. It never lands on another, so this ends.
  while has_moved {
    has_moved = false
    for turn, i in order {
      placed[i] = better_place(site, view, placed, i, order[..turn]) else continue
      has_moved = true
    }
  }

  placed
}
