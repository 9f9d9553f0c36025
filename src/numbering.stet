// Chooses where each garden's number goes on the plans.
import ./frame { Frame }
import ./geometry { Bounds, Point }
import ./grid { Grid }
import ./site { Site }

// The radius of a number's disc, in millimetres of paper.
pub const radius = 2.6

// The places that are tried along each side of a garden, in tenths of the way.
const tenths = [5, 3, 7, 1, 9]

// The best comes first. They're on the rows of squares, so they're inside whatever its shape.
fn choices(grid: Grid) -> List<Point> {
  tenths.flat_map(across => {
    tenths.map(up => {
      run = grid.runs[grid.runs.size * up / 10]
      Point { x: run.first.x + (run.size - 1) * grid.side * across / 10, y: run.first.y }
    })
  })
}

fn under_disc(view: Frame, centre: Point) -> Bounds {
  view.under(centre, 2.0 * radius, 2.0 * radius)
}

// Returns a point in each garden. Where there's room, a number hides no other, and is off any
// smaller garden, such as a patio inside this one. Smaller gardens choose first, having less room.
pub fn places(site: Site) -> List<Point> {
  view = Frame.of(site)
  gardens = site.gardens
  order = site.gardens_by_size()
  var placed = gardens.map(garden => choices(garden.grid)[0]), taken = List<Bounds>()
  for turn, i in order {
    free = choices(gardens[i].grid).filter(point => {
      disc = under_disc(view, point)
      not taken.any(other => other.overlaps(disc))
    })

    clear = free.first_where(point => {
      disc = under_disc(view, point)
      geometry.encloses(gardens[i].outline, disc)
        and not order[..turn].any(smaller => geometry.meets(gardens[smaller].outline, disc))
    })

    if (clear else free.first()) is some(point) { placed[i] = point }
    taken.push(under_disc(view, placed[i]))
  }

  placed
}
