import random
import ./geometry { Polygon, millimetre }
import ./site { Garden }
import ./svg { Spot }

// The length of the fence sets the scale.
const bare_site = """
  \{
    "latitude": 51.5, "longitude": 0, "dates": ["2027-03-20"], "sun_hours": 1,
    "extension": [\{ "footprint": [[0, 0], [1, 0], [0, 1]], "eaves": 3 }],
    "new_fences": [\{ "line": [[0, 0], [20, 20]], "height": 1 }],
    "gardens": [\{ "name": "Lawn", "outline": [[0, 0], [1, 0], [0, 1]] }]
  }
  """

// A site at this scale, whose gardens' corners are given in tenths of a millimetre of paper.
fn drawn_as(outlines: [List<(Int, Int)>], scale: Int) -> Site {
  tenth = scale * millimetre / 10
  var shown = site.read(bare_site)
  shown.new_fences[0].line[1] = Point { x: 1100 * tenth, y: 1100 * tenth }
  shown.gardens = outlines.map(corners => {
    outline = Polygon.of(corners.map(((x, y)) => Point { x: x * tenth, y: y * tenth }))
      else panic("an outline has three corners")
    Garden { name: "Plot", outline, grid: Grid.new(outline, 10 * tenth) }
  })

  expect Frame.of(shown).scale == scale
  shown
}

// Where the numbers go, in the same tenths of a millimetre.
fn numbers_in(outlines: [List<(Int, Int)>], scale: Int = 200) -> List<Spot> {
  tenth = F64(scale * millimetre / 10)
  places(drawn_as(outlines, scale))
    .map(point => Spot { x: F64(point.x) / tenth, y: F64(point.y) / tenth })
}

// A disc's radius, with its rim.
const disc = 27.0

data Plot { left: Int, bottom: Int, right: Int, top: Int }

fn Plot.corners(self) -> List<(Int, Int)> {
  [(@left, @bottom), (@right, @bottom), (@right, @top), (@left, @top)]
}

fn Plot.area(self) -> Int { (@right - @left) * (@top - @bottom) }

fn Plot.holds_disc(self, centre: Spot) -> Bool {
  F64(@left) + disc <= centre.x <= F64(@right) - disc
    and F64(@bottom) + disc <= centre.y <= F64(@top) - disc
}

fn Plot.is_clear_of_disc(self, centre: Spot) -> Bool {
  across = centre.x - centre.x.clamp(F64(@left), F64(@right))
  up = centre.y - centre.y.clamp(F64(@bottom), F64(@top))
  across.hypot(up) >= disc
}

fn Plot.is_clear_of(self, other: Plot) -> Bool {
  @right <= other.left or other.right <= @left or @top <= other.bottom or other.top <= @bottom
}

fn room_at(left: Int, bottom: Int) -> Plot {
  Plot { left, bottom, right: left + 70, top: bottom + 70 }
}

type Inset = Int where 20 <= it <= 900

test "a number finds the only 7 mm square, wherever it is and at any scale" (x: Inset, y: Inset) {
  // The square is at the end of a path that's too narrow for a number.
  path: List<(Int, Int)> = [
    (x, 10),
    (x, y + 70),
    (x + 70, y + 70),
    (x + 70, y),
    (x + 10, y),
    (x + 10, 10),
  ]
  lawn = Plot { left: 0, bottom: 0, right: 1000, top: 1000 }.corners()
  patio = path + [(1000, 10), (1000, 1000), (0, 1000), (0, 10)]
  alley = path + [(1000, 10), (1000, 0), (0, 0), (0, 1000), (10, 1000), (10, 10)]
  for scale in [50, 200, 1250] {
    for (outlines, i) in [([lawn, patio], 0), ([patio, lawn], 1), ([alley, lawn], 0)] {
      expect room_at(x, y).holds_disc(numbers_in(outlines, scale)[i])
    }
  }
}

fn has_room(plot: Plot, smaller: [Plot], others: [Spot]) -> Bool {
  for left in plot.left..=plot.right - 70 by 2 {
    for bottom in plot.bottom..=plot.top - 70 by 2 {
      room = room_at(left, bottom)
      if smaller.all(other => room.is_clear_of(other))
          and others.all(other => room.is_clear_of_disc(other)) {
        return true
      }
    }
  }

  false
}

test "in a crowd of gardens, a number is inside its own and clear, unless it has no 7 mm square" (
  seed: u32,
) {
  var rng = random.new(seed)
  for _ in 0..40 {
    // With few sizes, there are often ties, and gardens that are just alike.
    sides = List.filled_by(3, _ => 10 * (3 + rng.below(18)))
    spread = 1 + rng.below(12)
    plots = List.filled_by(2 + rng.below(7), _ => {
      (left, bottom) = (10 * rng.below(spread), 10 * rng.below(spread))
      Plot { left, bottom, right: left + sides[rng.below(3)], top: bottom + sides[rng.below(3)] }
    })

    numbers = numbers_in(plots.map(plot => plot.corners()))
    for i, plot in plots {
      smaller = plots.filter(other => other.area() < plot.area())
      others = numbers[..i] + numbers[i + 1..]
      is_legible = plot.holds_disc(numbers[i])
        and smaller.all(other => other.is_clear_of_disc(numbers[i]))
        and others.all(
          other => (other.x - numbers[i].x).hypot(other.y - numbers[i].y) >= 2.0 * disc
        )
      expect is_legible or not has_room(plot, smaller, others)
    }
  }
}

test "of two gardens of one size, the second's number is off the first if there's room" {
  first = Plot { left: 0, bottom: 0, right: 900, top: 900 }
  second = Plot { left: 70, bottom: 0, right: 970, top: 900 }
  expect Plot { ..second, left: 900 }.holds_disc(numbers_in([first.corners(), second.corners()])[1])
}
