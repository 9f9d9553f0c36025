import random
import ./drafts { awkward, garage, open_lawn }
import ./drawn { all_sheets, hour_sheets, spots }
import ./geometry { Polygon, millimetre }
import ./shadow { Fence }
import ./shapes
import ./site { Garden }
import ./svg { Spot, panels }

// A site at this scale, whose gardens' corners are given in tenths of a millimetre of paper.
fn drawn_as(outlines: [List<(Int, Int)>], scale: Int) -> Site {
  tenth = scale * millimetre / 10
  var shown = open_lawn().surveyed()

  // A new fence is always shown whole, so its length sets the scale.
  end = Point { x: 1100 * tenth, y: 1100 * tenth }
  shown.new_fences.push(Fence { line: [shapes.at(0, 0), end], height: 1000 })
  shown.gardens = outlines.map(corners => {
    outline = Polygon.of(corners.map(((x, y)) => Point { x: x * tenth, y: y * tenth }))
      else panic("an outline has three corners")
    Garden { name: "Plot", outline, grid: Grid.new(outline, 10 * tenth) }
  })

  expect Frame.of(shown).scale == scale
  shown
}

// Where the numbers go, in the same tenths of a millimetre.
fn numbers_in(outlines: [List<(Int, Int)>], scale: Int = 200) -> List<Spot> {
  tenth = F64(scale * millimetre / 10)
  shown = drawn_as(outlines, scale)
  places(shown, Frame.of(shown))
    .map(point => Spot { x: F64(point.x) / tenth, y: F64(point.y) / tenth })
}

// A disc's radius, with its rim.
const disc = 27.0

data Plot { left: Int, bottom: Int, right: Int, top: Int }

fn Plot.corners(self) -> List<(Int, Int)> {
  [(@left, @bottom), (@right, @bottom), (@right, @top), (@left, @top)]
}

fn Plot.area(self) -> Int { (@right - @left) * (@top - @bottom) }

fn Plot.holds_disc(self, centre: Spot) -> Bool {
  F64(@left) + disc <= centre.x <= F64(@right) - disc
    and F64(@bottom) + disc <= centre.y <= F64(@top) - disc
}

fn Plot.is_clear_of_disc(self, centre: Spot) -> Bool {
  across = centre.x - centre.x.clamp(F64(@left), F64(@right))
  up = centre.y - centre.y.clamp(F64(@bottom), F64(@top))
  across.hypot(up) >= disc
}

fn Plot.is_clear_of(self, other: Plot) -> Bool {
  @right <= other.left or other.right <= @left or @top <= other.bottom or other.top <= @bottom
}

fn room_at(left: Int, bottom: Int) -> Plot {
  Plot { left, bottom, right: left + 70, top: bottom + 70 }
}

type Inset = Int where 20 <= it <= 900

test "a number finds the only 7 mm square, wherever it is and at any scale" (x: Inset, y: Inset) {
  // The square is at the end of a path that's too narrow for a number.
  path: List<(Int, Int)> = [
    (x, 10),
    (x, y + 70),
    (x + 70, y + 70),
    (x + 70, y),
    (x + 10, y),
    (x + 10, 10),
  ]
  lawn = Plot { left: 0, bottom: 0, right: 1000, top: 1000 }.corners()
  patio = path + [(1000, 10), (1000, 1000), (0, 1000), (0, 10)]
  alley = path + [(1000, 10), (1000, 0), (0, 0), (0, 1000), (10, 1000), (10, 10)]
  for scale in [50, 200, 1250] {
    for (outlines, i) in [([lawn, patio], 0), ([patio, lawn], 1), ([alley, lawn], 0)] {
      expect room_at(x, y).holds_disc(numbers_in(outlines, scale)[i])
    }
  }
}

fn has_room(plot: Plot, smaller: [Plot], others: [Spot]) -> Bool {
  for left in plot.left..=plot.right - 70 by 2 {
    for bottom in plot.bottom..=plot.top - 70 by 2 {
      room = room_at(left, bottom)
      if smaller.all(other => room.is_clear_of(other))
          and others.all(other => room.is_clear_of_disc(other)) {
        return true
      }
    }
  }

  false
}

test "in a crowd of gardens, a number is inside its own and clear, unless it has no 7 mm square" (
  seed: u32,
) {
  var rng = random.new(seed)
  for _ in 0..40 {
    // With few sizes, there are often ties, and gardens that are just alike.
    sides = List.filled_by(3, _ => 10 * (3 + rng.below(18)))
    spread = 1 + rng.below(12)
    plots = List.filled_by(2 + rng.below(7), _ => {
      (left, bottom) = (10 * rng.below(spread), 10 * rng.below(spread))
      Plot { left, bottom, right: left + sides[rng.below(3)], top: bottom + sides[rng.below(3)] }
    })

    numbers = numbers_in(plots.map(plot => plot.corners()))
    for i, plot in plots {
      smaller = plots.filter(other => other.area() < plot.area())
      others = numbers[..i] + numbers[i + 1..]
      is_legible = plot.holds_disc(numbers[i])
        and smaller.all(other => other.is_clear_of_disc(numbers[i]))
        and others.all(
          other => (other.x - numbers[i].x).hypot(other.y - numbers[i].y) >= 2.0 * disc
        )
      expect is_legible or not has_room(plot, smaller, others)
    }
  }
}

test "of two gardens of one size, the second's number is off the first if there's room" {
  first = Plot { left: 0, bottom: 0, right: 900, top: 900 }
  second = Plot { left: 70, bottom: 0, right: 970, top: 900 }
  expect Plot { ..second, left: 900 }.holds_disc(numbers_in([first.corners(), second.corners()])[1])
}

// The tests from here on read the numbers off finished sheets.

// Where a panel has the number of the garden at this position in the list.
fn number_on(panel: Str, garden: Int) -> Spot {
  labels = svg.labels(panel)
  labels.first_where(label => label.letters.text == "{garden + 1}")?.centre
    else panic("a garden has no number")
}

// Where each garden's number is written.
fn numbers_on(shown: Site) -> List<Spot> {
  page = hour_sheets(shown)[0]
  List.filled_by(shown.gardens.size, i => number_on(panels(page)[0], i))
}

fn divided_into(outlines: [Polygon]) -> Site {
  gardens =
    outlines.map(outline => Garden { name: "Plot", outline, grid: Grid.new(outline, 250_000) })
  Site { ..open_lawn().surveyed(), gardens }
}

// A number's disc is 5.2 mm across.
fn are_apart(a: Spot, b: Spot) -> Bool { (a.x - b.x).hypot(a.y - b.y) >= 5.2 }

fn expect_legible(shown: Site, numbers: [Spot]) {
  for i, number in numbers {
    expect svg.is_filled([spots(shown, shown.gardens[i].outline)], number)
    expect numbers[..i].all(other => are_apart(number, other))
  }
}

test "each garden's number on the plan is inside that garden" {
  shown = awkward().surveyed()
  for panel in all_sheets(shown).flat_map(page => panels(page).map(panel => Text(panel))) {
    for i, garden in shown.gardens {
      expect svg.is_filled([spots(shown, garden.outline)], number_on(panel, i))
    }
  }
}

test "a patio in the middle of a garden doesn't hide the garden's number" {
  numbers =
    numbers_on(divided_into([shapes.rectangle(0, 0, 20, 20), shapes.rectangle(8, 8, 12, 12)]))
  expect are_apart(numbers[0], numbers[1])
}

test "a garden's number goes in the strip beyond its patio" {
  var draft = garage()
  draft.gardens[1].outline = drafts.rectangle(0, 8, 6, 17.4)
  number = numbers_on(draft.surveyed())[0]

  // On paper, the strip runs from 34 to 64 mm across, and from 42.5 to 50.5 mm down.
  expect 36.7 <= number.x <= 61.3 and 45.2 <= number.y <= 47.8
}

type Offset = Int where 5 <= it <= 11
type Span = Int where 3 <= it <= 6
type Plots = List<(Offset, Offset, Span, Span)> where 1 <= it.size <= 3

test "a garden's number is clear of the plots inside it, and no number hides another" (
  plots: Plots,
  place: u8,
) {
  inner = plots.map(((x, y, width, depth)) => shapes.rectangle(x, y, x + width, y + depth))
  whole = Int(place) % (inner.size + 1)
  var outlines = copy inner
  outlines.insert(whole, shapes.rectangle(0, 0, 20, 20))
  shown = divided_into(outlines)
  numbers = numbers_on(shown)
  expect_legible(shown, numbers)
  expect not svg.is_filled(inner.map(outline => spots(shown, outline)), numbers[whole])
}

test "a terrace's numbers don't hide each other, though its gardens are narrower than they are" {
  width = each(3, 4, 5)
  shown = divided_into(List.filled_by(24, i => shapes.rectangle(i * width, 0, (i + 1) * width, 30)))
  expect Frame.of(shown).scale == 1000
  expect_legible(shown, numbers_on(shown))
}

test "gardens that are too small to keep their numbers apart still have them" {
  bed = shapes.rectangle(1, 1, 2, 2)
  shown = divided_into([shapes.rectangle(0, 0, 100, 100), bed, bed])
  for number in numbers_on(shown)[1..] { expect svg.is_filled([spots(shown, bed)], number) }
}
