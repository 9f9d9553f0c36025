import ./shapes { at, rectangle }

const box = `"footprint": [[0, 0], [6, 0], [6, 8], [0, 8]], "eaves": 5`
const ell = `"footprint": [[0, 0], [6, 0], [6, 4], [3, 4], [3, 8], [0, 8]], "eaves": 5`

fn built(fields: Str) -> Building {
  building(json.decode_strict<BuildingEntry>("\{{fields}}"), "house")
}

fn refusal(fields: Str) -> Text {
  _ = built(fields) catch Mistake(mistake) { return "{mistake.place} {mistake.reason}" }
  "accepted"
}

test "a roof is flat unless its ridge is above its eaves" {
  expect built(box) == Building { footprint: rectangle(0, 0, 6, 8), eaves: 5000 }
  expect built(ell + `, "ridge": 5`).ridge is none
}

test "a ridge runs alongside the first wall, unless its line is given" {
  expect built(box + `, "ridge": 8.25`).ridge
    == Ridge { from: at(0, 4), to: at(6, 4), height: 8250 }
  expect built(box + `, "ridge": 8, "ridge_line": [[3, 2], [3, 6]]`).ridge
    == Ridge { from: at(3, 2), to: at(3, 6), height: 8000 }
}

test "between splayed walls, a ridge joins the middles of the gables" {
  splayed = `"footprint": [[0, 0], [0, 6], [4, 6], [6, 0]], "eaves": 3, "ridge": 5`
  expect built(splayed).ridge == Ridge { from: at(3, 0), to: at(2, 6), height: 5000 }
}

test "a roof that couldn't be built is refused" {
  expect refusal(box + `, "ridge": 3`) == "house.ridge is below the eaves"
  expect refusal(box + `, "ridge_line": [[0, 4], [6, 4]]`)
    == "house.ridge is needed with a ridge_line"
  expect refusal(ell + `, "ridge": 8`).starts_with("house.footprint has an inward corner")
  expect refusal(`"footprint": [[0, 0], [6, 0], [0, 8]], "eaves": 5, "ridge": 8`)
    == "house.ridge_line is needed unless the footprint has four corners"
}

test "a ridge may miss its wall by 5 cm" {
  expect refusal(box + `, "ridge": 8, "ridge_line": [[0, 4], [6.05, 4]]`) == "accepted"
  expect refusal(box + `, "ridge": 8, "ridge_line": [[0, 4], [6.06, 4]]`)
    == "house.ridge_line goes outside the footprint"
}

test "a ridge may pass a sharp corner by no more than that" {
  wedge = `"footprint": [[0, 0], [10, 0], [10, 0.5]], "eaves": 3, "ridge": 5`
  expect refusal(wedge + `, "ridge_line": [[-0.03, -0.04], [10, 0.25]]`) == "accepted"

  // Both of these points are within 5 cm of the lines of the two walls that meet at the corner.
  end = each("[-1.5, -0.04]", "[-0.051, 0]")
  line = each("[{end}, [10, 0.25]]", "[[10, 0.25], {end}]")
  expect refusal(wedge + `, "ridge_line": ` + line) == "house.ridge_line goes outside the footprint"
}

test "a pitched building's corner may be 5 cm out of line" {
  roof = `[6, 0], [6, 8], [0, 8]], "eaves": 5, "ridge": 8, "ridge_line": [[0, 4], [6, 4]]`
  expect refusal(`"footprint": [[0, 0], [3, 0.05], ` + roof) == "accepted"
  expect refusal(`"footprint": [[0, 0], [3, 0.051], ` + roof)
    .starts_with("house.footprint has an inward corner")
}

test "a pitched building can't enclose a yard, even one that reaches its far wall" {
  // Two wings, joined by a 4 cm screen along the bottom of the yard.
  wings = `"footprint": [[0, 0], [12, 0], [12, 6], [9, 6], [9, 0.04], [3, 0.04], [3, 6], [0, 6]]`
  expect refusal(wings + `, "eaves": 2, "ridge": 3, "ridge_line": [[1.5, 0], [1.5, 6]]`)
    .starts_with("house.footprint has an inward corner")
}

// Distances across a house that's 6 m square, in centimetres. Most are close to a wall.
const marks = [0, 3, 5, 6, 200, 400, 594, 595, 597, 600]

type Mark = Int where 0 <= it < 10
type Dent = List<(Mark, Mark)> where 1 <= it.size <= 3

// A pitched roof's shadow fills in any dent, so a deep one would count open ground as shaded.
test "a dented wall is accepted under a ridge just when it's all within 5 cm of straight" (
  dent: Dent,
  first: u8,
  is_clockwise: Bool,
) {
  wall: List<Corner> = dent.map(((x, y)) => (F64(marks[x]) / 100.0, F64(marks[y]) / 100.0))
  var corners = wall + [(6.0, 0.0), (6.0, 6.0), (0.0, 6.0), (0.0, 0.0)]
  if is_clockwise { corners.reverse() }
  start = Int(first) % corners.size
  flat = BuildingEntry { footprint: corners[start..] + corners[..start], eaves: 3.0 }

  // An outline that touches itself is refused whatever its roof.
  _ = building(flat, "house") catch Mistake(_) { return }

  pitched = BuildingEntry { ..flat, ridge: 5.0, ridge_line: ((0.0, 3.0), (6.0, 3.0)) }
  is_accepted = (building(pitched, "house").ridge is not none) catch Mistake(_) { false }
  expect is_accepted == wall.all(((_, y)) => y <= 0.05)
}

test "repeated corners are dropped, and lengths go to the nearest millimetre" {
  corners: List<Corner> = [
    (0.0, 0.0),
    (6.0004, 0.0),
    (6.0, 0.0),
    (5.9996, 8.0),
    (0.0, 8.0),
    (0.0, 0.0),
  ]
  expect outline(corners, "lawn") == rectangle(0, 0, 6, 8)
}

test "an outline or a fence has to have a shape" {
  expect outline([], "lawn") fails Mistake { reason: "needs at least three corners", .. }
  expect outline([(0.0, 0.0), (4.0, 0.0), (0.0, 4.0), (4.0, 4.0)], "lawn") fails Mistake { .. }
  expect fence(FenceEntry { line: [(1.0, 1.0), (1.0, 1.0)], height: 2.0 }, "fence") fails Mistake {
    place: "fence.line",
    ..,
  }
}

test "any building that's accepted can cast a shadow" (entry: BuildingEntry) {
  accepted = building(entry, "house") catch Mistake(_) { return }
  expect not shadow.cast([accepted], [], shadow.Reach { x: 212_205, y: -212_205 }).is_empty()
}
