import tasks
import ./shapes { at, moved, rectangle }

const example: Str = embed "../examples/acacia-road.json"

// What's wrong with the example, once it's been changed.
fn refusal(before: Str, after: Str) -> Text {
  expect example.contains(before)
  _ = read(example.replace(before, after)) catch e { return "{e.place} {e.reason}" }
  "accepted"
}

test "the example is read" {
  site = read(example)
  expect site.place == sun.Place { latitude: 51.45, longitude: -0.97 }
  expect site.threshold == Threshold { percent_of_garden: 50, percent_of_former: 80 }
  expect (site.buildings.size, site.extension.size, site.fences.size) == (4, 1, 3)
  expect site.gardens[0].grid.size == 6 * 7 * 100
}

// Only the fields that are needed.
const least = """
  \{
    "latitude": 52, "longitude": -2, "dates": ["2027-03-21"], "sun_hours": 2.5,
    "extension": [\{ "footprint": [[0, -3], [4, -3], [4, 0], [0, 0]], "eaves": 3 }],
    "gardens": [\{ "name": "Lawn", "outline": [[0, 0], [2, 0], [2, 1], [0, 1]] }]
  }
  """

test "what's left out has the default that the README gives" {
  site = read(least)
  expect (site.north, site.lowest_sun, site.step_minutes) == (0.0, 0.0, 1)
  expect site.square == 0.1 and site.gardens[0].grid.size == 200
  expect site.threshold is none and site.buildings.is_empty() and site.fences.is_empty()
}

test "every field reaches the site" {
  rest = """
    "title": "Mine", "north": -12.5, "lowest_sun": 7.5, "square": 0.25, "step_minutes": 12,
    "fences": [\{ "line": [[1, 2], [3, 4]], "height": 1.8 }],
    "buildings": [\{ "name": "Shed", "footprint": [[5, 6], [7, 6], [7, 9], [5, 9]], "eaves": 2.2 }],
    """
  site = read(least.replace(`"gardens"`, rest + `"gardens"`))
  expect (site.title, site.north, site.lowest_sun, site.step_minutes) == ("Mine", -12.5, 7.5, 12)
  expect site.sun_hours == 2.5 and site.square == 0.25 and site.gardens[0].grid.size == 32
  expect site.fences == [Fence { line: [at(1, 2), at(3, 4)], height: 1800 }]
  expect site.buildings
    == [Building { name: "Shed", footprint: rectangle(5, 6, 7, 9), eaves: 2200 }]
  expect site.extension == [Building { footprint: rectangle(0, -3, 4, 0), eaves: 3000 }]
}

test "a site needs an extension and a garden" {
  expect read(
    least.replace(`{ "footprint": [[0, -3], [4, -3], [4, 0], [0, 0]], "eaves": 3 }`, "")
  ) fails Mistake { place: "extension", reason: "needs a building" }
  expect read(
    least.replace(`{ "name": "Lawn", "outline": [[0, 0], [2, 0], [2, 1], [0, 1]] }`, "")
  ) fails Mistake { place: "gardens", reason: "needs a garden" }
}

// In the example, `before` becomes `after`, with each value in place of the #.
fn expect_limit(place: Str, before: Str, after: Str, accepted: [Str], refused: [Str]) {
  for value in accepted {
    expect refusal(before, after.replace("#", value)) == "accepted"
  }

  for value in refused {
    expect refusal(before, after.replace("#", value)).starts_with("{place} ")
  }
}

test "each limit is accepted, and what's just past it is refused by name" {
  north = `"north": 290`
  expect_limit("latitude", "51.45", "#", ["49", "61"], ["48.99", "61.01"])
  expect_limit("longitude", "-0.97", "#", ["-9", "2"], ["-9.01", "2.01"])
  expect_limit("north", north, `"north": #`, ["-360", "360"], ["-360.1", "360.1"])
  expect_limit("square", north, `"square": #`, ["0.01"], ["0", "0.125", "100.01"])
  expect_limit("step_minutes", north, `"step_minutes": #`, ["1", "60"], ["0", "-1", "1.5", "120"])
  expect_limit("lowest_sun", `sun": 10`, `sun": #`, ["0", "90"], ["-0.1", "90.1"])
  expect_limit("sun_hours", `hours": 2`, `hours": #`, ["0.01", "24"], ["0", "2.001", "24.01"])
  expect_limit(
    "threshold.percent_of_former",
    ": 80",
    ": #",
    ["0", "100"],
    ["-0.1", "79.95", "100.1"],
  )
  expect_limit(
    "dates[1]",
    "2027-06-21",
    "#",
    ["1900-01-01", "2100-12-31"],
    ["1899-12-31", "2101-01-01"],
  )
  expect_limit("buildings[3].eaves", "2.2 ", "# ", ["0.001", "1000"], ["0", "1000.001"])
  expect_limit(
    "fences[2].line[1][0]",
    "[12.75, 22]], \"h",
    "[#, 22]], \"h",
    [],
    ["-1300000.1", "1300000.1"],
  )

  // Only a whole site can be that far out.
  expect read(moved(example, -1_300_000, -1_300_000)).buildings[0].footprint[0]
    == at(-1_300_000, -1_300_000)
  expect read(moved(example, 1_299_980, 1_299_978)).fences[1].line[2] == at(1_300_000, 1_300_000)

  // The box is 2,500 squares by 4,000, and then a row more.
  expect_limit(
    "gardens[0].outline",
    "[6, 8], [6, 15], [0, 15]]",
    "[250, 8], [0, #]]",
    ["408"],
    ["408.001"],
  )
}

test "a field that's given twice is refused" {
  expect refusal(`"north": 290`, `"sun_hours": 3`) == "sun_hours appears twice"
}

test "a mistake is traced to the entry that has it" {
  expect refusal("[[12.75, 8], [12.75, 22]]", "[[12.75, 8]]")
    == "fences[2].line needs at least two points"
  expect refusal("[20, 22], [17, 22]]", "[17, 22], [20, 22]]")
    .starts_with("buildings[3].footprint crosses")
  expect refusal("[[12.75, 8], [20, 8],", "[[20, 8], [12.75, 8],")
    .starts_with("gardens[1].outline crosses")
}

test "no threshold is made up" {
  given = `"threshold": { "percent_of_garden": 50, "percent_of_former": 80 },`
  expect read(example.replace(given, "")).threshold is none
  expect refusal(given, `"threshold": {},`)
    == "threshold needs percent_of_garden, percent_of_former or both"
  expect refusal(`"sun_hours": 2,`, "") == "sun_hours is needed"
}

// What the site is judged against, if its threshold has just this field.
fn threshold_of(field: Str, value: Str) -> Threshold? {
  given = `"threshold": { "` + field + `": ` + value + ` }, "gardens"`
  read(least.replace(`"gardens"`, given)).threshold
}

test "every share is either taken as the percentage that was written, or refused as a fraction" {
  field = each("percent_of_garden", "percent_of_former")
  for tenths in 0..=1000 {
    // These are all ways to write one number.
    plain = "{tenths / 10}.{tenths % 10}"
    for value in [plain, "{plain}0", "{tenths}e-1", "\"{plain}\""] {
      taken = threshold_of(field, value) catch mistake {
        expect 1 <= tenths <= 10
        expect mistake.place == "threshold.{field}" and mistake.reason.contains("percentage")
        continue
      }

      expect tenths == 0 or tenths > 10
      shares = [taken?.percent_of_garden?.units, taken?.percent_of_former?.units]
      expect shares == if field == "percent_of_garden" { [tenths, none] } else { [none, tenths] }
    }
  }
}

test "a misspelled name isn't skipped" {
  expect refusal(`"threshold"`, `"treshold"`).starts_with("treshold ")
  expect refusal(`"ridge": 7.2`, `"rige": 7.2`).starts_with("extension[0].rige ")
}

test "numbers are checked" {
  expect refusal("51.45", "-0.97") == "latitude must be in the UK, from 49 to 61"
  expect refusal(`"eaves": 2.2`, `"eaves": 2200`)
    == "buildings[3].eaves must be above 0 and at most 1,000 metres"
  expect refusal(`"ridge": 7.2`, `"ridge": 2`) == "extension[0].ridge is below the eaves"
  expect refusal(`"north": 290`, `"step_minutes": 7`)
    == "step_minutes must be a number that divides 60"
  expect refusal(": 50,", ": 101,").starts_with("threshold.percent_of_garden ")
}

test "dates are checked" {
  expect refusal("2027-06-21", "2027-03-21") == "dates[1] is listed twice"
  expect refusal("2027-06-21", "9027-06-21") == "dates[1] must be from 1900 to 2100"
  expect refusal("2027-06-21", "2027-02-29").starts_with("dates[1] ")
  expect refusal(`"2027-03-21", "2027-06-21"`, "") == "dates needs a date"
}

test "gardens are checked" {
  expect refusal("16 Acacia", "12 Acacia") == "gardens[1].name is used twice"
  expect refusal("16 Acacia Road", " ") == "gardens[1].name can't be blank"
  expect refusal("16 Acacia", `16\nAcacia`)
    == "gardens[1].name can't have line breaks or control characters"
  expect refusal(`"north": 290`, `"square": 20`)
    .starts_with("gardens[0].outline holds no sample square")
  expect refusal("[6, 15], [0, 15]", "[6000, 15000], [0, 15000]")
    .starts_with("gardens[0].outline spans over 10,000,000 squares")
}

test "a damaged file is read or refused, without a panic or a hang" (position: u16, new_byte: u8?) {
  var source = copy example.bytes
  index = Int(position) % source.size
  if new_byte is some(byte) { source[index] = byte } else { source.truncate(index) }
  _ = tasks.isolated(
    limits: tasks.Limits { cpu: :total(1s), memory: 1 << 28 },
    () => read(source).gardens.size catch Mistake(_) { 0 },
  )
}

// The least site, with one more field.
fn with_field(field: Str) -> Site { read(least.replace(`"gardens"`, field + `, "gardens"`)) }

test "new fences are kept apart from old ones" {
  site = with_field(`"new_fences": [{ "line": [[1, 2], [3, 4]], "height": 1.8 }]`)
  expect site.new_fences == [Fence { line: [at(1, 2), at(3, 4)], height: 1800 }]
  expect site.fences.is_empty() and read(least).new_fences.is_empty()
}

test "old and new fences have the same form and limits" {
  list = each("fences", "new_fences")
  (fields, place, reason) = each(
    (`"line": [[1, 2]], "height": 2`, "line", "needs at least two points"),
    (`"line": [[1, 2], [3, 4]]`, "height", "is needed"),
    (`"height": 2, "height": 2`, "height", "appears twice"),
    (`"height": 1000.001`, "height", "must be above 0 and at most 1,000 metres"),
    (`"line": [[2e6, 0]]`, "line[0][0]", "must be from -1,300,000 to 1,300,000 metres"),
  )
  _ = with_field("\"{list}\": [\{{fields}}]") catch mistake {
    expect mistake == Mistake { place: "{list}[0].{place}", reason }
    return
  }

  panic("it was accepted")
}

test "a building or a fence is demolished only if it says so" {
  site = read(
    example
      .replace(`"eaves": 2.2`, `"eaves": 2.2, "demolish": true`)
      .replace(`{ "line": [[6,`, `{ "demolish": true, "line": [[6,`)
  )
  expect site.buildings.map(building => building.is_demolished) == [false, false, false, true]
  expect site.fences.map(fence => fence.is_demolished) == [false, true, false]

  field = each(`"eaves": 2.2`, `"height": 1.8`)
  expect read(example.replace(field, field + `, "demolish": false`)) == read(example)
}

test "demolish has to be true or false" {
  (field, place) = each((`"eaves": 2.2`, "buildings[3]"), (`"height": 1.8`, "fences[0]"))
  value = each("null", "1", `"true"`, `true, "demolish": false`)
  expect refusal(field, "{field}, \"demolish\": {value}").starts_with("{place}.demolish ")
}

test "anywhere else, demolish is refused by name, whatever its value" {
  (field, changed, place) = each(
    (`"ridge": 7.2`, `"ridge": 7.2, #`, "extension[0]."),
    (`"outline"`, `#, "outline"`, "gardens[0]."),
    (": 80", ": 80, #", "threshold."),
    (`"north": 290`, "#", ""),
    (
      `"north": 290`,
      `"new_fences": [{ "line": [[0, 0], [1, 1]], "height": 2, # }]`,
      "new_fences[0].",
    ),
  )
  demolish = `"demolish": ` + each("true", "false", "null")
  expect refusal(field, changed.replace("#", demolish)).starts_with("{place}demolish ")
}

test "a misspelled demolish doesn't leave something standing" {
  expect refusal(`"eaves": 2.2`, `"eaves": 2.2, "demolished": true`)
    .starts_with("buildings[3].demolished ")
  expect refusal(`"height": 1.8`, `"height": 1.8, "demolsh": true`)
    .starts_with("fences[0].demolsh ")
}

test "whole_percentages is off unless it's true" {
  expect not read(least).whole_percentages
  expect with_field(`"whole_percentages": false`) == read(least)
  expect with_field(`"whole_percentages": true`) == Site { ..read(least), whole_percentages: true }
}

test "whole_percentages has to be true or false" {
  value = each("null", "0", "1", `"true"`, `"yes"`, "[true]", `true, "whole_percentages": false`)
  expect refusal(`"north": 290`, `"whole_percentages": ` + value).starts_with("whole_percentages ")
}

// It has two entries in each list, and the first garden's first corner is at [6, 1].
const two_of_each = """
  \{
    "latitude": 52, "longitude": -2, "dates": ["2027-03-21"], "sun_hours": 2, "square": 1,
    "buildings": [\{ "footprint": #, "eaves": 3 }, \{ "footprint": #, "eaves": 3, "demolish": true }],
    "extension": [\{ "footprint": #, "eaves": 3 }, \{ "footprint": #, "eaves": 3 }],
    "fences": [\{ "line": #, "height": 2, "demolish": true }, \{ "line": #, "height": 2 }],
    "new_fences": [\{ "line": #, "height": 2 }, \{ "line": #, "height": 2 }],
    "gardens": [\{ "name": "A", "outline": [[6, 1], [0, 7], [0, -5]] }, \{ "name": "B", "outline": # }]
  }
  """

const marked_entries = [
  "buildings[0]", "buildings[1]", "extension[0]", "extension[1]", "fences[0]", "fences[1]",
  "new_fences[0]", "new_fences[1]", "gardens[1]",
]

// Gives one of the entries that are marked with # these points, and keeps the others close by.
fn with_points(entry: Int, points: Str) -> Text {
  parts = two_of_each.split('#').list()
  close_by = "[[0, 0], [4, 0], [0, 4]]"
  parts[..entry + 1].join(close_by) + points + parts[entry + 1..].join(close_by)
}

type Origin = Int where -1_280_000 <= it <= 1_280_000

test "from any origin, an entry is refused just when one of its points is over 10,000 m away" (
  east: Origin,
  north: Origin,
  position: u8,
) {
  for entry, name in marked_entries {
    for (across, up) in [(1.0, 0.0), (-1.0, 0.0), (0.0, 1.0), (0.0, -1.0), (1.0, -1.0)] {
      for reach in [10_000.0, 10_000.001] {
        // Only the tip of this triangle comes near the limit.
        var points: List<(F64, F64)> = [(9990.0, -5.0), (9990.0, 5.0)]
        points.insert(Int(position) % 3, (reach, 0.0))
        corners = points.map(((along, aside)) => {
          "[{6.0 + along * across + aside * up}, {1.0 + along * up - aside * across}]"
        })

        source = moved(with_points(entry, "[{corners.join(", ")}]"), east, north)
        _ = read(source) catch mistake {
          expect reach > 10_000.0 and mistake.place == name and mistake.reason.contains("origin")
          continue
        }

        expect reach <= 10_000.0
      }
    }
  }
}

test "any other mistake is named before mixed origins" {
  mixed = with_points(0, "[[50000, 0], [50004, 0], [50000, 4]]")
  expect read(mixed.replace(`"B"`, `"A"`)) fails Mistake { place: "gardens[1].name", .. }
}
