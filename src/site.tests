import tasks

const example: Str = embed "../examples/acacia-road.json"

// What's wrong with the example, once it's been changed.
fn refusal(before: Str, after: Str) -> Text {
  expect example.contains(before)
  _ = read(example.replace(before, after)) catch e { return "{e.place} {e.reason}" }
  "accepted"
}

test "the example is read" {
  site = read(example)
  expect site.place == sun.Place { latitude: 51.45, longitude: -0.97 }
  expect site.threshold == Threshold { percent_of_garden: 50, percent_of_former: 80 }
  expect (site.buildings.size, site.extension.size, site.fences.size) == (4, 1, 3)
  expect site.gardens[0].grid.size == 6 * 7 * 100
}

test "no threshold is made up" {
  given = `"threshold": { "percent_of_garden": 50, "percent_of_former": 80 },`
  expect read(example.replace(given, "")).threshold is none
  expect refusal(given, `"threshold": {},`)
    == "threshold needs percent_of_garden, percent_of_former or both"
  expect refusal(`"sun_hours": 2,`, "") == "sun_hours is needed"
}

test "a misspelled name isn't skipped" {
  expect refusal(`"threshold"`, `"treshold"`).starts_with("treshold ")
  expect refusal(`"ridge": 7.2`, `"rige": 7.2`).starts_with("extension[0].rige ")
}

test "numbers are checked" {
  expect refusal("51.45", "-0.97") == "latitude must be in the UK, from 49 to 61"
  expect refusal(`"eaves": 2.2`, `"eaves": 2200`)
    == "buildings[3].eaves must be above 0 and at most 1,000 metres"
  expect refusal(`"ridge": 7.2`, `"ridge": 2`) == "extension[0].ridge is below the eaves"
  expect refusal(`"north": 290`, `"step_minutes": 7`)
    == "step_minutes must be a number that divides 60"
  expect refusal(": 50,", ": 101,").starts_with("threshold.percent_of_garden ")
}

test "dates are checked" {
  expect refusal("2027-06-21", "2027-03-21") == "dates[1] is listed twice"
  expect refusal("2027-06-21", "9027-06-21") == "dates[1] must be from 1900 to 2100"
  expect refusal("2027-06-21", "2027-02-29").starts_with("dates[1] ")
  expect refusal(`"2027-03-21", "2027-06-21"`, "") == "dates needs a date"
}

test "gardens are checked" {
  expect refusal("16 Acacia", "12 Acacia") == "gardens[1].name is used twice"
  expect refusal("16 Acacia Road", " ") == "gardens[1].name can't be blank"
  expect refusal("16 Acacia", `16\nAcacia`)
    == "gardens[1].name can't have line breaks or control characters"
  expect refusal(`"north": 290`, `"square": 20`)
    .starts_with("gardens[0].outline holds no sample square")
  expect refusal("[6, 15], [0, 15]", "[6000, 15000], [0, 15000]")
    .starts_with("gardens[0].outline spans over 10,000,000 squares")
}

test "a damaged file is read or refused, without a panic or a hang" (position: u16, new_byte: u8?) {
  var source = copy example.bytes
  index = Int(position) % source.size
  if new_byte is some(byte) { source[index] = byte } else { source.truncate(index) }
  _ = tasks.isolated(
    limits: tasks.Limits { cpu: :total(1s), memory: 1 << 28 },
    () => read(source).gardens.size catch Mistake(_) { 0 },
  )
}
