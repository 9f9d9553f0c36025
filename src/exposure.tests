test "ground in both shadows was already shaded" {
  squares = subtract([false, true, false, true], [false; 4], [false, false, true, true])
  expect squares == [:sunny, :still_shaded, :newly_shaded, :still_shaded]
  expect count(squares) == Counts { sunny: 1, already_shaded: 2, newly_shaded: 1 }
}

test "demolition gives ground the sun only if nothing else then shades it" {
  squares = subtract([false, true, false, true], [true; 4], [false, false, true, true])
  expect squares == [:newly_sunny, :still_shaded, :still_shaded, :still_shaded]
  expect count(squares) == Counts { already_shaded: 4, newly_sunny: 1 }
}

test "minutes add up over the day" {
  var squares = List.filled(2, Sunlight {})
  add_minutes(edit squares, [:sunny, :still_shaded], 5)
  add_minutes(edit squares, [:newly_shaded, :sunny], 5)
  add_minutes(edit squares, [:sunny, :still_shaded], 5)
  expect squares == [Sunlight { before: 15, after: 10 }, Sunlight { before: 5, after: 5 }]
  add_minutes(edit squares, [:newly_sunny, :newly_sunny], 5)
  expect squares == [Sunlight { before: 15, after: 15 }, Sunlight { before: 5, after: 10 }]
}

test "exactly the minutes that are needed are enough" {
  expect Sunlight { before: 420, after: 120 }.exposure(120) == :sunny
  expect Sunlight { before: 120, after: 119 }.exposure(120) == :newly_shaded
  expect Sunlight { before: 119, after: 0 }.exposure(120) == :still_shaded
  expect Sunlight { before: 119, after: 120 }.exposure(120) == :newly_sunny
}
