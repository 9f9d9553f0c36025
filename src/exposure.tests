test "ground in both shadows was already shaded" {
  squares = subtract([false, true, false, true], [false, false, true, true])
  expect squares == [:sunny, :already_shaded, :newly_shaded, :already_shaded]
  expect count(squares) == Counts { sunny: 1, already_shaded: 2, newly_shaded: 1 }
}

test "minutes add up over the day" {
  var squares = List.filled(2, Sunlight {})
  add_minutes(edit squares, [:sunny, :already_shaded], 5)
  add_minutes(edit squares, [:newly_shaded, :sunny], 5)
  add_minutes(edit squares, [:sunny, :already_shaded], 5)
  expect squares == [Sunlight { kept: 10, lost: 5 }, Sunlight { kept: 5 }]
}

test "exactly the minutes that are needed are enough" {
  expect Sunlight { kept: 120, lost: 300 }.exposure(120) == :sunny
  expect Sunlight { kept: 119, lost: 1 }.exposure(120) == :newly_shaded
  expect Sunlight { kept: 0, lost: 119 }.exposure(120) == :already_shaded
}
