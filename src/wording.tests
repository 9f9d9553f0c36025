import ./drafts { acacia_road }
import ./threshold { Threshold }

test "the rule that's printed is the one that was supplied" {
  shown = acacia_road().surveyed()
  start = "A garden is flagged if the extension shrinks its sunny area to"
  expect rule(shown) == "{start} under 50.0% of the garden and under 80.0% of its former size."
  expect rule(Site { ..shown, threshold: Threshold { percent_of_former: 12.5 } })
    == "{start} under 12.5% of its former size."
}

test "the hours and the method that are printed are the ones that were used" {
  shown = Site { ..acacia_road().surveyed(), lowest_sun: 0.0 }
  expect sun_hours(Site { ..shown, sun_hours: 1 }) == "1 hour of sun"
  expect sun_hours(Site { ..shown, sun_hours: 10 }) == "10 hours of sun"
  expect sun_hours(Site { ..shown, sun_hours: 2.25 }) == "2.25 hours of sun"
  expect method(shown) == "Level ground, sampled in 0.1 m squares every minute."
}

test "areas and mean hours are rounded to the nearest" {
  shown = Site { ..acacia_road().surveyed(), square: 0.05 }
  expect [1, 2, 401].map(squares => area(shown, squares)) == ["0.00", "0.01", "1.00"]
  expect [1229, 1230].map(minutes => mean_hours(minutes, 10)) == ["2.0", "2.1"]
}
