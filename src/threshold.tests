const half = Threshold { percent_of_garden: 50 }
const four_fifths = Threshold { percent_of_former: 80 }
const both = Threshold { percent_of_garden: 50, percent_of_former: 80 }

test "without a threshold, even a total loss isn't flagged" {
  expect judge(Counts { newly_shaded: 100 }, none) == :no_threshold
}

test "a garden that's exactly on the threshold meets it" {
  expect judge(Counts { sunny: 5000, newly_shaded: 5000 }, half) == :not_flagged
  expect judge(Counts { sunny: 4999, newly_shaded: 5001 }, half) == :flagged
  expect judge(Counts { sunny: 80, already_shaded: 900, newly_shaded: 20 }, four_fifths)
    == :not_flagged
  expect judge(Counts { sunny: 79, newly_shaded: 21 }, four_fifths) == :flagged
}

test "with both shares, a garden has to fall below both" {
  expect judge(Counts { sunny: 60, newly_shaded: 40 }, both) == :not_flagged
  expect judge(Counts { sunny: 40, already_shaded: 55, newly_shaded: 5 }, both) == :not_flagged
  expect judge(Counts { sunny: 40, already_shaded: 45, newly_shaded: 15 }, both) == :flagged
}

test "a dark garden isn't the extension's fault" {
  expect judge(Counts { sunny: each(0, 10), already_shaded: 90 }, each(half, both)) == :no_area_lost
}

test "shares are rounded down" {
  expect share(4999, 10_000) == 49.9
  expect share(7, 7) == 100
}

test "a share can pass 100" {
  expect share(645, 530) == 121.6 and share(10_000_000, 1) == 1_000_000_000
}

test "newly sunny squares count toward either share" {
  counts = Counts { sunny: 30, already_shaded: 40, newly_shaded: 30 }
  expect judge(Counts { ..counts, newly_sunny: 19 }, half) == :flagged
  expect judge(Counts { ..counts, newly_sunny: 20 }, half) == :not_flagged
  expect judge(Counts { ..counts, newly_sunny: 17 }, four_fifths) == :flagged
  expect judge(Counts { ..counts, newly_sunny: 18 }, four_fifths) == :not_flagged
}

test "a garden that gains as much as it loses isn't flagged, however dark it is" {
  counts = Counts { already_shaded: 95, newly_shaded: 5 }
  expect judge(Counts { ..counts, newly_sunny: 4 }, half) == :flagged
  expect judge(Counts { ..counts, newly_sunny: each(5, 6) }, half) == :no_net_loss
  expect judge(Counts { ..counts, newly_sunny: 5 }, none) == :no_threshold
  expect judge(Counts { already_shaded: 95, newly_sunny: 5 }, half) == :no_area_lost
}
