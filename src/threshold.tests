const half = Threshold { percent_of_garden: 50 }
const four_fifths = Threshold { percent_of_former: 80 }
const both = Threshold { percent_of_garden: 50, percent_of_former: 80 }

test "without a threshold, even a total loss isn't flagged" {
  expect judge(Counts { newly_shaded: 100 }, none) == :no_threshold
}

test "a garden that's exactly on the threshold meets it" {
  expect judge(Counts { sunny: 5000, newly_shaded: 5000 }, half) == :not_flagged
  expect judge(Counts { sunny: 4999, newly_shaded: 5001 }, half) == :flagged
  expect judge(Counts { sunny: 80, already_shaded: 900, newly_shaded: 20 }, four_fifths)
    == :not_flagged
  expect judge(Counts { sunny: 79, newly_shaded: 21 }, four_fifths) == :flagged
}

test "with both shares, a garden has to fall below both" {
  expect judge(Counts { sunny: 60, newly_shaded: 40 }, both) == :not_flagged
  expect judge(Counts { sunny: 40, already_shaded: 55, newly_shaded: 5 }, both) == :not_flagged
  expect judge(Counts { sunny: 40, already_shaded: 45, newly_shaded: 15 }, both) == :flagged
}

test "a dark garden isn't the extension's fault" {
  expect judge(Counts { sunny: each(0, 10), already_shaded: 90 }, each(half, both)) == :no_area_lost
}

test "shares are rounded down" {
  expect share(4999, 10_000) == 49.9
  expect share(7, 7) == 100
}

test "a share can pass 100" {
  expect share(645, 530) == 121.6 and share(10_000_000, 1) == 1_000_000_000
}

test "newly sunny squares count toward either share" {
  counts = Counts { sunny: 30, already_shaded: 40, newly_shaded: 30 }
  expect judge(Counts { ..counts, newly_sunny: 19 }, half) == :flagged
  expect judge(Counts { ..counts, newly_sunny: 20 }, half) == :not_flagged
  expect judge(Counts { ..counts, newly_sunny: 17 }, four_fifths) == :flagged
  expect judge(Counts { ..counts, newly_sunny: 18 }, four_fifths) == :not_flagged
}

test "a garden that gains as much as it loses isn't flagged, however dark it is" {
  counts = Counts { already_shaded: 95, newly_shaded: 5 }
  expect judge(Counts { ..counts, newly_sunny: 4 }, half) == :flagged
  expect judge(Counts { ..counts, newly_sunny: each(5, 6) }, half) == :no_net_loss
  expect judge(Counts { ..counts, newly_sunny: 5 }, none) == :no_threshold
  expect judge(Counts { already_shaded: 95, newly_sunny: 5 }, half) == :no_area_lost
}

fn whole_row(counts: Counts, threshold: Threshold?) -> (Int, Int, Int?, Verdict) {
  shares = whole_shares(counts, threshold)
  (shares.before, shares.after, shares.of_former, judge(counts, threshold))
}

// A garden of 1,000 squares, of which this many are sunny before the works and after them.
fn shrunk(before: Size, after: Size) -> Counts {
  Counts { sunny: after, already_shaded: 1000 - before, newly_shaded: before - after }
}

test "a whole share is the nearest, and a half goes up" {
  (sunny, percent) = each((4848, 48), (6249, 62), (6250, 63), (9078, 91), (49, 0), (9950, 100))
  expect whole_shares(Counts { sunny, newly_shaded: 10_000 - sunny }, none)
    == WholeShares { before: 100, after: percent, of_former: percent }
  expect whole_shares(Counts { sunny, already_shaded: 10_000 - sunny }, none)
    == WholeShares { before: percent, after: percent, of_former: 100 }
}

test "a whole share of the former area can pass 100, and there's none if nothing was sunny" {
  gain = Counts { already_shaded: 992, newly_sunny: 5 }
  expect whole_row(Counts { ..gain, sunny: 8 }, both) == (1, 1, 163, :no_area_lost)
  expect whole_row(gain, both) == (0, 1, none, :no_area_lost)
}

test "a flagged garden's whole shares never reach the threshold" {
  expect whole_row(shrunk(900, 496), half) == (90, 49, 55, :flagged)
  expect whole_row(shrunk(500, 398), four_fifths) == (50, 40, 79, :flagged)
  expect whole_row(shrunk(622, 496), both) == (62, 49, 79, :flagged)
}

test "a flagged garden never keeps 100% of its former area" {
  expect whole_row(shrunk(400, 399), half) == (40, 40, 99, :flagged)
}

test "a garden that met the threshold has a whole share that reaches it" {
  expect whole_row(shrunk(900, 333), Threshold { percent_of_garden: 33.3 })
    == (90, 34, 37, :not_flagged)
  expect whole_row(shrunk(500, 402), Threshold { percent_of_garden: 50, percent_of_former: 80.1 })
    == (50, 40, 81, :not_flagged)
}

test "a whole share that crosses the threshold stays the nearest if the result still agrees" {
  third = Threshold { percent_of_garden: 33.3, percent_of_former: 80 }
  expect whole_row(shrunk(400, 334), third) == (40, 33, 84, :not_flagged)
  expect whole_row(shrunk(550, 496), both) == (55, 50, 90, :not_flagged)
  expect whole_row(shrunk(800, 799), both) == (80, 80, 100, :not_flagged)
  expect whole_row(shrunk(496, 496), half) == (50, 50, 100, :no_area_lost)
}

test "the share before goes up only if the share after would pass it" {
  threshold = Threshold { percent_of_garden: 53.1 }
  expect whole_row(shrunk(each(532, 534, 535, 544), 531), threshold).0 == 54
  expect whole_row(shrunk(533, 530), threshold) == (53, 53, 99, :flagged)
  expect whole_row(shrunk(533, 533), threshold) == (53, 53, 100, :no_area_lost)
  expect whole_row(shrunk(533, 531), half) == (53, 53, 100, :not_flagged)
}
