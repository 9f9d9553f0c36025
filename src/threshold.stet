// Judges a garden against the officer's threshold. There is deliberately no built-in one.
import json { Json }
import ./exposure { Counts }

// A percentage that may pass 100, since a garden can gain sunny area.
pub type Share = Decimal(1)

pub type Percent = Share where 0 <= it <= 100

// Nobody means a threshold of 1% or less. It's likelier to be a fraction, but that isn't guessed.
pub type LeastShare = Percent
  where it == 0 or it > 1, "must be a percentage (0, or 1.1 to 100), such as 80 for 0.8 times"

// The sunny area that a garden should keep, as a share of the whole garden or of the area that was
// sunny before. If both are given, it's enough to meet either.
pub data Threshold { percent_of_garden: LeastShare? = none, percent_of_former: LeastShare? = none }
  where percent_of_garden is not none or percent_of_former is not none,
    "needs percent_of_garden, percent_of_former or both"

Threshold is Json

pub table Verdict | label: Str {
  no_threshold    | "no threshold"
  no_area_lost    | "no area lost"
  no_net_loss     | "no net loss"
  not_flagged     | "not flagged"
  flagged         | "FLAGGED"
}

// Rounds down, so that a share that's just under a threshold never prints as if it met it.
pub fn share(part: Int, whole: Int) -> Share {
  require part >= 0, whole > 0

  claim result.units * whole <= part * 1000 < (result.units + 1) * whole

  Share.units(Int(i128(part) * 1000 / i128(whole)))
}

// A share that wasn't given can't be met.
fn meets(part: Int, whole: Int, least: Percent?) -> Bool {
  require part >= 0, whole > 0

  least is some(percent) and share(part, whole) >= percent
}

spec fn falls_below(counts: Counts, threshold: Threshold) -> Bool {
  garden = counts.sunny + counts.already_shaded + counts.newly_shaded
  former = counts.sunny + counts.newly_shaded
  after = counts.sunny + counts.newly_sunny
  (if threshold.percent_of_garden is some(least) { after * 1000 < least.units * garden })
    and (if threshold.percent_of_former is some(least) { after * 1000 < least.units * former })
}

spec fn shrinks(counts: Counts) -> Bool {
  counts.sunny + counts.newly_sunny < counts.sunny + counts.newly_shaded
}

pub fn judge(counts: Counts, threshold: Threshold?) -> Verdict {
  claim (result is :flagged)
    == (threshold is some(given) and shrinks(counts) and falls_below(counts, given))

  // Nobody is blamed without a threshold, or for shade that was already there, and the reason
  // that's given for not flagging a garden is true.
  claim (result is :no_threshold) == (threshold is none)
  claim (result is :no_area_lost) == (threshold is not none and counts.newly_shaded == 0)
  claim (result is :no_net_loss)
    == (threshold is not none and counts.newly_shaded > 0 and not shrinks(counts))

  given = threshold else return :no_threshold
  if counts.newly_shaded == 0 { return :no_area_lost }
  if counts.newly_sunny >= counts.newly_shaded { return :no_net_loss }
  after = counts.sunny_after()
  if meets(after, counts.total(), given.percent_of_garden) { return :not_flagged }
  if meets(after, counts.formerly_sunny(), given.percent_of_former) { return :not_flagged }
  :flagged
}

// A garden's three shares as whole percentages. `of_former` is none if nothing was sunny before.
pub data WholeShares { before: Int, after: Int, of_former: Int? }

// A half goes up.
fn nearest_percent(part: Int, whole: Int) -> Int {
  require part >= 0, whole > 0

  claim (2 * result - 1) * whole <= part * 200 < (2 * result + 1) * whole

  (share(part, whole).units + 5) / 10
}

fn reaches(percent: Int, least: Percent?) -> Bool {
  least is some(given) and percent * 10 >= given.units
}

spec fn is_within_one(percent: Int, part: Int, whole: Int) -> Bool {
  (percent - 1) * whole < part * 100 < (percent + 1) * whole
}

// Whether someone who holds these figures against the threshold would come to the same verdict.
spec fn bear_out(after: Int, of_former: Int, verdict: Verdict, threshold: Threshold?) -> Bool {
  look_below = threshold is some(given)
    and (if given.percent_of_garden is some(least) { after * 10 < least.units })
    and (if given.percent_of_former is some(least) { of_former * 10 < least.units })
  match verdict {
    :flagged => look_below and of_former < 100
    :not_flagged => not look_below
    :no_area_lost | :no_net_loss => of_former >= 100
    :no_threshold => true
  }
}

// Each share is the nearest whole percentage, unless the row would then contradict its verdict. In
// that case, a share that rounding took across its threshold is rounded the other way. If that
// would show a loss as a gain, the share before is rounded up too.
pub fn whole_shares(counts: Counts, threshold: Threshold?) -> WholeShares {
  require counts.total() > 0

  claim if shrinks(counts) {
    result.before == max(nearest_percent(counts.formerly_sunny(), counts.total()), result.after)
  } else {
    result.before == nearest_percent(counts.formerly_sunny(), counts.total())
  }

  claim (result.of_former is none) == (counts.formerly_sunny() == 0)

  // The figures never contradict the verdict, and are never a whole point from the truth.
  claim is_within_one(result.before, counts.formerly_sunny(), counts.total())
  claim is_within_one(result.after, counts.sunny_after(), counts.total())
  claim if result.of_former is some(kept) {
    is_within_one(kept, counts.sunny_after(), counts.formerly_sunny())
      and bear_out(result.after, kept, judge(counts, threshold), threshold)
  }

  // They're the nearest, unless the nearest would contradict it.
  claim if counts.formerly_sunny() == 0 {
    result.after == nearest_percent(counts.sunny_after(), counts.total())
  } else {
    nearest_after = nearest_percent(counts.sunny_after(), counts.total())
    nearest_kept = nearest_percent(counts.sunny_after(), counts.formerly_sunny())
    if bear_out(nearest_after, nearest_kept, judge(counts, threshold), threshold) {
      result.after == nearest_after and result.of_former == nearest_kept
    }
  }

  garden = counts.total()
  former = counts.formerly_sunny()
  sunny = counts.sunny_after()
  var before = nearest_percent(former, garden)
  var after = nearest_percent(sunny, garden)
  if former == 0 { return WholeShares { before, after, of_former: none } }

  var of_former = nearest_percent(sunny, former)
  given = threshold else return WholeShares { before, after, of_former }
  after_reaches = reaches(after, given.percent_of_garden)
  former_reaches = reaches(of_former, given.percent_of_former)
  match judge(counts, given) {
    :flagged => {
      if after_reaches { after -= 1 }

      // A flagged garden has shrunk, which 100% of its former area would deny.
      if former_reaches or of_former == 100 { of_former -= 1 }
    }
    :not_flagged if not after_reaches and not former_reaches => {
      if meets(sunny, garden, given.percent_of_garden) { after += 1 }
      if meets(sunny, former, given.percent_of_former) { of_former += 1 }

      // This garden has shrunk too, so it mustn't read higher after than before.
      if before < after { before += 1 }
    }
    else => {}
  }

  WholeShares { before, after, of_former }
}

// More new shade, or less new sun, never gets a flagged garden off.
pub proof fn more_shade_stays_flagged(counts: Counts, worse: Counts, threshold: Threshold) {
  require worse.already_shaded == counts.already_shaded, worse.sunny <= counts.sunny
  require worse.sunny + worse.newly_shaded == counts.sunny + counts.newly_shaded
  require worse.newly_sunny <= counts.newly_sunny

  claim if judge(counts, threshold) is :flagged { judge(worse, threshold) is :flagged }
}

// The rounded shares in the table always tell the same story as the flag beside them.
pub proof fn shares_agree_with_flag(counts: Counts, threshold: Threshold) {
  require shrinks(counts)

  claim (judge(counts, threshold) is :flagged)
    == ((if threshold.percent_of_garden is some(least) {
      share(counts.sunny_after(), counts.total()) < least
    })
      and (if threshold.percent_of_former is some(least) {
        share(counts.sunny_after(), counts.formerly_sunny()) < least
      }))
}

// Neither kind of rounding shows a loss as a gain.
pub proof fn loss_never_reads_as_gain(counts: Counts, threshold: Threshold?) {
  require shrinks(counts)

  claim whole_shares(counts, threshold).after <= whole_shares(counts, threshold).before
  claim whole_shares(counts, threshold).of_former is some(kept) and kept <= 100
  claim share(counts.sunny_after(), counts.total())
    <= share(counts.formerly_sunny(), counts.total())
  claim share(counts.sunny_after(), counts.formerly_sunny()) < 100
}

// No threshold but 0 lets an extension off for leaving a hundredth of the sunny area, or less.
pub proof fn near_total_loss_is_flagged(counts: Counts, threshold: Threshold) {
  require counts.newly_shaded > 0
  require (counts.sunny + counts.newly_sunny) * 100 <= counts.sunny + counts.newly_shaded
  require threshold.percent_of_garden != 0, threshold.percent_of_former != 0

  claim judge(counts, threshold) is :flagged
}
