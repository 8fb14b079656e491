// The one place that decides whether a difference may be announced. It's in the same whole points
// that the page shows, so a reader can check every verdict against the figures beside it.
import ./tally { Share, Tally, is_nearest }

// `least` and `most` are what the difference would be if the missed prompts all fell one way.
pub data Gap { points: Int, least: Int, most: Int, margin: Size }
  where -100 <= least <= points <= most <= 100

pub type Verdict =
  | within_margin
  | hangs_on_missed  // It's beyond the margin, but the missed prompts could bring it back inside.
  | higher
  | lower

// How far `share` is above `base`.
pub fn Gap.of(share: Share, base: Share, margin: Size) -> Gap {
  claim result.points == share.percent - base.percent and result.margin == margin
  claim result.least == share.least - base.most and result.most == share.most - base.least

  // Wherever the missed prompts really put the two shares, their difference is in the range.
  claim every high in share.least..=share.most {
    every low in base.least..=base.most { result.least <= high - low <= result.most }
  }

  Gap {
    points: share.percent - base.percent,
    least: share.least - base.most,
    most: share.most - base.least,
    margin,
  }
}

pub fn Gap.verdict(self) -> Verdict {
  claim (result is :within_margin) == (-@margin <= @points <= @margin)
  claim (result is :higher) == (@least > @margin)
  claim (result is :lower) == (@most < -@margin)

  // Nobody is told of a change that's within the margin of error.
  claim if result.is_real() { @points > @margin or @points < -@margin }

  if @points.abs() <= @margin { return :within_margin }
  if @least > @margin { return :higher }
  if @most < -@margin { return :lower }
  :hangs_on_missed
}

pub fn Verdict.is_real(self) -> Bool { self is :higher | :lower }

// Rounding to whole points never carries a difference over the margin. If one is announced, the
// exact shares are further apart than the margin too, and in the direction that's announced.
pub proof fn rounding_announces_nothing(after: Tally, before: Tally, margin: Size) {
  spec verdict = Gap.of(after.share(), before.share(), margin).verdict()
  claim if verdict is :higher { is_above_by(after, before, margin) }
  claim if verdict is :lower { is_above_by(before, after, margin) }

  if verdict is :higher {
    whole_point_is_enough(after, before, after.share().percent, before.share().percent, margin)
  }

  if verdict is :lower {
    whole_point_is_enough(before, after, before.share().percent, after.share().percent, margin)
  }
}

// Each share was rounded by half a point at most, and a half goes the same way in both.
proof fn whole_point_is_enough(high: Tally, low: Tally, upper: Int, lower: Int, margin: Int) {
  spec high_whole = high.named + high.other
  spec low_whole = low.named + low.other

  require is_nearest(upper, high.named, high_whole), is_nearest(lower, low.named, low_whole)
  require upper - lower > margin

  claim is_above_by(high, low, margin)
}

// Compares the two fractions with their denominators multiplied out.
pub spec fn is_above_by(high: Tally, low: Tally, points: Int) -> Bool {
  (high_whole, low_whole) = (high.named + high.other, low.named + low.other)
  100 * (high.named * low_whole - low.named * high_whole) > points * high_whole * low_whole
}
