// The margin of error: how far chance alone may have put an estimate from the truth.
import ./asked { Asked }
import ./prompt { ActivityId }
import ./tally { Tally, has_activity }

// The usual one-in-twenty risk that the truth is outside the margin.
const risk = 0.05

// How many standard errors a margin is wide, for a single figure.
pub const usual_width = 1.959964

// Looking at eight activities gives chance eight tries at a false alarm. So the risk is divided
// among the figures that are looked at together, which is Bonferroni's correction.
pub fn width_for(figures: Int) -> F64 {
  var low = 0.0, high = 10.0
  for _ in 0..40 {
    middle = (low + high) / 2.0
    if (middle / F64(2).sqrt()).erfc() > risk / F64(figures) { low = middle } else { high = middle }
  }

  high
}

// What a margin needs to know about the answers. Their weights are in minutes.
pub type Spread { pub readonly fraction: F64, total: F64, named_squares: F64, other_squares: F64 }

// It's none until some prompt has been answered with an activity.
pub fn Spread.of(all: [Asked], activity: ActivityId) -> Spread? {
  claim (result is none) == not has_activity(all)

  Spread.among(all, activity, asked => asked.activity() is not none)
}

// The activity's part of the prompts that count. It's none if none does.
pub fn Spread.among(all: [Asked], activity: ActivityId, counts: fn(Asked) -> Bool) -> Spread? {
  if not all.any(counts) { return none }
  var named = 0.0, total = 0.0, named_squares = 0.0, other_squares = 0.0
  for asked in all {
    if not counts(asked) { continue }
    minutes = asked.minutes()
    total += minutes
    if asked.activity() == activity {
      named += minutes
      named_squares += minutes * minutes
    } else {
      other_squares += minutes * minutes
    }
  }

  Spread { fraction: named / total, total, named_squares, other_squares }
}

// One person's answers, from the sums of their weights and of those weights' squares. They're
// scaled to add up to `minutes`.
pub fn Spread.scaled(tally: Tally, named_squares: Int, other_squares: Int, minutes: Int) -> Spread {
  whole = F64(tally.named + tally.other)
  scale = F64(minutes) / whole
  Spread {
    fraction: F64(tally.named) / whole,
    total: F64(minutes),
    named_squares: F64(named_squares) * scale * scale,
    other_squares: F64(other_squares) * scale * scale,
  }
}

// Several people's answers, taken as one list.
pub fn Spread.pooled(spreads: [Spread]) -> Spread {
  require not spreads.is_empty()

  total = spreads.sum(spread => spread.total)
  Spread {
    fraction: spreads.sum(spread => spread.fraction * spread.total) / total,
    total,
    named_squares: spreads.sum(spread => spread.named_squares),
    other_squares: spreads.sum(spread => spread.other_squares),
  }
}

// The spread after more answers, if they fall in the same proportions as those so far.
pub fn Spread.with_more(self, answers: F64, minutes_each: F64) -> Spread {
  squares = answers * minutes_each * minutes_each
  Spread {
    fraction: @fraction,
    total: @total + answers * minutes_each,
    named_squares: @named_squares + squares * @fraction,
    other_squares: @other_squares + squares * (1.0 - @fraction),
  }
}

// Answers of unequal weight tell less than as many of equal weight. Kish's formula says how much
// less, but flatters an activity that mostly turned up on lightly sampled days. The estimate's own
// variance catches that, so this takes whichever is less.
pub fn Spread.effective_answers(self) -> F64 {
  kish = @named_squares + @other_squares
  if not 0.0 < @fraction < 1.0 { return @total * @total / kish }
  odds = @fraction / (1.0 - @fraction)
  @total * @total / max(kish, @named_squares / odds + @other_squares * odds)
}

// The distance to the far end of Wilson's interval, which is the end nearer to a half. Answers come
// in whole numbers, so it starts half an answer further out. With that continuity correction, it
// stays honest from the first few answers, and for an activity that hasn't turned up at all.
pub fn Spread.margin(self, width: F64) -> F64 {
  answers = @effective_answers()
  fraction = min(@fraction, 1.0 - @fraction)
  start = min(fraction + 0.5 / answers, 1.0)
  pull = width * width / answers
  reach = width * ((start * (1.0 - start) + pull / 4.0) / answers).sqrt()
  (start + pull / 2.0 + reach) / (1.0 + pull) - fraction
}

// The margin of the difference between two periods, whose moments were drawn independently.
pub fn margin_across(first: Spread, second: Spread, width: F64) -> F64 {
  first.margin(width).hypot(second.margin(width))
}

// The margin of the difference between two activities in one period. An answer that goes to one is
// lost to the other, so their errors add up to more than independent ones would (Newcombe, 1998).
pub fn margin_between(first: Spread, second: Spread) -> F64 {
  both = first.fraction * second.fraction
  neither = (1.0 - first.fraction) * (1.0 - second.fraction)
  rivalry = if both < neither { (both / neither).sqrt() } else { 1.0 }
  (a, b) = (first.margin(usual_width), second.margin(usual_width))
  (a * a + b * b + 2.0 * rivalry * a * b).sqrt()
}

// Rounds up, so that no margin is shown as smaller than it is.
pub fn in_points(margin: F64) -> Size {
  claim if 0.0 <= margin <= 10.0 { -1e-9 <= F64(result) - 100.0 * margin <= 1.0 + 1e-9 }

  Size((100.0 * margin).ceil().to_int() else panic("a margin isn't a number"))
}
