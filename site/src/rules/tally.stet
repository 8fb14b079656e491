// An activity's share of working time, and how far the missed prompts could move it. All of this is
// in whole numbers, so that it can be proved.
import ./asked { Asked }
import ./prompt { ActivityId }

pub type Percent = Int where 0 <= it <= 100

// The working time that prompts stand for: those that named the activity, those that named another,
// and those that were missed. A moment that wasn't spent at work is in none of them.
pub data Tally { named: Size, other: Size, missed: Size } where named + other > 0

// `least` is the share if no missed prompt was the activity, and `most` if they all were.
pub data Share { percent: Percent, least: Percent, most: Percent } where least <= percent <= most

// It's none until some prompt has been answered with an activity.
pub fn Tally.of(all: [Asked], activity: ActivityId) -> Tally? {
  named = weight_of(all, asked => asked.activity() == activity)
  other = weight_of(all, asked => asked.activity() is some(id) and id != activity)
  if named + other == 0 { return none }
  Tally { named, other, missed: weight_of(all, asked => asked.status is :missed) }
}

pub fn weight_of(all: [Asked], counts: fn(Asked) -> Bool) -> Size {
  all.sum(asked => if counts(asked) { asked.weight } else { 0 })
}

pub fn Tally.share(self) -> Share {
  claim is_nearest(result.percent, @named, @named + @other)

  whole = @named + @other + @missed
  Share {
    percent: percent_of(@named, @named + @other),
    least: percent_of(@named, whole),
    most: percent_of(@named + @missed, whole),
  }
}

// Rounds to the nearest, and a half goes up.
pub fn percent_of(part: Int, whole: Int) -> Percent {
  require 0 <= part <= whole, whole > 0

  claim is_nearest(result, part, whole)

  Int((200 * i128(part) + whole) / (2 * i128(whole)))
}

pub spec fn is_nearest(percent: Int, part: Int, whole: Int) -> Bool {
  (2 * percent - 1) * whole <= 200 * part < (2 * percent + 1) * whole
}

// Suppose that the missed time were revealed: `named` of it was the activity, `other` was other
// work, and the rest wasn't spent at work. The share would still be in the range that's shown.
pub proof fn range_covers_missed(tally: Tally, named: Size, other: Size, percent: Int) {
  require named + other <= tally.missed
  require is_nearest(percent, tally.named + named, tally.named + tally.other + named + other)

  claim tally.share().least <= percent <= tally.share().most
}
