// An activity's share of working time, and how far the missed prompts could move it. All of this is
// in whole numbers, so that it can be proved.
import ./asked { Asked, is_day_off }
import ./prompt { ActivityId }

pub type Percent = Int where 0 <= it <= 100

// The working time that prompts stand for: those that named the activity, those that named another,
// and those that were missed. A moment that wasn't spent at work is in none of them.
pub data Tally { named: Size, other: Size, missed: Size } where named + other > 0

// `least` is the share if no missed prompt was the activity, and `most` if they all were.
pub data Share { percent: Percent, least: Percent, most: Percent } where least <= percent <= most

// It's none until some prompt has been answered with an activity.
pub fn Tally.of(all: [Asked], activity: ActivityId) -> Tally? {
  claim (result is none) == not has_activity(all)
  claim if result is some(tally) { is_tally_of(tally, all, activity) }

  // Every moment is in just one sum, unless it was spent away from work or is still waiting.
  claim if result is some(tally) {
    tally.named + tally.other + tally.missed
      == all.sum(asked => if asked.is_away() or asked.status is :waiting {
        0
      } else {
        asked.weight
      })
  }

  named = weight_of(all, asked => asked.activity() == activity)
  other = weight_of(all, asked => asked.activity() is some(id) and id != activity)
  if named + other == 0 { return none }
  Tally { named, other, missed: weight_of(all, asked => asked.status is :missed) }
}

pub spec fn has_activity(all: [Asked]) -> Bool {
  any asked in all { asked.activity() is not none }
}

pub spec fn is_tally_of(tally: Tally, all: [Asked], activity: ActivityId) -> Bool {
  tally.named == time_on(all, activity)
    and tally.named + tally.other == time_at_work(all)
    and tally.missed == time_missed(all)
}

pub spec fn time_on(all: [Asked], activity: ActivityId) -> Int {
  all.sum(asked => if asked.activity() == activity { asked.weight } else { 0 })
}

pub spec fn time_at_work(all: [Asked]) -> Int {
  all.sum(asked => if asked.activity() is not none { asked.weight } else { 0 })
}

pub spec fn time_missed(all: [Asked]) -> Int {
  all.sum(asked => if asked.status is :missed { asked.weight } else { 0 })
}

pub fn weight_of(all: [Asked], counts: fn(Asked) -> Bool) -> Size {
  all.sum(asked => if counts(asked) { asked.weight } else { 0 })
}

pub fn Tally.share(self) -> Share {
  claim is_share_of(result, self)

  whole = @named + @other + @missed
  Share {
    percent: percent_of(@named, @named + @other),
    least: percent_of(@named, whole),
    most: percent_of(@named + @missed, whole),
  }
}

pub spec fn is_share_of(share: Share, tally: Tally) -> Bool {
  answered = tally.named + tally.other
  is_nearest(share.percent, tally.named, answered)
    and is_nearest(share.least, tally.named, answered + tally.missed)
    and is_nearest(share.most, tally.named + tally.missed, answered + tally.missed)
}

// Rounds to the nearest, and a half goes up.
pub fn percent_of(part: Int, whole: Int) -> Percent {
  require 0 <= part <= whole, whole > 0

  claim is_nearest(result, part, whole)

  Int((200 * i128(part) + whole) / (2 * i128(whole)))
}

pub spec fn is_nearest(percent: Int, part: Int, whole: Int) -> Bool {
  (2 * percent - 1) * whole <= 200 * part < (2 * percent + 1) * whole
}

// Suppose that the missed time were revealed: `named` of it was the activity, `other` was other
// work, and the rest wasn't spent at work. The share would still be in the range that's shown.
pub proof fn range_covers_missed(tally: Tally, named: Size, other: Size, percent: Int) {
  require named + other <= tally.missed
  require is_nearest(percent, tally.named + named, tally.named + tally.other + named + other)

  claim tally.share().least <= percent <= tally.share().most
}

// The same from the prompts themselves. Each has its moment as it was listed, and as it would have
// been if any of the missed ones had been answered, in any way.
pub proof fn range_covers_any_answers(
  moments: [(Asked, Asked)],
  activity: ActivityId,
  shown: Tally,
  revealed: Tally,
) {
  require every (listed, real) in moments {
    real == listed or (listed.status is :missed and real.weight == listed.weight)
  }

  require is_tally_of(shown, moments.map(pair => pair.0), activity)
  require is_tally_of(revealed, moments.map(pair => pair.1), activity)

  claim shown.share().least <= revealed.share().percent <= shown.share().most

  prove revealed.named >= shown.named
  prove revealed.other >= shown.other
  prove revealed.named + revealed.other <= shown.named + shown.other + shown.missed

  range_covers_missed(
    shown,
    revealed.named - shown.named,
    revealed.other - shown.other,
    revealed.share().percent,
  )
}

// Pausing the days off would have given the same sums, and so the same shares and ranges.
pub proof fn days_off_add_nothing(all: [Asked], activity: ActivityId, tally: Tally) {
  spec worked = all.filter(asked => not is_day_off(all, asked.date))
  claim is_tally_of(tally, worked, activity) == is_tally_of(tally, all, activity)
}
