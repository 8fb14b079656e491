// An activity's part of the whole scheduled week, which is what its hours are worked out from.
import ./asked { Asked, is_day_off }
import ./estimate { Estimate }
import ./prompt { ActivityId }
import ./tally { Percent, is_nearest }

// The margin is in percentage points.
pub data WeekPart { percent: Percent, margin: Size }

pub fn WeekPart.of(all: [Asked], activity: ActivityId) -> WeekPart? {
  spec week = time_at_work(all) + time_away(all)
  claim if result is some(part) { is_nearest(part.percent, time_on(all, activity), week) }

  // But for rounding, an activity's part and the time away fit in one week together.
  claim if result is some(part) {
    (2 * part.percent - 1) * week + 200 * time_away(all) <= 200 * week
  }

  estimate = try Estimate.of(all, activity)
  WeekPart { percent: estimate.share().percent, margin: estimate.margin() }
}

spec fn time_on(all: [Asked], activity: ActivityId) -> Int {
  all.sum(asked => if asked.activity() == activity { asked.weight } else { 0 })
}

spec fn time_at_work(all: [Asked]) -> Int {
  all.sum(asked => if asked.activity() is not none { asked.weight } else { 0 })
}

spec fn time_away(all: [Asked]) -> Int {
  all.sum(asked => if asked.is_away() and not is_day_off(all, asked.date) {
    asked.weight
  } else {
    0
  })
}
