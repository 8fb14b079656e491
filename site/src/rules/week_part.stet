// An activity's part of the whole scheduled week, which is what its hours are worked out from.
// Unlike its share, this counts time away from work as time that wasn't spent on it.
import ./asked { Asked, is_day_off, without_days_off }
import ./margin { Spread, in_points, usual_width }
import ./prompt { ActivityId }
import ./schedule { Schedule }
import ./tally { Percent, is_nearest, percent_of, time_at_work, time_on, weight_of }

// The margin is in percentage points.
pub data WeekPart { percent: Percent, margin: Size }

// It's none until a prompt has been answered on a day that wasn't a day off.
pub fn WeekPart.of(all: [Asked], activity: ActivityId) -> WeekPart? {
  spec week = time_at_work(all) + time_away(all)
  claim (result is none) == (week == 0)
  claim if result is some(part) { is_nearest(part.percent, time_on(all, activity), week) }

  // But for rounding, an activity's part and the time away fit in one week together.
  claim if result is some(part) {
    (2 * part.percent - 1) * week + 200 * time_away(all) <= 200 * week
  }

  worked = without_days_off(all)
  named = weight_of(worked, asked => asked.activity() == activity)
  whole = time_answered(worked)
  prove named == time_on(all, activity)
  prove whole == week
  if whole == 0 { return none }
  spread = Spread.among(worked, activity, asked => asked.prompt.answer is not none)
    else panic("some prompt has been answered")
  WeekPart { percent: percent_of(named, whole), margin: in_points(spread.margin(usual_width)) }
}

// How much of the week that's now set isn't spent at work, to the nearest hour.
pub fn hours_away(all: [Asked], schedule: Schedule) -> Int {
  spec hour = 60 * (time_at_work(all) + time_away(all))
  spec away = time_away(all) * schedule.minutes_a_week()
  claim if hour == 0 {
    result == 0
  } else {
    (2 * result - 1) * hour <= 2 * away < (2 * result + 1) * hour
  }

  worked = without_days_off(all)
  (part, whole) = (weight_of(worked, asked => asked.is_away()), time_answered(worked))
  prove part == time_away(all)
  prove whole == time_at_work(all) + time_away(all)
  if whole == 0 { return 0 }
  minutes = i128(part) * schedule.minutes_a_week() / whole
  Int((minutes + 30) / 60)
}

fn time_answered(all: [Asked]) -> Int {
  weight_of(all, asked => asked.activity() is not none) + weight_of(all, asked => asked.is_away())
}

spec fn time_away(all: [Asked]) -> Int {
  all.sum(asked => if asked.is_away() and not is_day_off(all, asked.date) {
    asked.weight
  } else {
    0
  })
}
