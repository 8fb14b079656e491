// An activity's part of the whole scheduled week, which is what its hours are worked out from.
// Unlike its share, this counts time away from work as time that wasn't spent on it.
import ./asked { Asked, is_day_off, without_days_off }
import ./margin { Spread, in_points, usual_width }
import ./prompt { ActivityId }
import ./schedule { Schedule }
import ./tally { Percent, is_nearest, percent_of, time_at_work, time_missed, time_on, weight_of }

// The margin is in percentage points.
pub data WeekPart { percent: Percent, margin: Size } where margin >= 1

// A range of time in a week, since one number would look surer than it is.
pub data TimeRange { least_minutes: Int, most_minutes: Int }

// It's none until a prompt has been answered on a day that wasn't a day off.
pub fn WeekPart.of(all: [Asked], activity: ActivityId) -> WeekPart? {
  spec week = time_at_work(all) + time_away(all)
  claim (result is none) == (week == 0)
  claim if result is some(part) { is_nearest(part.percent, time_on(all, activity), week) }

  // But for rounding, an activity's part and the time away fit in one week together.
  claim if result is some(part) {
    (2 * part.percent - 1) * week + 200 * time_away(all) <= 200 * week
  }

  worked = without_days_off(all)
  named = weight_of(worked, asked => asked.activity() == activity)
  whole = time_answered(worked)
  prove named == time_on(all, activity)
  prove whole == week
  if whole == 0 { return none }
  spread = Spread.among(worked, activity, asked => asked.prompt.answer is not none)
    else panic("some prompt has been answered")
  WeekPart { percent: percent_of(named, whole), margin: in_points(spread.margin(usual_width)) }
}

// The part, give or take its margin, of the week that's now set. Each end is rounded outward to a
// whole hour, but never past the end of the week.
pub fn WeekPart.time_in(self, schedule: Schedule) -> TimeRange {
  // These are in hundredths of a minute.
  spec week = schedule.minutes_a_week()
  spec low = max(@percent - @margin, 0) * week
  spec high = min(@percent + @margin, 100) * week
  claim low - 6000 < 100 * result.least_minutes <= low and result.least_minutes % 60 == 0
  claim high <= 100 * result.most_minutes < high + 6000
  claim result.most_minutes % 60 == 0 or result.most_minutes == week

  // Nobody is shown more hours than their week has.
  claim 0 <= result.least_minutes < result.most_minutes <= week

  minutes = schedule.minutes_a_week()
  least_hours = max(@percent - @margin, 0) * minutes / (100 * 60)
  most_hours = (min(@percent + @margin, 100) * minutes).ceil_div(100 * 60)
  TimeRange { least_minutes: 60 * least_hours, most_minutes: min(60 * most_hours, minutes) }
}

// For all its rounding, the range holds the time that the answers themselves give the activity. So
// its low end leaves room in the week for all of the time away.
pub proof fn range_holds_the_answers(all: [Asked], activity: ActivityId, schedule: Schedule) {
  spec whole = time_at_work(all) + time_away(all)
  spec week = schedule.minutes_a_week()
  claim if WeekPart.of(all, activity) returns some(part) and part.time_in(schedule) returns range {
    range.least_minutes * whole <= time_on(all, activity) * week <= range.most_minutes * whole
      and range.least_minutes * whole + time_away(all) * week <= week * whole
  }

  if WeekPart.of(all, activity) returns some(part) and part.time_in(schedule) returns range {
    spec named = time_on(all, activity)
    prove named + time_away(all) <= whole
    scales_up(
      100 * range.least_minutes,
      max(part.percent - part.margin, 0),
      week,
      100 * named,
      whole,
    )
    scales_down(
      100 * range.most_minutes,
      min(part.percent + part.margin, 100),
      week,
      100 * named,
      whole,
    )
  }
}

proof fn scales_up(low: Int, percent: Int, week: Int, part: Int, whole: Int) {
  require week > 0, whole > 0, low <= percent * week, percent * whole <= part

  claim low * whole <= part * week
}

proof fn scales_down(high: Int, percent: Int, week: Int, part: Int, whole: Int) {
  require week > 0, whole > 0, high >= percent * week, percent * whole >= part

  claim high * whole >= part * week
}

// How much of the week that's now set isn't spent at work, to the nearest hour.
pub fn hours_away(all: [Asked], schedule: Schedule) -> Int {
  spec hour = 60 * (time_at_work(all) + time_away(all))
  spec away = time_away(all) * schedule.minutes_a_week()
  claim if hour == 0 {
    result == 0
  } else {
    (2 * result - 1) * hour <= 2 * away < (2 * result + 1) * hour
  }

  worked = without_days_off(all)
  (part, whole) = (weight_of(worked, asked => asked.is_away()), time_answered(worked))
  prove part == time_away(all)
  prove whole == time_at_work(all) + time_away(all)
  if whole == 0 { return 0 }
  minutes = i128(part) * schedule.minutes_a_week() / whole
  Int((minutes + 30) / 60)
}

// How much of the week that's now set the missed prompts stand for. It's rounded up to a whole
// hour, but never past the end of the week.
pub fn minutes_missed(all: [Asked], schedule: Schedule) -> Int {
  spec week = schedule.minutes_a_week()
  spec decided = time_at_work(all) + time_away(all) + time_missed(all)
  claim (result == 0) == (time_missed(all) == 0)
  claim if result > 0 {
    (result - 60) * decided < time_missed(all) * week <= result * decided
  }

  claim 0 <= result <= week and (result % 60 == 0 or result == week)

  missed = weight_of(all, asked => asked.status is :missed)
  if missed == 0 { return 0 }
  answered = time_answered(without_days_off(all))
  prove answered == time_at_work(all) + time_away(all)
  minutes = schedule.minutes_a_week()
  hour = 60 * i128(answered + missed)
  hours = Int((i128(missed) * minutes + hour - 1) / hour)
  min(60 * hours, minutes)
}

// Suppose that `part` of the answered time went on something, and `hidden` of the missed time did
// too. Counting the missed time moves its place in the week by no more than `minutes_missed`.
pub proof fn missed_time_moves_no_further(
  all: [Asked],
  schedule: Schedule,
  part: Size,
  hidden: Size,
) {
  spec answered = time_at_work(all) + time_away(all)
  spec decided = answered + time_missed(all)
  spec moved = (part + hidden) * answered - part * decided

  require part <= answered, hidden <= time_missed(all)

  claim if minutes_missed(all, schedule) returns reach {
    moved.abs() * schedule.minutes_a_week() <= reach * answered * decided
  }

  if minutes_missed(all, schedule) returns reach {
    mixes_within(answered, time_missed(all), part, hidden, schedule.minutes_a_week(), reach)
  }
}

proof fn mixes_within(answered: Int, missed: Int, part: Int, hidden: Int, week: Int, reach: Int) {
  spec moved = (part + hidden) * answered - part * (answered + missed)

  require 0 <= part <= answered, 0 <= hidden <= missed, week > 0
  require missed * week <= reach * (answered + missed)

  claim moved.abs() * week <= reach * answered * (answered + missed)
}

fn time_answered(all: [Asked]) -> Int {
  weight_of(all, asked => asked.activity() is not none) + weight_of(all, asked => asked.is_away())
}

spec fn time_away(all: [Asked]) -> Int {
  all.sum(asked => if asked.is_away() and not is_day_off(all, asked.date) {
    asked.weight
  } else {
    0
  })
}
