// Whether a period has enough days to be judged. A margin only allows for which moments were drawn
// on the days that there are, so it can't tell that a Monday is unlike the rest of the week.
import time { Date }
import ./asked { Asked }
import ./schedule { Schedule }
import ./tally { has_activity }

// The days on which some activity was named, on time or late.
pub fn answered_days(all: [Asked]) -> Set<Date> {
  claim every date: Date {
    result.has(date) == any asked in all { asked.date == date and asked.activity() is not none }
  }

  var days = Set<Date>()
  for asked in all {
    if asked.activity() is not none { days.add(asked.date) }
  }

  days
}

// Any days will do, so long as there are as many as the week has working days.
pub fn is_long_enough(all: [Asked], schedule: Schedule) -> Bool {
  // Claims about changes, charts and questions call this, and would share a slip in it.
  claim result == (answered_days(all).size >= schedule.days_a_week())
  claim if result { has_activity(all) }

  // One day never stands for the week of someone who works more than one.
  claim if result and schedule.weekdays.any(day => day != schedule.weekdays[0]) {
    every date: Date {
      any asked in all { asked.date != date and asked.activity() is not none }
    }
  }

  answered_days(all).size >= schedule.days_a_week()
}
