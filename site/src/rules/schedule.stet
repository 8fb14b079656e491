// When someone works, and how often they want to be asked.
import json { Json }
import locale
import time { Date, TimeOfDay }
import ./day { PromptCount }

// Monday is 1, and Sunday is 7.
pub type Weekday = Int where 1 <= it <= 7

pub const shortest_day = 60

pub data Schedule { weekdays: List<Weekday>, from: TimeOfDay, to: TimeOfDay, prompts: PromptCount }
  where not weekdays.is_empty() and minutes_between(from, to) >= shortest_day

pub Schedule is Json

// One date's working hours.
pub data Shift { date: Date, start: Moment, end: Moment }

pub const office_hours = Schedule {
  weekdays: [1, 2, 3, 4, 5],
  from: TimeOfDay { hour: 9, minute: 0, second: 0, ms: 0 },
  to: TimeOfDay { hour: 17, minute: 0, second: 0, ms: 0 },
  prompts: 6,
}

pub fn minutes_between(from: TimeOfDay, to: TimeOfDay) -> Int {
  claim result == to.ms_since_midnight() / 60_000 - from.ms_since_midnight() / 60_000

  (to.hour - from.hour) * 60 + to.minute - from.minute
}

pub fn Schedule.minutes_a_day(self) -> Int { minutes_between(@from, @to) }

pub fn Schedule.days_a_week(self) -> Int {
  // Each day of the week that's worked counts once.
  claim result == range_list(1, 8).count(day => @weekdays.has(day))
  claim result >= 1

  [1, 2, 3, 4, 5, 6, 7].count(day => @weekdays.has(day))
}

pub fn Schedule.minutes_a_week(self) -> Int {
  // Each day of the week that's worked counts once.
  claim result == range_list(1, 8).sum(day => if @weekdays.has(day) { @minutes_a_day() } else { 0 })
  claim result >= shortest_day

  @minutes_a_day() * @days_a_week()
}

// The hours are those on the device's clock. It's none for a day that isn't worked.
pub fn Schedule.shift_on(self, date: Date) -> Shift? {
  claim if result is some(shift) { shift.date == date and @weekdays.has(date.weekday()) }

  if not @weekdays.has(date.weekday()) { return none }
  Shift { date, start: try locale.moment_at(date, @from), end: try locale.moment_at(date, @to) }
}

pub fn date_at(moment: Moment) -> Date {
  locale.local_date(moment) else panic("the device has no time zone")
}

pub fn moment_on(date: Date, hour: time.Hour) -> Moment {
  of_day = TimeOfDay { hour, minute: 0, second: 0, ms: 0 }
  locale.moment_at(date, of_day) else panic("the device has no time zone")
}
