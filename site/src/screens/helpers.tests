// The people in the tests of Team. They answer on every weekday, unless a test says otherwise.
import time { TimeOfDay }
import ../helpers { add_days, date_of }
import ../rules/diary { Diary }
import ../rules/schedule { Schedule, office_hours }

pub const mornings = Schedule {
  ..office_hours,
  to: TimeOfDay { hour: 13, minute: 0, second: 0, ms: 0 },
}

// Adds the same day on each weekday from `first` to `last`, in the letters that add_days takes.
pub fn add_weekdays(edit diary: Diary, first: Str, last: Str, letters: Str) {
  count = date_of(first).through(date_of(last)).count(date => date.weekday() <= 5)
  hours = copy diary.schedule
  add_days(edit diary, first, List.filled(count, letters), hours: hours)
}

pub fn diary_of(
  seed: u32,
  letters: Str,
  first: Str = "2027-01-04",
  last: Str = "2027-02-26",
  hours: Schedule = office_hours,
) -> Diary {
  var diary = Diary(seed, hours, Clock.now())
  add_weekdays(edit diary, first, last, letters)
  diary
}

pub fn ann() -> Diary { diary_of(1, "333000") }
