// Builds the diaries that the page's tests open.
import time
import ../rules/diary { Diary }
import ../rules/schedule { Schedule, office_hours }

// Adds a working day for each string, from `first` on, with a prompt for each
// letter. A digit names that activity on time, and a letter from "a" names one late, with "a"
// for 0. An "x" is missed, and a "-" wasn't at work.
pub fn add_days(edit diary: Diary, first: Str, days: [Str], hours: Schedule = office_hours) {
  var date = date_of(first)
  diary.resume_at(date.start_of_day())
  for letters in days {
    while date.weekday() > 5 { date = next_day(date) }
    diary.set_schedule(Schedule { ..hours, prompts: letters.size }, date.start_of_day())
    diary.catch_up(date.start_of_day() + 9h)
    for index, letter in letters.bytes {
      at = diary.days[date].prompts[index].at
      match letter {
        '0'..='9' => diary.answer(date, index, :doing(letter - '0'), at)
        'a'..='j' => diary.answer(date, index, :doing(letter - 'a'), at + 1h)
        '-' => diary.answer(date, index, :not_at_work, at)
        else => {}
      }
    }

    date = next_day(date)
  }
}

// Adds the working days from `first` to `last` of someone whose weeks are all the same. Their
// Mondays are all meetings, and their other days are all analysis.
pub fn add_usual_days(edit diary: Diary, first: Str, last: Str) {
  dates = date_of(first).through(date_of(last)).filter(date => date.weekday() <= 5)
  days: List<Str> = dates.map(date => if date.weekday() == 1 { "333333" } else { "000000" })
  add_days(edit diary, first, days)
}

// A diary of just these days, which begin on a Monday in November.
pub fn diary_with(days: [Str]) -> Diary {
  var diary = empty_diary()
  add_days(edit diary, "2026-11-02", days)
  diary
}

pub fn usual_diary(first: Str, last: Str) -> Diary {
  var diary = empty_diary()
  add_usual_days(edit diary, first, last)
  diary
}

pub fn date_of(text: Str) -> time.Date { time.Date.parse(text) else panic("that isn't a date") }

fn next_day(date: time.Date) -> time.Date { date.plus_days(1) else panic("the calendar has ended") }

pub fn empty_diary() -> Diary { Diary(5, office_hours, Clock.now()) }

pub fn repeated(count: Size, letters: Str) -> List<Str> { List.filled(count, letters) }

pub const day_off = "--------"

// Twelve weeks of two whole days and three mornings, shared equally by analysis and meetings.
// That's 14 hours a week of each. The days off come in the middle.
pub fn part_time_weeks(days_off: Size) -> List<Str> {
  six_weeks = List.filled(6, 0).flat_map(_ => repeated(2, "03030303") + repeated(3, "0303----"))
  six_weeks + repeated(days_off, day_off) + six_weeks
}
