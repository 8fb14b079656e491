// Builds lists of prompts from a short notation, for the tests of the estimates.
import time { Date }
import ./activities { Activities }
import ./asked { Asked, made_up }
import ./day { max_prompts, parts_per_minute }
import ./prompt { Prompt }
import ./schedule { Schedule, office_hours }
import ./team_file { TeamFile }

pub const march_1 = Date { year: 2027, month: 3, day: 1 }

// In this week one answer makes a period long enough, so the figures can be tried on any answers.
pub const one_day_week = Schedule { ..office_hours, weekdays: [1] }

// One eight-hour day, with a prompt for each letter. A digit names that activity, "x" is missed,
// "-" wasn't at work, and "?" is still waiting.
pub fn one_day(letters: Str, date: Date = march_1) -> List<Asked> {
  at = date.start_of_day() + 9h
  weight = 480 * parts_per_minute / letters.size
  var day = List<Asked>()
  for index, letter in letters.bytes {
    var prompt = Prompt(at)
    if letter.to_digit(10) is some(id) { _ = prompt.give(:doing(Size(id)), at) }
    if letter == '-' { _ = prompt.give(:not_at_work, at) }
    day.push(made_up(date, index, prompt, weight, if letter == '?' { at } else { at + 9h }))
  }

  day
}

// The same day, over and over.
pub fn days_of(count: Size, letters: Str, date: Date = march_1) -> List<Asked> {
  List.filled(count, 0).flat_map(_ => one_day(letters, date: date))
}

// A day for each string, each on its own date.
pub fn day_by_day(days: [Text], first: Date = march_1) -> List<Asked> {
  var all = List<Asked>()
  for number, letters in days {
    all.append(one_day(letters, date: first.plus_days(number) else panic("the calendar has ended")))
  }

  all
}

// The file of someone with these days in each month from March on. One answer is enough for a
// month.
pub fn file_with(
  name: Str,
  months: [List<Text>],
  activities: Activities = Activities.usual(),
) -> TeamFile {
  var all = List<Asked>()
  for at, days in months {
    all.append(day_by_day(days, first: Date { ..march_1, month: 3 + at }))
  }

  today = Date { ..march_1, month: 12 }
  TeamFile.of(name, name, activities, one_day_week, all, today, today.start_of_day())
    else panic("no month has an answer")
}

pub table Mark | letter: Str {
  first        | "0"
  second       | "1"
  away         | "-"
  missed       | "x"
  waiting      | "?"
}

pub type DrawnDay = List<Mark> where 1 <= it.size <= max_prompts

pub fn letters_of(day: DrawnDay) -> Text { day.map(mark => mark.letter).join("") }
