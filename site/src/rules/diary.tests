import messages
import time
import ./schedule { Weekday, office_hours }

with Intl = messages.English { offset: 0s }

const monday = Date { year: 2027, month: 3, day: 1 }

fn on_day(day: Int, since_midnight: Duration) -> Moment {
  monday.with_day(day).start_of_day() + since_midnight
}

// Each drawn day's date, length and number of prompts.
fn Diary.outline(self) -> List<(Int, Int, Int)> {
  @days.keys().map(date => (date.day, @days[date].minutes, @days[date].prompts.size))
}

test "a day is drawn when it begins, and a weekend isn't" {
  var diary = Diary(7, office_hours, on_day(5, 8h))
  diary.catch_up(on_day(5, 9h - 1s))
  expect diary.outline() == []
  diary.catch_up(on_day(8, 9h))
  expect diary.outline() == [(5, 480, 6), (8, 480, 6)]
}

test "a diary that starts in the afternoon asks nothing about the morning" {
  start = on_day(1, 14h + 30s)
  var diary = Diary(7, office_hours, start)
  diary.catch_up(start)
  expect diary.outline() == [(1, 179, 3)]
  expect diary.days[monday].prompts.all(prompt => prompt.at >= start)
}

test "a diary that starts after work has nothing due that day" {
  expect Diary(7, office_hours, on_day(1, 17h - 30s)).shifts_due(on_day(1, 18h)) == []
}

test "the moments are the same whether the page was open or closed" (seed: u32) {
  var watched = Diary(seed, office_hours, on_day(1, 8h))
  var ignored = copy watched
  for day in 1..=5 { watched.catch_up(on_day(day, 9h)) }
  ignored.catch_up(on_day(5, 20h))
  expect watched.days == ignored.days
  offsets = watched.days.values().map(day => day.prompts.map(prompt => prompt.at - day.start))
  expect Set.of(offsets).size == 5
}

test "a new schedule leaves today's moments alone" {
  var diary = Diary(7, office_hours, on_day(1, 8h))
  diary.catch_up(on_day(1, 10h))
  diary.set_schedule(Schedule { ..office_hours, prompts: 12 }, on_day(1, 10h))
  diary.catch_up(on_day(2, 10h))
  expect diary.outline() == [(1, 480, 6), (2, 480, 12)]
}

test "a new working day isn't drawn for the weeks before it was added" {
  var diary = Diary(7, Schedule { ..office_hours, weekdays: [1] }, on_day(1, 8h))
  diary.catch_up(on_day(9, 13h))
  diary.set_schedule(office_hours, on_day(9, 13h))
  diary.catch_up(on_day(9, 13h))
  expect diary.outline() == [(1, 480, 6), (8, 480, 6), (9, 240, 3)]
}

test "nothing is drawn during leave, even if the schedule changes" {
  var diary = Diary(7, office_hours, on_day(1, 8h))
  diary.resume_at(on_day(10, 0s))
  diary.set_schedule(Schedule { ..office_hours, prompts: 3 }, on_day(2, 8h))
  diary.catch_up(on_day(3, 12h))
  diary.catch_up(on_day(10, 12h))
  expect diary.outline() == [(10, 480, 3)]
}

test "a clock that jumps far ahead and back doesn't stop the diary" {
  var diary = Diary(7, office_hours, on_day(1, 8h))
  diary.catch_up(on_day(1, 24h * 30_000))
  expect diary.days.size < 270
  diary.catch_up(on_day(1, 10h))
  expect diary.days.has(monday)
}

test "a trip west doesn't add a day from before the diary began" {
  // It's started after work on Monday, which is only 10:00 where it's opened on Friday.
  var diary = Diary(7, office_hours, on_day(1, 18h))
  diary.catch_up(on_day(4, 12h))
  with Intl = messages.English { offset: -8h } { diary.catch_up(on_day(5, 18h)) }
  expect diary.outline() == [(2, 480, 6), (3, 480, 6), (4, 480, 6), (5, 480, 6)]
}

test "a trip west doesn't add the last day of time off that's over" {
  var diary = Diary(7, office_hours, on_day(1, 8h))
  diary.resume_at(on_day(3, 0s))
  diary.catch_up(on_day(4, 12h))
  with Intl = messages.English { offset: -11h } { diary.catch_up(on_day(5, 21h)) }
  expect diary.outline() == [(3, 480, 6), (4, 480, 6), (5, 480, 6)]
}

test "a saved diary reads back, unless it names an activity that isn't there" {
  var diary = Diary(7, office_hours, on_day(1, 8h))
  diary.catch_up(on_day(1, 9h))
  diary.answer(monday, 0, :doing(7), diary.days[monday].prompts[0].at)
  diary.volunteer(2, "Release notes", on_day(1, 12h))
  saved = json.encode(diary)
  expect json.try_decode<Diary>(saved) == diary
  expect json.try_decode<Diary>(saved.replace(`"doing":7`, `"doing":8`)) is none
}

test "a saved diary is refused if a moment has been moved out of its stretch" {
  var diary = Diary(7, office_hours, on_day(1, 8h))
  diary.catch_up(on_day(1, 9h))
  first = json.encode(diary.days[monday].prompts[0].at)
  moved = json.encode(on_day(1, each(9h - 1s, 10h + 20m, 16h, 24h * 400)))
  expect json.try_decode<Diary>(json.encode(diary).replace(first, moved)) is none
}

test "a saved diary is refused if it offers more activities than there are keys" {
  var diary = Diary(7, office_hours, on_day(1, 8h))
  diary.set_offered(0, false, monday.start_of_day())
  for name in ["Training", "Travel"] { diary.add_activity(name, monday.start_of_day()) }
  saved = json.encode(diary)
  expect json.try_decode<Diary>(saved) == diary
  expect json.try_decode<Diary>(saved.replace(`"is_offered":false`, `"is_offered":true`)) is none
}

test "a weekday that a saved diary lists twice doesn't lengthen the week" {
  saved = json.encode(Diary(7, office_hours, on_day(1, 8h))).replace("[1,2,", "[1,1,2,")
  schedule = json.try_decode<Diary>(saved)?.schedule else panic("it was refused")
  expect schedule.weekdays.size == 6 and schedule.minutes_a_week() == 40 * 60
}

test "two diaries aren't asked at the same moments" (seed: u32) {
  var mine = Diary(seed, office_hours, on_day(1, 8h))
  var yours = Diary(seed +% 1, office_hours, on_day(1, 8h))
  mine.catch_up(on_day(1, 9h))
  yours.catch_up(on_day(1, 9h))
  expect mine.days[monday].prompts != yours.days[monday].prompts
}

test "a diary that was shut for years makes up today and the 366 days before it" {
  var diary = Diary(7, Schedule { ..office_hours, weekdays: [1, 2, 3, 4, 5, 6, 7] }, on_day(1, 8h))
  diary.catch_up(on_day(1, 24h * 1000 + 10h))
  expect diary.days.size == 367 and diary.days.keys().first() == monday.plus_days(634)
}

type Hour = Int where 0 <= it <= 23
type FewDays = Int where 1 <= it <= 3

type Step =
  | wait(hours: Hour)
  | wait_days(FewDays)
  | set_hours(weekday_off: Weekday, one_end: Hour, other_end: Hour, prompts: PromptCount)
  | pause(FewDays)
  | come_back

type Steps = List<Step> where it.size <= 20

// A diary whose page is never closed, and which looks at the local clock on every hour. Its times
// are in hours since Monday began, and its days are a start, a length and a number of prompts.
data Watcher { now: Int, back_at: Int, schedule: Schedule, days: List<(Int, Int, Int)> }

fn Watcher.look(edit self) {
  (day, hour) = (@now / 24, @now % 24)
  (from, to) = (@schedule.from.hour, @schedule.to.hour)
  if @now < @back_at or @days.any(drawn => drawn.0 / 24 == day) { return }
  if @schedule.weekdays.has(day % 7 + 1) and from <= hour < to {
    @days.push((@now, to - hour, (@schedule.prompts * (to - hour)).ceil_div(to - from)))
  }
}

fn Watcher.wait(edit self, hours: Int) {
  for _ in 0..hours {
    @now += 1
    @look()
  }
}

test "the days that are drawn are those that a page left open would have seen" (
  steps: Steps,
  zone: Hour,
) {
  offset = 1h * (zone - 11)
  with Intl = messages.English { offset } { compare_with_watcher(steps, on_day(1, 0s) - offset) }
}

fn compare_with_watcher(steps: [Step], midnight: Moment) {
  var diary = Diary(7, office_hours, midnight)
  var model = Watcher { now: 0, back_at: 0, schedule: office_hours, days: [] }
  for step in steps {
    match step {
      :wait(hours) => model.wait(hours)
      :wait_days(days) => model.wait(24 * days)
      :set_hours(weekday_off, one_end, other_end, prompts) => if one_end != other_end {
        model.schedule = Schedule {
          weekdays: [1, 2, 3, 4, 5, 6, 7]
            .filter(day => day != weekday_off)
            .map(day => Weekday(day)),
          from: time.TimeOfDay { ..office_hours.from, hour: min(one_end, other_end) },
          to: time.TimeOfDay { ..office_hours.to, hour: max(one_end, other_end) },
          prompts,
        }

        diary.set_schedule(model.schedule, midnight + 1h * model.now)
      }
      :pause(days) => {
        model.back_at = (model.now / 24 + days) * 24
        diary.resume_at(midnight + 1h * model.back_at)
      }
      :come_back => {
        model.back_at = model.now
        diary.resume_at(midnight + 1h * model.now)
      }
    }

    model.look()
    diary.catch_up(midnight + 1h * model.now)
    drawn = diary.days.values()
      .map(day => ((day.start - midnight) / 1h, day.minutes / 60, Int(day.prompts.size)))
    expect drawn == model.days
  }
}

// The expected text was worked out separately, in Python. Teams have saved ones like it.
test "a diary's fingerprint is its own, and lasts through whatever is done to it" {
  set_time_limit(120s)
  var diary = Diary(5, office_hours, on_day(1, 8h))
  expect diary.fingerprint() == "f3664e718704c4b3"
  diary.catch_up(on_day(9, 12h))
  diary.set_schedule(Schedule { ..office_hours, prompts: 2 }, on_day(9, 12h))
  expect diary.fingerprint() == "f3664e718704c4b3"
  expect Diary(6, office_hours, on_day(1, 8h)).fingerprint() != "f3664e718704c4b3"
}
