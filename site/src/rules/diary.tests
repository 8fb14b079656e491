import messages
import ./schedule { office_hours }

with Intl = messages.English { offset: 0s }

const monday = Date { year: 2027, month: 3, day: 1 }

fn on_day(day: Int, since_midnight: Duration) -> Moment {
  monday.with_day(day).start_of_day() + since_midnight
}

// Each drawn day's date, length and number of prompts.
fn Diary.outline(self) -> List<(Int, Int, Int)> {
  @days.keys().map(date => (date.day, @days[date].minutes, @days[date].prompts.size))
}

test "a day is drawn when it begins, and a weekend isn't" {
  var diary = Diary(7, office_hours, on_day(5, 8h))
  diary.catch_up(on_day(5, 9h - 1s))
  expect diary.outline() == []
  diary.catch_up(on_day(8, 9h))
  expect diary.outline() == [(5, 480, 6), (8, 480, 6)]
}

test "a diary that starts in the afternoon asks nothing about the morning" {
  start = on_day(1, 14h + 30s)
  var diary = Diary(7, office_hours, start)
  diary.catch_up(start)
  expect diary.outline() == [(1, 179, 3)]
  expect diary.days[monday].prompts.all(prompt => prompt.at >= start)
}

test "a diary that starts after work has nothing due that day" {
  expect Diary(7, office_hours, on_day(1, 17h - 30s)).shifts_due(on_day(1, 18h)) == []
}

test "the moments are the same whether the page was open or closed" (seed: u32) {
  var watched = Diary(seed, office_hours, on_day(1, 8h))
  var ignored = copy watched
  for day in 1..=5 { watched.catch_up(on_day(day, 9h)) }
  ignored.catch_up(on_day(5, 20h))
  expect watched.days == ignored.days
  offsets = watched.days.values().map(day => day.prompts.map(prompt => prompt.at - day.start))
  expect Set.of(offsets).size == 5
}

test "a new schedule leaves today's moments alone" {
  var diary = Diary(7, office_hours, on_day(1, 8h))
  diary.catch_up(on_day(1, 10h))
  diary.set_schedule(Schedule { ..office_hours, prompts: 12 }, on_day(1, 10h))
  diary.catch_up(on_day(2, 10h))
  expect diary.outline() == [(1, 480, 6), (2, 480, 12)]
}

test "a new working day isn't drawn for the weeks before it was added" {
  var diary = Diary(7, Schedule { ..office_hours, weekdays: [1] }, on_day(1, 8h))
  diary.catch_up(on_day(9, 13h))
  diary.set_schedule(office_hours, on_day(9, 13h))
  diary.catch_up(on_day(9, 13h))
  expect diary.outline() == [(1, 480, 6), (8, 480, 6), (9, 240, 3)]
}

test "nothing is drawn during leave, even if the schedule changes" {
  var diary = Diary(7, office_hours, on_day(1, 8h))
  diary.resume_at(on_day(10, 0s))
  diary.set_schedule(Schedule { ..office_hours, prompts: 3 }, on_day(2, 8h))
  diary.catch_up(on_day(3, 12h))
  diary.catch_up(on_day(10, 12h))
  expect diary.outline() == [(10, 480, 3)]
}

test "a clock that jumps far ahead and back doesn't stop the diary" {
  var diary = Diary(7, office_hours, on_day(1, 8h))
  diary.catch_up(on_day(1, 24h * 30_000))
  expect diary.days.size < 270
  diary.catch_up(on_day(1, 10h))
  expect diary.days.has(monday)
}

test "a saved diary reads back, unless it names an activity that isn't there" {
  var diary = Diary(7, office_hours, on_day(1, 8h))
  diary.catch_up(on_day(1, 9h))
  diary.answer(monday, 0, :doing(7), diary.days[monday].prompts[0].at)
  diary.volunteer(2, "Release notes", on_day(1, 12h))
  saved = json.encode(diary)
  expect json.try_decode<Diary>(saved) == diary
  expect json.try_decode<Diary>(saved.replace(`"doing":7`, `"doing":8`)) is none
}

test "two diaries aren't asked at the same moments" (seed: u32) {
  var mine = Diary(seed, office_hours, on_day(1, 8h))
  var yours = Diary(seed +% 1, office_hours, on_day(1, 8h))
  mine.catch_up(on_day(1, 9h))
  yours.catch_up(on_day(1, 9h))
  expect mine.days[monday].prompts != yours.days[monday].prompts
}
