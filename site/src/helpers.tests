// What the page's tests share. Their clock starts on Monday, March 1, 2027, just after 9:00 UTC.
import json
import test_tabs { BrowserTab, css, open_blank_tab, open_tab, wait }
import time
import ./rules/diary { Diary }
import ./rules/schedule { Schedule, office_hours }
import ./speaker { Sound, Speaker }

// The chime is off, since a sound would move the test to Chromium, where waiting for hours is slow.
pub fn start_diary() -> BrowserTab {
  tab = open_tab("/")
  tab.store(:local, "chime", "false")
  tab.click("Start my diary")
  tab
}

pub fn saved_diary(tab: BrowserTab) -> Diary {
  json.try_decode<Diary>(tab.stored(:local, "diary") else "") else panic("no diary is saved")
}

// The moments that were drawn for today, which the page keeps to itself.
pub fn todays_moments(tab: BrowserTab) -> List<Moment> {
  saved_diary(tab).days[time.date(Clock.now())].prompts.map(prompt => prompt.at)
}

pub fn wait_until(moment: Moment) { wait(moment - Clock.now()) }

// Writes a time of day as the page does.
pub fn clock_time(moment: Moment) -> Text {
  of_day = time.time_of_day(moment)
  half = if of_day.hour < 12 { "AM" } else { "PM" }
  "{(of_day.hour + 11) % 12 + 1}:{of_day.minute.zero_pad(2)} {half}"
}

// Adds a working day for each string, from `first` on, with a prompt for each
// letter. A digit names that activity on time, and a letter from "a" names one late, with "a"
// for 0. An "x" is missed, and a "-" wasn't at work.
pub fn add_days(edit diary: Diary, first: Str, days: [Str], hours: Schedule = office_hours) {
  var date = date_of(first)
  diary.resume_at(date.start_of_day())
  for letters in days {
    while date.weekday() > 5 { date = next_day(date) }
    diary.set_schedule(Schedule { ..hours, prompts: letters.size }, date.start_of_day())
    diary.catch_up(date.start_of_day() + 9h)
    for index, letter in letters.bytes {
      at = diary.days[date].prompts[index].at
      match letter {
        '0'..='9' => diary.answer(date, index, :doing(letter - '0'), at)
        'a'..='j' => diary.answer(date, index, :doing(letter - 'a'), at + 1h)
        '-' => diary.answer(date, index, :not_at_work, at)
        else => {}
      }
    }

    date = next_day(date)
  }
}

// Adds the working days from `first` to `last` of someone whose weeks are all the same. Their
// Mondays are all meetings, and their other days are all analysis.
pub fn add_usual_days(edit diary: Diary, first: Str, last: Str) {
  dates = date_of(first).through(date_of(last)).filter(date => date.weekday() <= 5)
  days: List<Str> = dates.map(date => if date.weekday() == 1 { "333333" } else { "000000" })
  add_days(edit diary, first, days)
}

pub fn usual_diary(first: Str, last: Str) -> Diary {
  var diary = empty_diary()
  add_usual_days(edit diary, first, last)
  diary
}

pub fn date_of(text: Str) -> time.Date { time.Date.parse(text) else panic("that isn't a date") }

fn next_day(date: time.Date) -> time.Date { date.plus_days(1) else panic("the calendar has ended") }

pub fn empty_diary() -> Diary { Diary(5, office_hours, Clock.now()) }

// The diary is on leave until tomorrow, so that no prompt of today's disturbs the figures.
pub fn open_with(take diary: Diary, screen: Str, prompts: Int = 6) -> BrowserTab {
  diary.set_schedule(Schedule { ..office_hours, prompts }, Clock.now())
  diary.resume_at(Clock.now() + 12h)
  tab = open_tab("/")
  tab.store(:local, "chime", "false")
  tab.store(:local, "diary", json.encode(diary))
  tab.click(screen)
  tab
}

// Opens a diary on the evening of its last day, when all of its prompts have closed.
pub fn open_that_evening(take diary: Diary, screen: Str) -> BrowserTab {
  last = diary.days.keys().last() else panic("the diary has no days")

  // In Chromium, a wait that comes before the first tab is counted twice.
  open_tab("/").close()
  wait_until(last.start_of_day() + 20h)
  tab = open_with(diary, screen)
  expect saved_diary(tab).days == diary.days
  tab
}

// Adds or removes working days in Settings, and goes on to `screen`.
pub fn toggle_days(tab: BrowserTab, days: [Str], screen: Str) {
  tab.click("Settings")
  for day in days { tab.click(day) }
  tab.click("Save hours")
  tab.click(screen)
}

// A table cuts a figure short if it's even part of a pixel too wide for its cell's padding, which
// `overflows_horizontally` doesn't notice.
pub fn fits_its_cell(tab: BrowserTab, selector: Str, text: Str) -> Bool {
  cell = tab.bounding_box(css("td:has({selector})", text: text))
  tab.bounding_box(css("td {selector}", text: text)).width <= cell.width - 24.0
}

// The words and figures in each row of the table that's in `section`.
pub fn table_rows(tab: BrowserTab, section: Str) -> List<Text> {
  cells = tab.texts(css("{section} td:not(.chart)"))
  width = cells.size / tab.count(css("{section} td .activity"))
  cells.chunks(width).map(row => row.join(", "))
}

// Opens a diary of these days, which begin on a Monday, with eight prompts a day from now on.
pub fn open_days(days: [Str], screen: Str) -> BrowserTab {
  var diary = empty_diary()
  add_days(edit diary, "2026-11-02", days)
  open_with(diary, screen, prompts: 8)
}

pub fn repeated(count: Size, letters: Str) -> List<Str> { List.filled(count, letters) }

pub const day_off = "--------"

// Twelve weeks of two whole days and three mornings, shared equally by analysis and meetings.
// That's 14 hours a week of each. The days off come in the middle.
pub fn part_time_weeks(days_off: Size) -> List<Str> {
  six_weeks = List.filled(6, 0).flat_map(_ => repeated(2, "03030303") + repeated(3, "0303----"))
  six_weeks + repeated(days_off, day_off) + six_weeks
}

pub const later = "Ask me in 30 minutes"

pub fn today_at(hour: Int, minute: Int) -> Moment {
  date_of("2027-03-01").start_of_day() + 1h * hour + 1m * minute
}

// A wait is rounded down to whole milliseconds, which would leave the clock just short.
pub fn wait_till(hour: Int, minute: Int) { wait_until(today_at(hour, minute) + 1ms) }

// A tab with no page yet. Its diary has a day of six prompts, which begin at 10:12, after a week of
// answers. Notifications are allowed.
pub fn set_up_day(
  second: (Int, Int) = (11, 30),
  fifth: (Int, Int) = (15, 0),
  last: (Int, Int) = (16, 0),
  has_chime: Bool = false,
) -> BrowserTab {
  var diary = usual_diary("2027-02-22", "2027-02-26")
  diary.catch_up(today_at(9, 0))
  var text = json.encode(diary)
  for index, (hour, minute) in [(10, 12), second, (12, 55), (14, 0), fifth, last] {
    drawn = diary.days[date_of("2027-03-01")].prompts[index].at
    text = text.replace(json.encode(drawn), json.encode(today_at(hour, minute)))
  }

  tab = open_blank_tab()
  tab.store(:local, "chime", "{has_chime}")
  tab.store(:local, "diary", text)
  tab.set_allowed(:notifications, true)
  tab
}

pub fn open_day(
  second: (Int, Int) = (11, 30),
  fifth: (Int, Int) = (15, 0),
  last: (Int, Int) = (16, 0),
  has_chime: Bool = false,
) -> BrowserTab {
  tab = set_up_day(second: second, fifth: fifth, last: last, has_chime: has_chime)
  tab.visit("/")
  if tab.is_visible("Notify me") { tab.click("Notify me") }
  tab
}

// The time of the prompt that's on the card, or nothing.
pub fn card(tab: BrowserTab) -> Text {
  tab.texts(css(".prompt .eyebrow")).join("").replace("Chance picked ", "")
}

// The time of the prompt that each notification so far was for.
pub fn calls(tab: BrowserTab) -> List<Text> {
  tab.browser_messages().map(message => message.cut_text(": Chance picked ").1 else message)
}

// A browser that plays nothing until the test says that the page has been clicked.
pub shared type FakeSpeaker { pub is_clicked: Bool = true, pub heard: Int = 0 }

pub FakeSpeaker is Speaker {
  fn sound(self) -> Sound {
    if @is_clicked { :ready } else { :held_back }
  }

  fn wake(self) -> Speaker.wake { :done }

  fn wait_for_change(self) -> Speaker.wait_for_change { :steady }

  fn play(edit self) {
    if @is_clicked { @heard += 1 }
  }
}
