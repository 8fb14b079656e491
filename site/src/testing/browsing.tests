// Opens, drives and reads the page in its tests. Their clock starts on Monday, March 1, 2027, just
// after 9:00 UTC.
//
// A test gets its tab in one of three ways. `start_diary` begins a diary as a newcomer would.
// `open_on_leave` opens one that the test has built, as `open_that_evening` does on a later date.
// fixed_day.tests has the third, for prompts that come at known times.
import json { Json }
import test_tabs { BrowserTab, css, open_tab, wait }
import time
import ../rules/diary { Diary }
import ../rules/prompt { Reply }
import ../rules/schedule { Schedule, office_hours }

// The chime is off, since a sound would move the test to Chromium, where waiting for hours is slow.
pub fn start_diary() -> BrowserTab {
  tab = open_tab("/")
  tab.store(:local, "chime", "false")
  tab.click("Start my diary")
  tab
}

pub fn saved_diary(tab: BrowserTab) -> Diary {
  json.try_decode<Diary>(tab.stored(:local, "diary") else "") else panic("no diary is saved")
}

// How each of today's prompts was answered, by what's saved.
pub fn saved_replies(tab: BrowserTab) -> List<Reply?> {
  saved_diary(tab).days[time.date(Clock.now())].prompts.map(prompt => prompt.answer?.reply)
}

// Saves as another tab would while this one is frozen, or is acting just then, so that it isn't
// heard.
pub fn save_unheard<T: Json>(tab: BrowserTab, key: Str, value: T) {
  tab.store(:local, key, json.encode(value), is_heard: false)
}

// The same, for a change to the diary that's saved.
pub fn change_unheard<E>(tab: BrowserTab, make_change: fn(edit Diary) fails E) {
  var diary = saved_diary(tab)
  make_change(edit diary)
  save_unheard(tab, "diary", diary)
}

// The moments that were drawn for today, which the page keeps to itself.
pub fn todays_moments(tab: BrowserTab) -> List<Moment> {
  saved_diary(tab).days[time.date(Clock.now())].prompts.map(prompt => prompt.at)
}

pub fn wait_until(moment: Moment) { wait(moment - Clock.now()) }

// Writes a time of day as the page does.
pub fn clock_time(moment: Moment) -> Text {
  of_day = time.time_of_day(moment)
  half = if of_day.hour < 12 { "AM" } else { "PM" }
  "{(of_day.hour + 11) % 12 + 1}:{of_day.minute.zero_pad(2)} {half}"
}

// The diary is on leave until tomorrow, so that no prompt of today's disturbs the figures.
pub fn open_on_leave(take diary: Diary, screen: Str, prompts: Int = 6) -> BrowserTab {
  diary.set_schedule(Schedule { ..office_hours, prompts }, Clock.now())
  diary.resume_at(Clock.now() + 12h)
  tab = open_tab("/")
  tab.store(:local, "chime", "false")
  tab.store(:local, "diary", json.encode(diary))
  tab.click(screen)
  tab
}

// Opens a diary on the evening of its last day, when all of its prompts have closed.
pub fn open_that_evening(take diary: Diary, screen: Str) -> BrowserTab {
  last = diary.days.keys().last() else panic("the diary has no days")

  // In Chromium, a wait that comes before the first tab is counted twice.
  open_tab("/").close()
  wait_until(last.start_of_day() + 20h)
  tab = open_on_leave(diary, screen)
  expect saved_diary(tab).days == diary.days
  tab
}

// Adds or removes working days in Settings, and goes on to `screen`.
pub fn toggle_days(tab: BrowserTab, days: [Str], screen: Str) {
  tab.click("Settings")
  for day in days { tab.click(day) }
  tab.click("Save hours")
  tab.click(screen)
}

// Opens the example from Settings, and goes on to `screen`.
pub fn open_example(tab: BrowserTab, screen: Str) {
  tab.click("Settings")
  tab.click("Look around an example")
  tab.click(screen)
}

// Gives a file to the screen's one button for files.
pub fn choose_file(tab: BrowserTab, name: Str, contents: [u8]) {
  tab.add_file(name, "application/json", contents)
  tab.type(css("input[type=file]"), name)
}

pub fn choose_backup(tab: BrowserTab, contents: [u8]) { choose_file(tab, "backup.json", contents) }

// What Questions says about the question that's being asked.
pub fn answer_lines(tab: BrowserTab) -> List<Text> { tab.texts(css(".asker .words p")) }

// A table cuts a figure short if it's even part of a pixel too wide for its cell's padding, which
// `overflows_horizontally` doesn't notice.
pub fn fits_its_cell(tab: BrowserTab, selector: Str, text: Str) -> Bool {
  cell = tab.bounding_box(css("td:has({selector})", text: text))
  tab.bounding_box(css("td {selector}", text: text)).width <= cell.width - 24.0
}

// The words and figures in each row of the table that's in `section`.
pub fn table_rows(tab: BrowserTab, section: Str) -> List<Text> {
  cells = tab.texts(css("{section} td:not(.chart)"))
  width = cells.size / tab.count(css("{section} td .activity"))
  cells.chunks(width).map(row => row.join(", "))
}
