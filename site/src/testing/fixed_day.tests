// A day whose prompts come at known times, for the tests of answering and calling.
import json
import test_tabs { BrowserTab, css, open_blank_tab }
import ./browsing { clock_time, wait_until }
import ./diaries { date_of, usual_diary }

pub const later = "Ask me in 30 minutes"

pub fn today_at(hour: Int, minute: Int) -> Moment {
  date_of("2027-03-01").start_of_day() + 1h * hour + 1m * minute
}

// Stops a millisecond after that time today. A wait is rounded down to whole milliseconds, which
// would otherwise leave the clock just short.
pub fn wait_past(hour: Int, minute: Int) { wait_until(today_at(hour, minute) + 1ms) }

pub const fixed_times = [(10, 12), (11, 30), (12, 55), (14, 0), (15, 0), (16, 0)]

// Those times as the page writes them.
pub fn fixed_time_texts() -> List<Text> {
  fixed_times.map(((hour, minute)) => clock_time(today_at(hour, minute)))
}

// Opens Today, now or `at` a later time. Its diary has a week of answers, and then today's prompts
// at the fixed times, of which three can be moved. Notifications are allowed. Nothing is clicked,
// so a browser may still be holding the chime back.
pub fn open_fixed_day(
  second: (Int, Int) = fixed_times[1],
  fifth: (Int, Int) = fixed_times[4],
  last: (Int, Int) = fixed_times[5],
  has_chime: Bool = false,
  at: (Int, Int)? = none,
) -> BrowserTab {
  var diary = usual_diary("2027-02-22", "2027-02-26")
  diary.catch_up(today_at(9, 0))
  var text = json.encode(diary)
  times = [fixed_times[0], second, fixed_times[2], fixed_times[3], fifth, last]
  for index, (hour, minute) in times {
    drawn = diary.days[date_of("2027-03-01")].prompts[index].at
    text = text.replace(json.encode(drawn), json.encode(today_at(hour, minute)))
  }

  tab = open_blank_tab()
  tab.store(:local, "chime", "{has_chime}")
  tab.store(:local, "diary", text)
  tab.set_allowed(:notifications, true)
  if at is some((hour, minute)) { wait_past(hour, minute) }
  tab.visit("/")
  tab
}

// The time of the prompt that's on the card, or nothing.
pub fn card(tab: BrowserTab) -> Text {
  tab.texts(css(".prompt .eyebrow")).join("").replace("Chance picked ", "")
}

// The time of the prompt that each notification so far was for.
pub fn calls(tab: BrowserTab) -> List<Text> {
  tab.browser_messages().map(message => message.cut_text(": Chance picked ").1 else message)
}

// What Today says of the 10:12 prompt.
pub fn first_row(tab: BrowserTab) -> List<Text> { tab.texts(css(".asked li:first-child > *")) }

// The title while a prompt is on time, and once the 10:12 one no longer is.
pub const asking = "● What are you doing?"
pub const asking_back = "● What were you doing at 10:12 AM?"
