// A day whose prompts come at known times, for the tests of answering and calling.
import json
import test_tabs { BrowserTab, css, open_blank_tab }
import ./browsing { wait_until }
import ./diaries { date_of, usual_diary }

pub const later = "Ask me in 30 minutes"

pub fn today_at(hour: Int, minute: Int) -> Moment {
  date_of("2027-03-01").start_of_day() + 1h * hour + 1m * minute
}

// A wait is rounded down to whole milliseconds, which would leave the clock just short.
pub fn wait_till(hour: Int, minute: Int) { wait_until(today_at(hour, minute) + 1ms) }

// A tab with no page yet. Its diary has a day of six prompts, which begin at 10:12, after a week of
// answers. Notifications are allowed.
pub fn set_up_day(
  second: (Int, Int) = (11, 30),
  fifth: (Int, Int) = (15, 0),
  last: (Int, Int) = (16, 0),
  has_chime: Bool = false,
) -> BrowserTab {
  var diary = usual_diary("2027-02-22", "2027-02-26")
  diary.catch_up(today_at(9, 0))
  var text = json.encode(diary)
  for index, (hour, minute) in [(10, 12), second, (12, 55), (14, 0), fifth, last] {
    drawn = diary.days[date_of("2027-03-01")].prompts[index].at
    text = text.replace(json.encode(drawn), json.encode(today_at(hour, minute)))
  }

  tab = open_blank_tab()
  tab.store(:local, "chime", "{has_chime}")
  tab.store(:local, "diary", text)
  tab.set_allowed(:notifications, true)
  tab
}

pub fn open_day(
  second: (Int, Int) = (11, 30),
  fifth: (Int, Int) = (15, 0),
  last: (Int, Int) = (16, 0),
  has_chime: Bool = false,
) -> BrowserTab {
  tab = set_up_day(second: second, fifth: fifth, last: last, has_chime: has_chime)
  tab.visit("/")
  if tab.is_visible("Notify me") { tab.click("Notify me") }
  tab
}

// The time of the prompt that's on the card, or nothing.
pub fn card(tab: BrowserTab) -> Text {
  tab.texts(css(".prompt .eyebrow")).join("").replace("Chance picked ", "")
}

// The time of the prompt that each notification so far was for.
pub fn calls(tab: BrowserTab) -> List<Text> {
  tab.browser_messages().map(message => message.cut_text(": Chance picked ").1 else message)
}
