// What the page's tests share. Their clock starts on Monday, March 1, 2027, just after 9:00 UTC.
import json
import test_tabs { BrowserTab, open_tab, wait }
import time
import ./rules/diary { Diary }

pub fn start_diary() -> BrowserTab {
  tab = open_tab("/")
  tab.click("Start my diary")
  tab
}

pub fn saved_diary(tab: BrowserTab) -> Diary {
  json.try_decode<Diary>(tab.stored(:local, "diary") else "") else panic("no diary is saved")
}

// The moments that were drawn for today, which the page keeps to itself.
pub fn todays_moments(tab: BrowserTab) -> List<Moment> {
  saved_diary(tab).days[time.date(Clock.now())].prompts.map(prompt => prompt.at)
}

pub fn wait_until(moment: Moment) { wait(moment - Clock.now()) }

// Writes a time of day as the page does.
pub fn clock_time(moment: Moment) -> Text {
  of_day = time.time_of_day(moment)
  half = if of_day.hour < 12 { "AM" } else { "PM" }
  "{(of_day.hour + 11) % 12 + 1}:{of_day.minute.zero_pad(2)} {half}"
}
