import messages
import test_tabs { BrowserTab, css, open_tab, role, wait }
import time
import ../testing/browsing { change_unheard, saved_diary, start_diary, todays_moments, wait_until }
import ../testing/fixed_day { open_fixed_day, wait_past }

with test_tabs

fn open_settings() -> BrowserTab {
  tab = start_diary()
  tab.click("Settings")
  tab
}

// The day of the month and the number of prompts, for each day drawn once some days have passed.
fn drawn_after(tab: BrowserTab, days: Int) -> List<(Int, Int)> {
  tab.close()
  wait(24h * days)
  saved_diary(open_tab("/")).days.map((date, day) => (Int(date.day), Int(day.prompts.size)))
}

test "a new rate begins with the next day" {
  tab = open_settings()
  tab.type("Prompts a day", "10")
  tab.click("Tue")
  tab.click("Save hours")
  expect drawn_after(tab, 2) == [(1, 6), (3, 10)]
}

test "no day is drawn during time off" {
  tab = open_settings()
  tab.type("Back at work on", "2027-03-01")
  tab.click("Pause until then")
  expect tab.is_visible("Choose a day after today.")
  tab.type("Back at work on", "2027-03-04")
  tab.click("Pause until then")
  expect tab.is_visible("Paused until Thursday, March 4, 2027.")
  expect drawn_after(tab, 4) == [(1, 6), (4, 6), (5, 6)]
}

test "a day that began a moment ago is drawn before a change can reach it" {
  tab = open_tab("/")
  tab.type("Start", "10:00")
  tab.click("Start my diary")
  tab.click("Settings")

  // The page looks at the clock as it opens, and then not for half a minute.
  wait_until(time.date(Clock.now()).start_of_day() + 10h - 5s)
  tab.reload()
  wait(10s)
  expect saved_diary(tab).days.is_empty()
  tab.type("Back at work on", "2027-03-04")
  tab.click("Pause until then")
  expect drawn_after(tab, 1) == [(1, 6)]
}

test "a tab that slept through the end of time off doesn't drop the days since" {
  set_time_limit(120s)
  tab = open_settings()
  tab.type("Back at work on", "2027-04-01")
  tab.click("Pause until then")

  // A test's tab goes on running, and reads the diary again at each of today's prompts.
  wait(8h)

  // Another tab comes back early, and is closed. This one is frozen, so it doesn't hear.
  change_unheard(tab, (edit diary) => diary.resume_at(Clock.now()))
  wait(40h)
  tab.click("I'm back")
  expect drawn_after(tab, 1).map(day => day.0) == [1, 2, 3, 4]
}

test "someone can come back early" {
  tab = open_settings()
  tab.type("Back at work on", "2027-04-01")
  tab.click("Pause until then")
  tab.click("I'm back")
  expect drawn_after(tab, 1) == [(1, 6), (2, 6)]
}

test "the prompt and its keys follow the list of activities" {
  tab = open_settings()
  tab.click("Retire Analysis")
  tab.type("New activity", " Training ")
  tab.click("Add")
  tab.type("Name of Meetings", "Calls")
  tab.press("enter")
  tab.click("Today")
  wait_until(todays_moments(tab)[0] + 1s)
  names = tab.texts(css(".choices .activity"))
  expect names[..3] == ["Data cleaning", "Writing up", "Calls"] and names.last() == "Training"
  tab.press("8")
  expect tab.texts(css(".asked .activity")) == ["Training"]
}

test "a name that's refused is explained, and the old one stays" {
  tab = open_settings()
  tab.type("Name of Meetings", "break")
  tab.press("enter")
  expect tab.texts(role(:alert)) == ["There's already an activity with that name."]
  expect tab.value("Name of Meetings") == "Meetings"
  tab.click("Add")
  expect tab.texts(role(:alert)) == ["Give the activity a name."]
}

test "a tenth activity is refused until another is retired, and the ninth has the key 9"
    with Intl = messages.English { offset: 0s } {
  set_time_limit(120s)
  no_room = "A prompt has room for nine activities. Retire one first."
  tab = open_fixed_day()
  tab.click("Settings")
  for name in ["Training", "Travel"] {
    tab.type("New activity", name)
    tab.click("Add")
  }

  expect tab.texts(role(:alert)) == [no_room] and tab.value("New activity") == "Travel"
  tab.click("Retire Enquiries")
  expect tab.count(role(:alert)) == 0
  tab.click("Add")
  expect tab.is_visible("Retire Travel") and tab.count(role(:alert)) == 0
  tab.click("Bring back Enquiries")
  expect tab.texts(role(:alert)) == [no_room] and tab.is_visible("Bring back Enquiries")
  tab.click("Today")
  wait_past(10, 13)
  tab.press("9")
  expect tab.texts(css(".asked .activity")) == ["Travel"]
}
