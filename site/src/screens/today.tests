import test_tabs { BrowserTab, css, open_blank_tab, wait }
import ../testing/browsing {
  change_unheard, clock_time, saved_diary, start_diary, todays_moments, wait_until,
}

with test_tabs

fn statuses(tab: BrowserTab) -> List<Text> { tab.texts(css(".asked .badge")) }

test "the day lists each prompt so far as answered, late or missed, and draws it in its place" {
  set_time_limit(120s)
  tab = start_diary()
  moments = todays_moments(tab)
  expect tab.is_visible("No prompt has come today.")
  wait_until(moments[0] + 1s)
  expect tab.is_visible("See it in an example")
  tab.click("Meetings")
  expect not tab.is_visible("See it in an example")
  wait_until(moments[1] + 6m)
  tab.click("Break")
  expect statuses(tab) == ["Answered", "Late"]
  expect tab.texts(css(".asked .activity")) == ["Meetings", "Break"]
  expect tab.texts(css(".asked time")) == moments[..2].map(clock_time)

  day = saved_diary(tab).days.values()[0]
  along = 100.0 * (moments[1] - day.start).float_seconds() / (day.end() - day.start).float_seconds()
  expect tab.count(css(".pin")) == 2
  expect (tab.attribute(css(".pin:has(.tint-6)"), "style") else "").contains("{along.round_to(1)}%")

  wait(10h)
  expect tab.attribute(css(".past"), "style") == "width: 100%;"
  expect statuses(tab) == ["Answered", "Late", "Missed", "Missed", "Missed", "Missed"]
  expect tab.count(css(".asked button", text: "Undo")) == 0

  tab.click("Not at work at {clock_time(moments[5])}")
  expect statuses(tab)[4..] == ["Missed", "Late"]
  tab.click("Undo {clock_time(moments[5])}")
  expect statuses(tab)[5] == "Missed"
}

test "a wrong tap can be undone and answered again" {
  tab = start_diary()
  first = todays_moments(tab)[0]
  wait_until(first + 1s)
  tab.click("Meetings")
  wait(2s)
  tab.click("Undo {clock_time(first)}")
  tab.click("Analysis")
  expect tab.texts(css(".asked .activity")) == ["Analysis"] and statuses(tab) == ["Answered"]
}

test "a prompt that was set aside can be taken up again" {
  tab = start_diary()
  first = todays_moments(tab)[0]
  wait_until(first + 6m)
  tab.click("Can't remember")
  expect statuses(tab) == ["Waiting"]
  wait(2s)
  tab.click("Answer {clock_time(first)}")
  tab.click("Analysis")
  expect statuses(tab) == ["Late"]
}

test "a note doesn't answer the prompt that's waiting, even with a digit in it" {
  tab = start_diary()
  first = todays_moments(tab)[0]
  wait_until(first + 1s)
  expect tab.is_disabled("Add note")
  tab.type("Activity", "Writing up")
  tab.type("Note", "Chapter ")
  tab.press_in("Note", "3")
  tab.click("Add note")
  expect tab.texts(css(".notes small")) == ["{clock_time(first)} · Chapter 3"]
  expect tab.texts(css(".notes .activity")) == ["Writing up"]
  expect statuses(tab) == ["Waiting"] and tab.is_disabled("Add note")
  tab.click("Remove the note from {clock_time(first)}")
  expect tab.count(css(".notes li")) == 0
}

test "a tab that's out of date doesn't remove a note that it has never shown" {
  tab = start_diary()
  tab.type("Activity", "Break")
  tab.click("Add note")

  // Another tab removes that note and writes a new one. This one is frozen, so it doesn't hear.
  change_unheard(tab, (edit diary) => {
    diary.remove_note(copy diary.notes[0])
    diary.volunteer(2, "The bulletin is out", Clock.now())
  })

  tab.click(css(".notes li button"))
  expect saved_diary(tab).notes.map(note => note.text) == ["The bulletin is out"]
}

test "the day begins and ends by the person's own clock" {
  // It's just after 10 PM on Monday there.
  tab = open_blank_tab()
  tab.set_time_zone("Pacific/Auckland")
  tab.visit("/")
  tab.type("Start", "00:30")
  tab.click("Start my diary")
  tab.type("Activity", "Break")
  tab.click("Add note")
  expect tab.is_visible("Off the clock") and tab.count(css(".notes li")) == 1

  wait(2h + 31m)
  expect tab.is_visible("Tuesday, March 2, 2027") and tab.count(css(".notes li")) == 0
  expect tab.texts(css(".ends span")) == ["12:30 AM", "5:00 PM"]
}

test "a day on which the clocks go forward counts for the time that it really had" {
  // New York skips from 2:00 to 3:00 on Sunday, March 14.
  (start, finish, minutes) =
    each(("01:00", "04:00", [180, 120, 180]), ("02:00", "03:00", [60, 0, 60]))
  tab = open_blank_tab()
  tab.set_time_zone("America/New_York")
  tab.visit("/")
  for day in ["Mon", "Tue", "Wed", "Thu", "Fri", "Sun"] { tab.click(day) }
  tab.type("Start", start)
  tab.type("Finish", finish)
  tab.click("Start my diary")
  tab.close()
  wait(24h * 21)
  later = open_blank_tab()
  later.set_time_zone("America/New_York")
  later.visit("/")
  wait(1m)
  expect saved_diary(later).days.values().map(day => Int(day.minutes))
    == minutes.filter(length => length > 0)
}
