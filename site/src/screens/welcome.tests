import messages
import test_tabs { css, open_blank_tab, open_tab, wait }
import ../rules/asked { asked_by }
import ../rules/example { Example }
import ../rules/inquiry { inquire }
import ../rules/pace { Pace }
import ../rules/question { Question }
import ../testing/browsing { table_rows }

with test_tabs
with Intl = messages.English { offset: 0s }

test "the example takes answers on its own clock, and saves nothing" {
  tab = open_tab("/")
  tab.click("Look around an example")
  expect tab.is_visible("Thursday, November 26, 2026") and tab.is_visible("What are you doing?")
  wait(3h)
  tab.click("Enquiries")
  expect tab.texts(css(".asked .activity")).last() == "Enquiries"
  expect tab.texts(css(".asked .badge")).last() == "Answered"

  for _ in 0..4 { tab.click("Skip to the next prompt") }
  expect tab.is_visible("Friday, November 27, 2026") and tab.is_visible("What are you doing?")
  tab.click("Leave the example")
  expect tab.is_visible("Start my diary") and tab.stored(:local, "diary") is none
}

test "the example has the same working hours in any time zone" {
  tab = open_blank_tab()
  tab.set_time_zone(each("Pacific/Auckland", "America/Los_Angeles"))
  tab.visit("/")
  tab.click("Look around an example")
  expect tab.is_visible("Thursday, November 26, 2026")
  expect tab.texts(css(".ends span")) == ["9:00 AM", "5:00 PM"]
}

test "the example's charts and forecasts come from its own answers" {
  set_time_limit(120s)
  tab = open_tab("/")
  tab.click("Look around an example")
  tab.click("Months")
  expect tab.count(css("figure.tint-0 circle")) == 3

  example = Example()
  all = asked_by(example.diary.days, example.now)
  pace = Pace.of(example.diary.schedule, all)
  question = Question { activity: 3, test: :known_within(2) }
  some(:more_days(days)) = inquire(question, example.diary.activities, example.diary.schedule, all)
      ?.outlook(pace)
    else panic("there's no forecast")
  tab.click("Questions")
  tab.click("Precision")
  tab.type("Activity", "Meetings")
  tab.type("Points", "2")
  expect tab.texts(css(".asker .headline")) == ["About {days} more working days"]

  // November isn't over, so nothing can have changed since.
  tab.click("Change")
  expect tab.texts(css("select[aria-label=Month] option")) == ["September 2026", "October 2026"]
}

test "the example that README.md walks through runs as it's shown there" {
  set_time_limit(120s)
  tab = open_tab("/")
  tab.click("Look around an example")
  expect tab.is_visible("Chance picked 2:14 PM") and tab.is_visible("What are you doing?")
  if each(true, false) { tab.click("Meetings") } else { tab.press("4") }
  tab.click("Week")
  expect table_rows(tab, "main")[..3] == [
    "Analysis, 23% ± 5, 7–12 h, 22–27%, 95",
    "Data cleaning, 20% ± 5, 6–10 h, 20–24%, 106",
    "Meetings, 17% ± 5, 4–9 h, 17–21%, 79",
  ]
  expect tab.texts(css(".counts dd")) == ["403", "53", "20"]
  expect tab.is_visible("476 prompts, all accounted for")
  tab.click("Months")
  expect tab.texts(css(".news li"))[1]
    == "Writing up rose by 32 points give or take 13, from 2% to 34%"
  expect table_rows(tab, "main")[3] == "Meetings, 22%, 9%, −13 ± 14, Within the margin"
}
