import messages
import test_tabs { css, open_blank_tab, open_tab, wait }
import ../rules/asked { asked_by }
import ../rules/example { Example }
import ../rules/inquiry { inquire }
import ../rules/pace { Pace }
import ../rules/question { Question }

with test_tabs
with Intl = messages.English { offset: 0s }

test "the example takes answers on its own clock, and saves nothing" {
  tab = open_tab("/")
  tab.click("Look around an example")
  expect tab.is_visible("Thursday, November 26, 2026") and tab.is_visible("What are you doing?")
  wait(3h)
  tab.click("Enquiries")
  expect tab.texts(css(".asked .activity")).last() == "Enquiries"
  expect tab.texts(css(".asked .badge")).last() == "Answered"

  for _ in 0..4 { tab.click("Skip to the next prompt") }
  expect tab.is_visible("Friday, November 27, 2026") and tab.is_visible("What are you doing?")
  tab.click("Leave the example")
  expect tab.is_visible("Start my diary") and tab.stored(:local, "diary") is none
}

test "the example has the same working hours in any time zone" {
  tab = open_blank_tab()
  tab.set_time_zone(each("Pacific/Auckland", "America/Los_Angeles"))
  tab.visit("/")
  tab.click("Look around an example")
  expect tab.is_visible("Thursday, November 26, 2026")
  expect tab.texts(css(".ends span")) == ["9:00 AM", "5:00 PM"]
}

test "the example's charts and forecasts come from its own answers" {
  set_time_limit(120s)
  tab = open_tab("/")
  tab.click("Look around an example")
  tab.click("Months")
  expect tab.count(css("figure.tint-0 circle")) == 3

  example = Example()
  all = asked_by(example.diary.days, example.now)
  pace = Pace.of(example.diary.schedule, all)
  question = Question { activity: 3, test: :known_within(2) }
  some(:more_days(days)) = inquire(question, example.diary.activities, example.diary.schedule, all)
      ?.outlook(pace)
    else panic("there's no forecast")
  tab.click("Questions")
  tab.click("Precision")
  tab.type("Activity", "Meetings")
  tab.type("Points", "2")
  expect tab.texts(css(".asker .headline")) == ["About {days} more working days"]

  // November isn't over, so nothing can have changed since.
  tab.click("Change")
  expect tab.texts(css("select[aria-label=Month] option")) == ["September 2026", "October 2026"]
}
