import test_tabs { css, open_blank_tab, open_tab, wait }

with test_tabs

test "the example takes answers on its own clock, and saves nothing" {
  tab = open_tab("/")
  tab.click("Look around an example")
  expect tab.is_visible("Thursday, November 26, 2026") and tab.is_visible("What are you doing?")
  wait(3h)
  tab.click("Enquiries")
  expect tab.texts(css(".asked .activity")).last() == "Enquiries"
  expect tab.texts(css(".asked .badge")).last() == "Answered"

  for _ in 0..4 { tab.click("Skip to the next prompt") }
  expect tab.is_visible("Friday, November 27, 2026") and tab.is_visible("What are you doing?")
  tab.click("Leave the example")
  expect tab.is_visible("Start my diary") and tab.stored(:local, "diary") is none
}

test "the example has the same working hours in any time zone" {
  tab = open_blank_tab()
  tab.set_time_zone(each("Pacific/Auckland", "America/Los_Angeles"))
  tab.visit("/")
  tab.click("Look around an example")
  expect tab.is_visible("Thursday, November 26, 2026")
  expect tab.texts(css(".ends span")) == ["9:00 AM", "5:00 PM"]
}
