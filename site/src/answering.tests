import messages
import test_tabs { open_tab, wait }
import ./testing/browsing { open_example }
import ./testing/fixed_day {
  asking, asking_back, calls, card, first_row, open_fixed_day, wait_past,
}

with test_tabs
with Intl = messages.English { offset: 0s }

test "the key 0 answers Not at work" {
  tab = open_fixed_day()
  wait_past(10, 13)
  tab.press("0")
  expect first_row(tab) == ["10:12 AM", "Not at work", "Answered", "Undo"]
}

test "Can't remember only quiets its own tab, until a reload, and brings no second call" {
  tab = open_fixed_day()
  wait_past(10, 20)
  tab.click("Can't remember")
  expect tab.title() == "Today · Random Moment"
  expect first_row(tab) == ["10:12 AM", "No answer", "Waiting", "Answer"]
  other = open_tab("/")
  expect other.title() == asking_back and tab.title() == "Today · Random Moment"
  tab.reload()
  wait(1m)
  expect tab.title() == asking_back and calls(tab) == ["10:12 AM."]
}

test "a key answers the example's prompt by its list, while the title asks about one's own" {
  set_time_limit(120s)
  tab = open_fixed_day()
  open_example(tab, "Settings")
  tab.click("Retire Meetings")
  wait_past(10, 13)
  expect tab.title() == asking and card(tab) == "2:14 PM"
  tab.press("1")
  expect card(tab) == ""
  tab.click("Leave the example")
  tab.click("Today")
  expect card(tab) == "10:12 AM" and first_row(tab) == ["10:12 AM", "No answer", "Waiting"]
  wait(1s)
  tab.press("4")
  expect first_row(tab) == ["10:12 AM", "Meetings", "Answered", "Undo"]
}
