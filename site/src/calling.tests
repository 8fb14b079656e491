import messages
import test_tabs { wait }
import ./testing/browsing { change_unheard, clock_time, start_diary, todays_moments, wait_until }
import ./testing/diaries { date_of }
import ./testing/fixed_day { calls, first_row, open_fixed_day, today_at }

with test_tabs

test "a hidden tab calls once for a prompt, and its title asks until it's answered" {
  set_time_limit(120s)
  tab = start_diary()
  tab.set_allowed(:notifications, true)
  tab.click("Notify me")
  expect not tab.is_visible("Notify me") and tab.title() == "Today · Random Moment"
  first = todays_moments(tab)[0]
  tab.hide()
  wait_until(first + 1s)
  expect tab.title() == "● What are you doing?"

  tab.show()
  tab.click("Analysis")
  expect tab.title() == "Today · Random Moment"
  tab.click("Undo {clock_time(first)}")
  wait(1m)
  expect tab.browser_messages() == ["What are you doing?: Chance picked {clock_time(first)}."]
}

test "a refusal is explained, and the choice of chime is kept" {
  set_time_limit(120s)
  tab = start_diary()
  tab.set_allowed(:notifications, false)
  tab.click("Settings")
  tab.click("Notify me")
  expect tab.screen().contains("Notifications are blocked.")
  expect not tab.is_checked("Play a chime")
  tab.click("Play a chime")
  wait(3s)
  tab.reload()
  expect tab.is_checked("Play a chime")
}

test "a real prompt isn't lost behind the example" {
  set_time_limit(120s)
  tab = start_diary()
  tab.click("Settings")
  tab.click("Look around an example")
  expect tab.title() == "Week · Random Moment"
  wait_until(todays_moments(tab)[0] + 1s)
  expect tab.is_visible("Your own diary has a prompt waiting.")
  tab.click("Leave the example")
  expect tab.is_visible("What are you doing?")
}

test "a tab makes no first call for a prompt that was answered while it was frozen"
    with Intl = messages.English { offset: 0s } {
  tab = open_fixed_day()
  wait_until(today_at(10, 12) - 1s)
  change_unheard(
    tab,
    (edit diary) => diary.answer(date_of("2027-03-01"), 0, :doing(3), today_at(10, 12)),
  )
  wait(2s)
  expect calls(tab).is_empty() and first_row(tab)[1] == "Meetings"
}
