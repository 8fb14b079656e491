// The banner says that nothing in the example is saved.
import messages
import test_tabs { BrowserTab, css }
import ../helpers { FakeSpeaker, open_day, wait_till }
import ../speaker { Speaker }

with test_tabs
with Intl = messages.English { offset: 0s }
with Speaker = FakeSpeaker {}

fn open_example(tab: BrowserTab, screen: Str) {
  tab.click("Settings")
  tab.click("Look around an example")
  tab.click(screen)
}

test "the example can't turn off one's own chime" {
  set_time_limit(120s)
  tab = open_day(has_chime: true)
  open_example(tab, "Settings")
  if tab.is_visible("Play a chime") { tab.click("Play a chime") }
  tab.click("Leave the example")
  expect tab.is_checked("Play a chime")
  tab.reload()
  expect tab.is_checked("Play a chime")
  wait_till(10, 13)
  expect Speaker.heard == 1
}
