// The banner says that nothing in the example is saved.
import messages
import test_tabs { BrowserTab, css }
import ../screens/frame { Screen }
import ../speaker { FakeSpeaker, Speaker }
import ../testing/browsing { open_example, start_diary }
import ../testing/fixed_day { open_fixed_day, wait_past }

with test_tabs
with Intl = messages.English { offset: 0s }
with Speaker = FakeSpeaker {}

test "the example can't turn off one's own chime" {
  set_time_limit(120s)
  tab = open_fixed_day(has_chime: true)
  open_example(tab, "Settings")
  if tab.is_visible("Play a chime") { tab.click("Play a chime") }
  tab.click("Leave the example")
  expect tab.is_checked("Play a chime")
  tab.reload()
  expect tab.is_checked("Play a chime")
  wait_past(10, 13)
  expect Speaker.heard == 1
}

fn all_stored(tab: BrowserTab) -> List<(Text, Text?)> {
  tab.stored_keys(:local).map(key => (key, tab.stored(:local, key)))
}

// It finds the controls on the screen, so it also tries any that are added later. Of a list's rows,
// it tries the first.
test "no button or switch in the example changes anything that the browser keeps" {
  set_time_limit(120s)
  tab = start_diary()
  tab.set_allowed(:notifications, true)
  before = all_stored(tab)
  open_example(tab, each(Screen.all).label)
  controls =
    "main :is(button, label:has([type=checkbox])):not(.banner *, .prompt *, li ~ li *, tr ~ tr *)"
  for text in Set.of(tab.texts(css(controls))) {
    control = css(controls, text: text)
    if tab.count(control) == 1 and tab.is_enabled(control) { tab.click(control) }
    expect all_stored(tab) == before
  }

  // Nor has the browser been asked to allow notifications.
  tab.click("Leave the example")
  tab.click("Settings")
  expect tab.is_visible("Notify me")
}
