import messages
import test_tabs { BrowserTab, becomes_true, css, wait }
import ./helpers { card, set_up_day, wait_till }
import ./screens/frame { Screen }

with test_tabs
with Intl = messages.English { offset: 0s }

fn asks_for_click(tab: BrowserTab) -> Bool { tab.count(css(".silent", showing: "Click")) == 1 }

// These run in Chromium, which plays no sound before a click.
test "every screen asks for a click while the browser holds the chime back" {
  set_time_limit(120s)
  has_chime = each(true, false)
  tab = set_up_day(has_chime: has_chime)
  for screen in Screen.all {
    tab.visit("/?screen={screen.name}")
    expect asks_for_click(tab) == has_chime
  }
}

test "the tap or key that answers a prompt also lets the chime play" {
  set_time_limit(120s)
  tab = set_up_day(has_chime: true)
  wait_till(10, 11)
  tab.visit("/")
  wait_till(10, 12)
  expect card(tab) == "10:12 AM" and asks_for_click(tab)
  match each("click", "tap", "key") {
    "click" => tab.click("Meetings")
    "tap" => tab.tap("Meetings")
    else => tab.press("4")
  }

  expect tab.texts(css(".asked .activity")) == ["Meetings"]
  expect becomes_true(60s, () => not asks_for_click(tab))
}
