import messages
import test_tabs { BrowserTab, becomes_true, css }
import ./screens/frame { Screen }
import ./testing/browsing { todays_moments, wait_until }
import ./testing/fixed_day { card, open_fixed_day, wait_past }

with test_tabs
with Intl = messages.English { offset: 0s }

// A browser that plays nothing until the test says that the page has been clicked.
pub shared type FakeSpeaker { pub is_clicked: Bool = true, pub heard: Int = 0 }

pub FakeSpeaker is Speaker {
  fn sound(self) -> Sound {
    if @is_clicked { :ready } else { :held_back }
  }

  fn wake(self) -> Speaker.wake { :done }

  fn wait_for_change(self) -> Speaker.wait_for_change { :steady }

  fn play(edit self) {
    if @is_clicked { @heard += 1 }
  }
}

fn asks_for_click(tab: BrowserTab) -> Bool { tab.count(css(".silent", showing: "Click")) == 1 }

// These run in Chromium, which plays no sound before a click.
test "every screen asks for a click while the browser holds the chime back" {
  set_time_limit(120s)
  has_chime = each(true, false)
  tab = open_fixed_day(has_chime: has_chime)
  for screen in Screen.all {
    tab.visit("/?screen={screen.name}")
    expect asks_for_click(tab) == has_chime
  }
}

test "the tap or key that answers a prompt also lets the chime play" {
  set_time_limit(120s)
  tab = open_fixed_day(has_chime: true, at: (10, 11))
  wait_past(10, 13)
  expect card(tab) == "10:12 AM" and asks_for_click(tab)
  match each("click", "tap", "key") {
    "click" => tab.click("Meetings")
    "tap" => tab.tap("Meetings")
    else => tab.press("4")
  }

  expect tab.texts(css(".asked .activity")) == ["Meetings"]
  expect becomes_true(60s, () => not asks_for_click(tab))
}

test "the prompt after that tap chimes" with Speaker = FakeSpeaker { is_clicked: false } {
  tab = open_fixed_day(has_chime: true, at: (10, 11))
  wait_past(10, 13)
  Speaker.is_clicked = true
  tab.click("Meetings")
  wait_past(11, 29)
  expect Speaker.heard == 0
  wait_past(11, 31)
  expect Speaker.heard == 1
}

type Step = reload | click | switch_here | switch_in_another_tab | next_prompt
type Steps = List<Step> where it.size <= 6

test "a prompt chimes unless the switch is off or the page asks for a click" (steps: Steps)
    with Speaker = FakeSpeaker { is_clicked: false } {
  set_time_limit(120s)
  tab = open_fixed_day(has_chime: true)
  tab.visit("/?screen=settings")
  for step in steps {
    match step {
      :reload => {
        Speaker.is_clicked = false
        tab.reload()
      }
      :click | :switch_here => {
        Speaker.is_clicked = true
        tab.click(if step is :click { css("h1") } else { "Play a chime" })
      }
      :switch_in_another_tab => tab.store(:local, "chime", "{not tab.is_checked("Play a chime")}")
      :next_prompt => if todays_moments(tab).first_where(at => at > Clock.now()) is some(at) {
        is_promised = tab.is_checked("Play a chime") and not asks_for_click(tab)
        before = Speaker.heard
        wait_until(at + 1s)
        expect Speaker.heard == before + if is_promised { 1 } else { 0 }
      }
    }

    expect asks_for_click(tab) == (tab.is_checked("Play a chime") and not Speaker.is_clicked)
  }
}
