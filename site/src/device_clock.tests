// Prompts' calls, when the device's clock is fast for a while.
import messages
import test_tabs { BrowserTab, wait }
import ./helpers { FakeSpeaker, calls, card, later, open_day, wait_till }
import ./speaker { Speaker }

with test_tabs
with Intl = messages.English { offset: 0s }
with Speaker = FakeSpeaker {}
with DeviceClock = WrongClock {}

shared type WrongClock { error: Duration = 0s }

WrongClock is DeviceClock {
  fn now(self) -> Moment { Clock.now() + @error }
}

const prompts = [(10, 12), (11, 30), (12, 55), (14, 0), (15, 0), (16, 0)]

const times: List<Text> = [
  "10:12 AM.", "11:30 AM.", "12:55 PM.", "2:00 PM.", "3:00 PM.", "4:00 PM.",
]

fn look_at(tab: BrowserTab, error: Duration) {
  DeviceClock.error = error
  tab.hide()
  tab.show()
}

fn expect_one_call_each(tab: BrowserTab) {
  (notified, heard) = (calls(tab).size, Speaker.heard)
  for index, (hour, minute) in prompts {
    wait_till(hour, minute - 1)
    expect calls(tab)[notified..] == times[..index] and Speaker.heard == heard + index
    wait_till(hour, minute + 1)
    expect calls(tab)[notified..] == times[..=index] and Speaker.heard == heard + index + 1
  }
}

test "once a fast clock is put right, each prompt has one call when it comes" {
  set_time_limit(120s)
  tab = open_day(has_chime: true)
  wait_till(9, 30)
  look_at(tab, 6h)
  expect card(tab) == "3:00 PM"
  match each("nothing", "reload", later, "Can't remember") {
    "nothing" => {}
    "reload" => tab.reload()
    button => tab.click(button)
  }

  wait_till(9, 31)
  DeviceClock.error = 0s
  expect_one_call_each(tab)

  before = (calls(tab), Speaker.heard)
  tab.click("Meetings")
  tab.click("Undo 4:00 PM")
  wait(1m)
  tab.reload()
  wait(1m)
  expect card(tab) == "4:00 PM" and (calls(tab), Speaker.heard) == before
}

test "two prompts that come while a hidden tab's timer is held back each have a call" {
  set_time_limit(120s)
  tab = open_day(second: (10, 20), has_chime: true)
  wait_till(10, 11)
  look_at(tab, 10m)
  expect calls(tab) == ["10:12 AM.", "10:20 AM."] and Speaker.heard == 2
}
