// Prompts' calls, when the device's clock is fast for a while. These open a page where someone
// might reload one, since a test's clock can't answer a page that's being unloaded.
import messages
import test_tabs { BrowserTab, open_tab, wait }
import ./speaker { FakeSpeaker, Speaker }
import ./testing/browsing { clock_time, saved_diary, todays_moments }
import ./testing/diaries { date_of }
import ./testing/fixed_day {
  calls, card, fixed_time_texts, fixed_times, later, open_fixed_day, today_at, wait_past,
}

with test_tabs
with Intl = messages.English { offset: 0s }
with Speaker = FakeSpeaker {}
with DeviceClock = WrongClock {}

shared type WrongClock { error: Duration = 0s }

WrongClock is DeviceClock {
  fn now(self) -> Moment { Clock.now() + @error }
}

// What `calls` gives once each of the day's prompts has had one.
fn all_calls() -> List<Text> { fixed_time_texts().map(time => "{time}.") }

fn look_at(tab: BrowserTab, error: Duration) {
  DeviceClock.error = error
  tab.hide()
  tab.show()
}

// A provider's clock only moves at the end of a wait, so the page finds out at its next tick.
fn tick_at(hour: Int, minute: Int) {
  wait_past(hour, minute)
  wait(31s)
}

fn expect_one_call_each(tab: BrowserTab) {
  (notified, heard) = (calls(tab).size, Speaker.heard)
  for index, (hour, minute) in fixed_times {
    tick_at(hour, minute - 1)
    expect calls(tab)[notified..] == all_calls()[..index] and Speaker.heard == heard + index
    tick_at(hour, minute)
    expect calls(tab)[notified..] == all_calls()[..=index] and Speaker.heard == heard + index + 1
  }
}

// Both leave it 9:30, with a clock that says 3:30 PM.
fn open_while_fast() -> BrowserTab {
  DeviceClock.error = 6h
  open_fixed_day(has_chime: true, at: (9, 30))
}

fn make_fast_while_open() -> BrowserTab {
  tab = open_fixed_day(has_chime: true)
  wait_past(9, 30)
  look_at(tab, 6h)
  tab
}

test "once a fast clock is put right, each prompt has one call when it comes" {
  set_time_limit(120s)
  meanwhile = each("look", "open", later, "Can't remember")
  tab = if meanwhile == "open" { open_while_fast() } else { make_fast_while_open() }
  expect card(tab) == "3:00 PM"
  if meanwhile is not "look" | "open" { tab.click(meanwhile) }
  wait_past(9, 31)
  DeviceClock.error = 0s
  expect_one_call_each(tab)

  before = (calls(tab), Speaker.heard)
  tab.click("Meetings")
  tab.click("Undo 4:00 PM")
  wait(1m)
  again = open_tab("/")
  wait(1m)
  expect card(again) == "4:00 PM" and (calls(tab), Speaker.heard) == before
}

test "two prompts that come while a hidden tab's timer is held back each have a call" {
  set_time_limit(120s)
  tab = open_fixed_day(second: (10, 20), has_chime: true)
  wait_past(10, 11)
  look_at(tab, 10m)
  expect calls(tab) == ["10:12 AM.", "10:20 AM."] and Speaker.heard == 2
}

// The clock can be set to five past any half hour from 9:00 to 5:30 PM.
type HalfHour = Int where 18 <= it <= 35
type Step = set_clock(HalfHour) | answer | put_aside | undo
type Steps = List<Step> where it.size <= 10

fn error_for(half_hour: HalfHour) -> Duration { today_at(0, 30 * half_hour + 5) - Clock.now() }

test "however the clock is set, a prompt has one call each time that it comes unanswered" (
  opened: HalfHour,
  steps: Steps,
) {
  set_time_limit(120s)
  DeviceClock.error = error_for(opened)
  tab = open_fixed_day(has_chime: true)
  moments = todays_moments(tab)
  var is_owed = moments.map(at => at > DeviceClock.now()), expected = List<Text>()
  for step in steps {
    match step {
      :set_clock(half_hour) => look_at(tab, error_for(half_hour))
      :answer => if card(tab) != "" { tab.click("Meetings") }
      :put_aside => if tab.is_visible("Can't remember") { tab.click("Can't remember") }
      :undo => for at in moments {
        if tab.is_visible("Undo {clock_time(at)}") { tab.click("Undo {clock_time(at)}") }
      }
    }

    wait(1s)
    now = DeviceClock.now()
    for index, prompt in saved_diary(tab).days[date_of("2027-03-01")].prompts {
      if now < prompt.at {
        is_owed[index] = true
      } else if prompt.answer is not none {
        is_owed[index] = false
      } else if is_owed[index] and now - prompt.at <= 2h {
        is_owed[index] = false
        expected.push(all_calls()[index])
      }
    }

    expect calls(tab) == expected and Speaker.heard == expected.size
  }
}
