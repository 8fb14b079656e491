// "Ask me in 30 minutes", from the card to the call that brings its prompt back.
import messages
import test_tabs { BrowserTab, css, open_tab, wait }
import ./testing/browsing { change_unheard, open_example, saved_diary, wait_until }
import ./testing/diaries { date_of }
import ./testing/fixed_day {
  asking, asking_back, calls, card, first_row, later, open_fixed_day, today_at, wait_past,
}

with test_tabs
with Intl = messages.English { offset: 0s }

fn put_off_first(second: (Int, Int) = (11, 30)) -> BrowserTab {
  tab = open_fixed_day(second: second)
  wait_past(10, 13)
  tab.click(later)
  tab
}

fn more_waiting(tab: BrowserTab) -> Bool { tab.has_text(css(".deadline"), " 1 more waiting.") }

test "a prompt that's put off leaves every screen, and is back in thirty minutes" {
  set_time_limit(120s)
  tab = open_fixed_day()
  wait_past(10, 13)
  expect card(tab) == "10:12 AM" and tab.title() == asking
  stored = tab.stored_keys(:local).map(key => tab.stored(:local, key))
  tab.click(later)
  expect card(tab) == "" and tab.title() == "Today · Random Moment"
  expect first_row(tab) == ["10:12 AM", "Back at 10:43 AM", "Waiting", "Answer"]
  expect tab.stored_keys(:local).map(key => tab.stored(:local, key)) == stored
  tab.click("Week")
  expect card(tab) == ""
  tab.click("Today")

  tab.hide()
  wait_past(10, 42)
  expect tab.title() == "Today · Random Moment" and calls(tab) == ["10:12 AM."]
  wait_past(10, 43)
  expect tab.title() == asking_back and calls(tab) == ["10:12 AM.", "10:12 AM."]
  wait_past(10, 44)
  tab.show()
  tab.click("Meetings")
  expect first_row(tab) == ["10:12 AM", "Meetings", "Late", "Undo"]
}

test "Week's figures and counts are the same after a prompt is put off" {
  set_time_limit(120s)
  tab = open_fixed_day()
  wait_past(10, 13)
  tab.click("Week")
  before = tab.texts(css("main > :not(.prompt)"))
  expect before.join("").contains("80%")
  tab.click(later)
  expect card(tab) == "" and tab.texts(css("main > :not(.prompt)")) == before
}

test "Answer brings a prompt back at once, with no call then or later" {
  set_time_limit(120s)
  (screen, button) = each(("Record", "Answer Mar 1, 2027, 10:12 AM"), ("Today", "Answer 10:12 AM"))
  tab = open_fixed_day()
  wait_past(10, 13)
  tab.click("Week")
  tab.click(later)
  wait_past(10, 15)
  tab.click(screen)
  tab.click(button)
  expect card(tab) == "10:12 AM"
  wait_past(10, 16)
  tab.click(css(".prompt button", showing: "Analysis"))
  tab.click("Today")
  expect first_row(tab) == ["10:12 AM", "Analysis", "Answered", "Undo"]
  wait_past(10, 44)
  expect calls(tab).size == 1
}

test "Answer cancels the later call, even if no answer follows" {
  tab = put_off_first()
  tab.click("Answer 10:12 AM")
  wait_past(10, 44)
  expect card(tab) == "10:12 AM" and calls(tab).size == 1
}

test "a prompt can be put off again" {
  tab = put_off_first()
  wait_past(10, 45)
  tab.click(later)
  expect first_row(tab)[1] == "Back at 11:15 AM"
  wait_past(11, 14)
  expect calls(tab).size == 2
  wait_past(11, 15)
  expect calls(tab).size == 3
  wait_past(11, 29)
  expect card(tab) == "10:12 AM" and calls(tab) == ["10:12 AM.", "10:12 AM.", "10:12 AM."]
}

test "a newer prompt comes as usual, and stays in front of one that comes back" {
  tab = put_off_first(second: (10, 30))
  wait_past(10, 30)
  expect card(tab) == "10:30 AM" and not tab.has_text(css(".deadline"), "more waiting")
  expect calls(tab) == ["10:12 AM.", "10:30 AM."]
  wait_past(10, 43)
  expect card(tab) == "10:30 AM" and more_waiting(tab)
  expect calls(tab) == ["10:12 AM.", "10:30 AM.", "10:12 AM."]
  tab.click("Meetings")
  expect card(tab) == "10:12 AM" and calls(tab).size == 3
}

test "a prompt that comes just as another comes back has its own call" {
  tab = put_off_first(second: (10, 43))
  wait_past(10, 44)
  expect calls(tab).sorted() == ["10:12 AM.", "10:12 AM.", "10:43 AM."]
}

test "a prompt that has come back doesn't call again after Undo or Can't remember" {
  tab = put_off_first()
  wait_past(10, 44)
  (tap, correction) = each(("Meetings", "Undo 10:12 AM"), ("Can't remember", "Answer 10:12 AM"))
  tab.click(tap)
  tab.click(correction)
  wait_past(11, 29)
  expect card(tab) == "10:12 AM" and calls(tab).size == 2
}

test "a double tap puts off one prompt, and each comes back at its own time" {
  set_time_limit(120s)
  tab = open_fixed_day(second: (10, 30))
  wait_past(10, 31)
  tab.click(later)
  tab.click(each(later, "Meetings"))
  expect card(tab) == "10:12 AM"
  wait_past(10, 33)
  tab.click(later)
  wait_past(11, 0)
  expect card(tab) == "" and calls(tab).size == 2
  wait_past(11, 1)
  expect card(tab) == "10:30 AM" and not more_waiting(tab) and calls(tab)[2..] == ["10:30 AM."]
  tab.click("Meetings")
  wait_past(11, 2)
  expect card(tab) == ""
  wait_past(11, 3)
  expect card(tab) == "10:12 AM" and calls(tab)[2..] == ["10:30 AM.", "10:12 AM."]
}

test "another tab still shows the prompt, and can answer it" {
  tab = put_off_first()
  other = open_tab("/")
  wait_past(10, 20)
  other.click("Meetings")
  expect first_row(tab) == ["10:12 AM", "Meetings", "Late", "Undo"]
  wait_past(10, 44)
  expect card(tab) == "" and calls(tab).size == 1
}

test "a tab that missed another's answer doesn't call for that prompt" {
  tab = put_off_first()
  wait_until(today_at(10, 43) - 1s)
  change_unheard(
    tab,
    (edit diary) => diary.answer(date_of("2027-03-01"), 0, :doing(3), Clock.now()),
  )
  wait(2s)
  expect calls(tab).size == 1 and tab.title() == "Today · Random Moment"
  expect first_row(tab) == ["10:12 AM", "Meetings", "Late", "Undo"]
}

test "an answer that couldn't be saved still stands, and isn't called for" {
  tab = put_off_first()
  tab.click("Answer 10:12 AM")
  wait(1s)
  tab.set_storage_full(true)
  tab.click("Meetings")
  wait_past(11, 30)
  expect calls(tab) == ["10:12 AM.", "11:30 AM."] and first_row(tab)[1] == "Meetings"
}

test "undoing another tab's answer shows the prompt at once" {
  tab = put_off_first()
  open_tab("/").click("Meetings")
  tab.click("Undo 10:12 AM")
  expect card(tab) == "10:12 AM" and first_row(tab)[1] == "No answer"
  wait_past(10, 44)
  expect calls(tab).size == 1
}

test "a reload shows the prompt at once, with no call then or later" {
  tab = put_off_first()
  wait_past(10, 20)
  tab.reload()
  expect card(tab) == "10:12 AM"
  wait_past(10, 44)
  expect calls(tab).size == 1
}

test "the thirty minutes run from the press, and not from the page's last tick" {
  tab = open_fixed_day()
  wait_until(today_at(10, 13) + 20s)
  tab.click(later)
  wait_until(today_at(10, 43) + 19s)
  expect card(tab) == ""
  wait(1s)
  expect card(tab) == "10:12 AM"
}

// Leaves the first prompt alone on the card, nearly an hour and a half after it came.
fn open_at_last_chance() -> BrowserTab {
  tab = open_fixed_day()
  wait_past(11, 31)
  tab.click("Analysis")
  wait_until(today_at(11, 41) - 1s)
  tab
}

test "a prompt that's put off at the last chance is back in time to be answered" {
  tab = open_at_last_chance()
  tab.click(later)
  wait_past(12, 11)
  expect tab.is_disabled(later)
  tab.click("Meetings")
  expect first_row(tab)[..3] == ["10:12 AM", "Meetings", "Late"]
}

test "a prompt that would be missed before it came back stays on the card, which says why" {
  tab = open_at_last_chance()
  expect not tab.has_text(css(".deadline"), "too late")

  // A reload puts the page's ticks out of step, so the button can still be pressed.
  tab.reload()
  wait(10s)
  tab.click(later)
  expect tab.is_visible("It's too late to put off the prompt from 10:12 AM.")
  expect card(tab) == "10:12 AM" and tab.is_disabled(later)
  expect tab.has_text(css(".deadline"), "It's too late to put it off.")
}

test "the example goes by its own clock, and leaves the saved diary alone" {
  set_time_limit(120s)
  tab = open_fixed_day()
  before = saved_diary(tab)
  open_example(tab, "Today")
  expect card(tab) == "2:14 PM"
  tab.click(later)
  wait(31m)
  expect card(tab) == "" and tab.is_visible("Back at 2:44 PM")
  tab.click("Skip to the next prompt")
  expect card(tab) == "3:39 PM" and more_waiting(tab) and not tab.is_visible("Back at 2:44 PM")
  expect saved_diary(tab) == before and calls(tab).is_empty()
}

test "a real prompt comes back by the real clock, behind the example" {
  set_time_limit(120s)
  tab = put_off_first()
  open_example(tab, "Today")
  tab.click("Skip to the next prompt")
  wait_past(10, 42)
  expect not tab.is_visible("Your own diary has a prompt waiting.") and calls(tab).size == 1
  wait_past(10, 43)
  expect tab.is_visible("Your own diary has a prompt waiting.") and calls(tab).size == 2
  expect tab.title() == asking_back
}

test "a skip overnight in the example stops for a prompt that was put off" {
  set_time_limit(120s)
  tab = open_fixed_day()
  open_example(tab, "Today")
  for _ in 0..2 { tab.click("Skip to the next prompt") }
  last = card(tab)
  tab.click(later)
  tab.click("Skip to the next prompt")
  expect card(tab) == last and tab.is_visible("Thursday, November 26, 2026")
  tab.click("Skip to the next prompt")
  expect card(tab) != last and tab.is_visible("Friday, November 27, 2026")
}

test "Answer works in the example, and a new example has nothing put off" {
  set_time_limit(120s)
  tab = open_fixed_day()
  open_example(tab, "Today")
  tab.click(later)
  tab.click("Answer 2:14 PM")
  wait(1s)
  tab.click(later)
  expect card(tab) == ""
  tab.click("Leave the example")
  open_example(tab, "Today")
  expect card(tab) == "2:14 PM"
}

// It's 4:54 PM, and the day's last prompt is a minute away. The one before it has been answered.
fn open_before_last() -> BrowserTab {
  tab = open_fixed_day(last: (16, 55), at: (16, 54))
  tab.click("Analysis")
  wait(1s)
  tab
}

fn quiet_text(tab: BrowserTab) -> List<Text> { tab.texts(css(".quiet hgroup > *")) }

test "a prompt that's due back after hours keeps the tab open, and asks about its own moment" {
  tab = open_before_last()
  wait_past(16, 56)
  expect tab.title() == asking
  expect tab.browser_messages() == ["What are you doing?: Chance picked 4:55 PM."]
  tab.click(later)
  wait_past(17, 1)
  expect quiet_text(tab)
    == ["Keep this tab open", "A prompt that you put off is due back at 5:26 PM."]
  wait_past(17, 27)
  expect tab.title() == "● What were you doing at 4:55 PM?"
  expect tab.browser_messages()[1..] == ["What were you doing at 4:55 PM?: Chance picked 4:55 PM."]
  tab.click("Meetings")
  expect quiet_text(tab)[0] == "Off the clock"
}

type Minutes = Int where 1 <= it <= 35
type Step = pass(Minutes) | put_off | answer
type Steps = List<Step> where it.size <= 6

// The 3:00 prompt waits until 5:00, and the 4:55 one until 6:55.
test "whatever is put off, the page asks as the card does, and says when to keep the tab open" (
  steps: Steps,
) {
  set_time_limit(120s)
  tab = open_fixed_day(last: (16, 55), at: (16, 54))
  for step in [Step.pass(2)] + steps {
    before = tab.browser_messages().size
    match step {
      :pass(minutes) => wait(1m * minutes)
      :put_off => if card(tab) != "" and tab.is_enabled(later) { tab.click(later) }
      :answer => if card(tab) != "" { tab.click("Meetings") }
    }

    wait(1s)

    // A first call is on time, and any later one is at least half an hour late.
    for message in tab.browser_messages()[max(before, 1)..] {
      expect message == "What were you doing at 4:55 PM?: Chance picked 4:55 PM."
    }

    returns = tab.texts(css(".asked li > span", showing: "Back at "))
    if tab.texts(css(".prompt h2")).first() is some(question) {
      expect tab.title() == "● {question}"
    } else if not returns.is_empty() {
      expect tab.has_text(css(".quiet"), "Keep this tab open")
      expect not tab.is_visible("Off the clock")
    } else {
      expect tab.is_visible("Off the clock") == (Clock.now() >= today_at(17, 0))
    }
  }
}

test "the prompts that are due back after hours are listed in the order that they'll return" {
  set_time_limit(120s)
  tab = open_fixed_day(fifth: (15, 35), last: (16, 55))
  wait_past(16, 56)
  expect card(tab) == "4:55 PM"
  tab.click(later)
  wait_past(16, 58)
  expect card(tab) == "3:35 PM"
  tab.click(later)
  wait_past(17, 1)
  expect quiet_text(tab) == [
    "Keep this tab open",
    "A prompt that you put off is due back at 5:26 PM.",
    "A prompt that you put off is due back at 5:28 PM.",
  ]
}
