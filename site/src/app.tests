import test_tabs { css, open_tab, role, wait }
import ./rules/schedule { Schedule, office_hours }
import ./testing/browsing {
  change_unheard, clock_time, save_unheard, saved_diary, saved_replies, start_diary, todays_moments,
  wait_until,
}

with test_tabs

test "a prompt comes at the drawn moment, and one tap answers it" {
  tab = start_diary()
  first = todays_moments(tab)[0]
  wait_until(first - 1s)
  expect tab.is_visible("Carry on as usual") and not tab.is_visible("What are you doing?")
  wait(2s)
  expect tab.is_visible("What are you doing?")
  expect tab.is_visible("On time until {clock_time(first + 5m)}.")
  tab.click("Meetings")
  expect tab.is_visible("Carry on as usual")
  expect saved_replies(tab) == [:doing(3), none, none, none, none, none]
  expect saved_diary(tab).days.size == 1
}

test "a digit answers a prompt, and does nothing when there isn't one" {
  tab = start_diary()
  tab.press("1")
  wait_until(todays_moments(tab)[0] + 1s)
  tab.press("2")
  expect saved_replies(tab)[..2] == [:doing(1), none]
}

test "after five minutes, the prompt asks about the past" {
  tab = start_diary()
  first = todays_moments(tab)[0]
  wait_until(first + 6m)
  expect tab.is_visible("What were you doing at {clock_time(first)}?")
  tab.click("Can't remember")
  expect tab.is_visible("Carry on as usual") and saved_replies(tab)[0] is none
}

test "a double tap doesn't answer the prompt that's waiting behind" {
  tab = start_diary()
  moments = todays_moments(tab)
  second = List.filled_by(5, i => i + 1).first_where(i => moments[i] - moments[i - 1] < 110m)
    else panic("five gaps can't all be so long")
  wait_until(moments[second] + 1s)
  expect tab.has_text(css(".deadline"), "more waiting")
  tab.click("Analysis")
  tab.click("Analysis")
  expect saved_replies(tab)[second - 1..=second] == [none, :doing(0)]
  wait(1s)
  tab.click("Break")
  expect saved_replies(tab)[second - 1..=second] == [:doing(6), :doing(0)]
}

test "a reload doesn't draw the day again, and a second tab follows the first" {
  tab = start_diary()
  moments = todays_moments(tab)
  tab.reload()
  other = open_tab("/")
  expect todays_moments(other) == moments
  wait_until(moments[0] + 1s)
  expect other.is_visible("What are you doing?")
  tab.click("Analysis")
  expect not other.is_visible("What are you doing?")
}

fn answer_elsewhere(tab: test_tabs.BrowserTab, index: Size, reply: Reply) {
  change_unheard(tab, (edit diary) => diary.answer(diary.days.keys()[0], index, reply, Clock.now()))
}

test "when two tabs answer one prompt, the first answer stays and the second tab is told" {
  tab = start_diary()
  first = todays_moments(tab)[0]
  wait_until(first + 1s)
  answer_elsewhere(tab, 0, :doing(0))
  tab.click("Meetings")
  expect saved_replies(tab)[0] == :doing(0)
  expect tab.is_visible("The prompt from {clock_time(first)} has closed.")
  expect not tab.has_text(css("body"), "Noted for")
}

test "when two tabs answer different prompts, both answers are kept" {
  tab = start_diary()
  wait_until(todays_moments(tab)[1] + 1s)
  answer_elsewhere(tab, 0, :not_at_work)
  tab.click("Meetings")
  expect saved_replies(tab)[..2] == [:not_at_work, :doing(3)]
}

test "when two tabs start a diary at once, the first one is kept" {
  tab = open_tab("/")
  theirs = Diary(1, Schedule { ..office_hours, prompts: 2 }, Clock.now())
  save_unheard(tab, "diary", theirs)
  tab.click("Start my diary")
  expect saved_diary(tab).schedule == theirs.schedule
}

test "each new diary has moments of its own" {
  mine = todays_moments(start_diary())
  other = open_tab("/", browser: "laptop")
  other.click("Start my diary")
  expect todays_moments(other).all(at => mine.all(taken => (at - taken).abs() > 1s))
}

test "a tab that's returned to is up to date at once" {
  set_time_limit(120s)
  tab = start_diary()
  first = todays_moments(tab)[0]
  wait_until(first + 2h - 5s)
  tab.reload()
  tab.hide()
  wait(10s)
  tab.show()
  expect tab.texts(css(".asked .badge"))[0] == "Missed"
}

test "a tap is judged by the time that it's made, even if the prompt is still on show" {
  set_time_limit(120s)
  tab = open_tab("/")
  tab.store(:local, "chime", "false")
  tab.type("Prompts a day", "1")
  tab.click("Start my diary")
  (delay, status) =
    each((5m - 1s, "Answered"), (5m + 1s, "Late"), (2h - 1s, "Late"), (2h + 1s, "Missed"))
  wait_until(todays_moments(tab)[0] + 1s)

  // A reload puts the page's own ticks out of step with the limits.
  wait(10s)
  tab.reload()
  wait_until(todays_moments(tab)[0] + delay)
  tab.click("Meetings")
  expect tab.texts(css(".asked .badge")) == [status]
}

test "outside working hours, the page says when prompts begin" {
  tab = open_tab("/")
  tab.click("Mon")
  tab.type("Start", "08:30")
  tab.click("Start my diary")
  expect tab.is_visible("Prompts begin on Tuesday, March 2, 2027, some time after 8:30 AM.")
}

test "hours that make no sense are refused" {
  tab = open_tab("/")
  tab.type("Finish", "08:00")
  tab.click("Start my diary")
  expect tab.texts(role(:alert)) == ["Finish at least an hour after you start, on the same day."]
  for day in ["Mon", "Tue", "Wed", "Thu", "Fri"] { tab.click(day) }
  tab.click("Start my diary")
  expect tab.texts(role(:alert)) == ["Choose at least one working day."]
  expect tab.stored(:local, "diary") is none
}

test "a damaged diary is reported, and isn't lost" {
  tab = open_tab("/")
  tab.store(:local, "diary", `{"seed":`)
  tab.reload()
  expect tab.has_text(role(:alert), "can't be read")
  tab.click("Start my diary")
  expect tab.stored(:local, "diary.unread") == `{"seed":`
}

test "every screen fits a phone" {
  set_time_limit(120s)
  tab = open_tab("/")
  tab.resize(360, 740)
  expect not tab.overflows_horizontally(css("html"))
  tab.click("Look around an example")
  for screen in Screen.all {
    tab.click(screen.label)
    expect not tab.overflows_horizontally(css("html"))
  }
}

test "a digit that's typed into a control doesn't answer the prompt above it" {
  set_time_limit(120s)
  tab = start_diary()
  tab.click("Settings")
  wait_until(todays_moments(tab)[0] + 1s)
  tab.press_in(each("Prompts a day", "Start", "Back at work on", "New activity"), "4")
  expect tab.is_visible("What are you doing?")
}

test "a key that's held down answers one prompt" {
  // There's a prompt in every 40 minutes, so three are waiting when the day ends.
  morning = open_tab("/")
  morning.type("Prompts a day", "12")
  morning.click("Start my diary")
  morning.close()
  wait(8h)
  tab = open_tab("/")
  expect tab.count(css(".asked .badge", text: "Waiting")) == 3
  tab.key_down("1")
  wait(1s)
  tab.key_repeat("1")
  expect tab.count(css(".asked .badge", text: "Waiting")) == 2
}

test "random taps in the example break nothing" {
  set_time_limit(120s)
  tab = open_tab("/?screen={each(Screen.all).name}")
  tab.click("Look around an example")
  tab.run_random_steps(30)
}

test "Back returns to the screen before, and an unknown screen is Today" {
  tab = start_diary()
  tab.visit("/?screen=nonsense")
  tab.click("Settings")
  expect tab.texts(css("h1")) == ["Settings"]
  tab.back()
  expect tab.texts(css("h1")) == ["Monday, March 1, 2027"]
}
