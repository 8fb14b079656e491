// What Questions and Week make of an activity that was added or retired partway through a diary.
import clock { FakeClock }
import json
import messages
import test_tabs { BrowserTab, css, open_tab }
import ../testing/browsing {
  answer_lines, choose_backup, open_that_evening, saved_diary, wait_until,
}
import ../testing/diaries { add_days, date_of, empty_diary, repeated }

with test_tabs
with Intl = messages.English { offset: 0s }
with Clock = FakeClock { ms: date_of("2026-11-30").start_of_day().ms() }

fn ask(tab: BrowserTab, kind: Str, activity: Str) {
  tab.click("Questions")
  tab.click(kind)
  tab.type("Activity", activity)
}

fn warnings(tab: BrowserTab) -> List<Text> { tab.texts(css("main .alert")) }

fn add_training(tab: BrowserTab) {
  tab.click("Settings")
  tab.type("New activity", "Training")
  tab.click("Add")
}

// Goes on with the tab's diary for these days, and opens it again on the last one's evening.
fn go_on(tab: BrowserTab, first: Str, days: [Str]) -> BrowserTab {
  var diary = saved_diary(tab)
  tab.close()
  add_days(edit diary, first, days)
  open_that_evening(diary, "Today")
}

// It's the evening of February 26, after 384 prompts.
fn training_just_added() -> BrowserTab {
  var diary = empty_diary()
  add_days(edit diary, "2026-12-01", repeated(64, "333000"))
  tab = open_that_evening(diary, "Today")
  add_training(tab)
  tab
}

fn after_training(days: Size) -> BrowserTab {
  go_on(training_just_added(), "2027-03-01", repeated(days, "888300"))
}

test "a new activity isn't judged until the prompts that offered it make a week" {
  set_time_limit(120s)
  days = each(0, 4)
  tab = if days == 0 { training_just_added() } else { after_training(Size(days)) }
  for kind in ["Limit", "Compare", "Precision"] {
    ask(tab, kind, "Training")
    expect answer_lines(tab) == [
      "Too early to say",
      "This needs answers on at least 5 days.",
      "{6 * days} prompts count, out of {384 + 6 * days}, since the others didn't offer Training.",
    ]
  }
}

test "a new activity is judged from its fifth day" {
  set_time_limit(120s)
  tab = after_training(5)
  ask(tab, "Limit", "Training")
  expect answer_lines(tab)[..2] == ["Yes", "So far it's 50% against 20%, a difference of +30 ± 19."]
}

test "a question counts the prompts that offered its activities, after a reload or a restore too" {
  set_time_limit(120s)
  var tab = after_training(20)
  match each("as it is", "reloaded", "restored") {
    "reloaded" => tab.reload()
    "restored" => {
      tab.click("Settings")
      tab.click("Download a backup")
      backup = tab.downloads()[0].body
      tab = open_tab("/", browser: "laptop")
      choose_backup(tab, backup)
    }
    else => {}
  }

  counted = "120 prompts count, out of 504, since the others didn't offer Training."
  ask(tab, "Limit", "Training")
  expect answer_lines(tab) == [
    "Yes",
    "So far it's 50% against 20%, a difference of +30 ± 10.",
    "No more days are needed.",
    counted,
  ]

  // Meetings has 20 of those 120 answers, and 212 of all 504.
  tab.type("Activity", "Meetings")
  expect answer_lines(tab)[1].starts_with("So far it's 42% against 20%")
    and answer_lines(tab).size == 3
  tab.click("Compare")
  tab.type("Other activity", "Training")
  expect answer_lines(tab)[1].starts_with("So far it's 17% against 50%")
    and answer_lines(tab)[3] == counted
  tab.type("Activity", "Training")
  tab.type("Other activity", "Meetings")
  expect answer_lines(tab)[1].starts_with("So far it's 50% against 17%")
    and answer_lines(tab)[3] == counted
  expect warnings(tab).is_empty()
}

test "a forecast's pace is that of the prompts that count" {
  set_time_limit(120s)
  var diary = empty_diary()
  add_days(edit diary, "2027-02-01", repeated(20, each("333000", "3xxxxx")))
  before = open_that_evening(diary, "Today")
  add_training(before)
  tab = go_on(before, "2027-03-01", repeated(5, "888300"))
  ask(tab, "Precision", "Training")
  tab.type("Points", "10")

  // A share of a half needs 102 answers to be known within ten points, and this has 30.
  expect answer_lines(tab)[0] == "About 12 more working days"
  expect answer_lines(tab)[2].ends_with("At 12 a day, it would take about 8.")
}

fn share_in_week(tab: BrowserTab, activity: Str) -> Text {
  row = tab.texts(css("td .activity")).find(activity) else panic("it has no row")
  tab.texts(css(".share"))[row].cut(' ').0
}

fn not_offered(activity: Str) -> Text {
  "{activity} wasn't on offer for all of these prompts, so its share may be too low."
}

test "Week keeps a new activity's figures, and names it for a period that didn't always offer it" {
  set_time_limit(120s)
  tab = after_training(20)
  tab.click("Week")
  expect share_in_week(tab, "Training") == "12%" and warnings(tab) == [not_offered("Training")]
  tab.type("Period", "March 2027")
  expect share_in_week(tab, "Training") == "50%" and warnings(tab).is_empty()
  tab.type("Period", "January 2027")
  expect share_in_week(tab, "Training") == "0%" and warnings(tab) == [not_offered("Training")]
}

fn meetings_just_retired() -> BrowserTab {
  var diary = empty_diary()
  add_days(edit diary, "2027-02-15", repeated(10, "333000"))
  tab = open_that_evening(diary, "Settings")
  tab.click("Retire Meetings")
  tab
}

fn ask_about_42(tab: BrowserTab) -> List<Text> {
  ask(tab, "Limit", "Meetings")
  tab.type("Percent", "42")
  answer_lines(tab)
}

const no_forecast = "Meetings is retired, so there's no forecast. No new prompt will offer it."

test "a retired activity keeps its figures, and has no forecast until it's brought back" {
  set_time_limit(120s)
  var tab = meetings_just_retired()
  figures = "So far it's 50% against 42%, a difference of +8 ± 14."
  expect ask_about_42(tab) == ["Not settled", figures, no_forecast]
  expect tab.count(css(".asker .answer svg")) == 0

  tab = go_on(tab, "2027-03-01", repeated(25, "777000"))
  counted = "60 prompts count, out of 210, since the others didn't offer Meetings."
  expect ask_about_42(tab) == ["Not settled", figures, no_forecast, counted]
  tab.click("Week")
  expect share_in_week(tab, "Meetings") == "14%" and warnings(tab) == [not_offered("Meetings")]

  tab.click("Settings")
  tab.click("Bring back Meetings")
  expect ask_about_42(tab)[..2] == ["About 25 more working days", figures]
  expect answer_lines(tab)[3..] == [counted] and tab.count(css(".asker .answer svg")) == 1
}

test "no kind of question about a retired activity has a forecast, and a verdict still stands" {
  set_time_limit(120s)
  tab = go_on(meetings_just_retired(), "2027-03-01", repeated(4, "777000"))
  ask(tab, "Limit", "Meetings")
  expect answer_lines(tab)[0] == "Yes" and answer_lines(tab)[3] == no_forecast
  ask(tab, "Precision", "Meetings")
  expect answer_lines(tab)[..3] == ["Not settled", "So far it's 50% ± 14.", no_forecast]
  ask(tab, "Compare", "Analysis")
  tab.type("Other activity", "Meetings")
  expect answer_lines(tab)[0] == "Not settled" and answer_lines(tab)[2] == no_forecast
  ask(tab, "Change", "Meetings")
  expect answer_lines(tab)
    == ["Too early to say", "This needs answers on at least 5 days in each period.", no_forecast]

  // A question about a change still counts every prompt.
  later = go_on(tab, "2027-03-05", repeated(1, "777000"))
  ask(later, "Change", "Meetings")
  expect answer_lines(later)[0] == "Yes, it has fallen"
    and answer_lines(later)[3..] == [no_forecast]
  expect answer_lines(later)[1].starts_with("So far it's 0% against 50%")
}

test "a warning or a count names every activity that it's about" {
  set_time_limit(120s)
  before = meetings_just_retired()
  add_training(before)
  before.click("Retire Analysis")
  tab = go_on(before, "2027-03-01", repeated(5, "888887"))
  tab.click("Week")
  expect warnings(tab) == [
    "Analysis, Meetings and Training weren't on offer for all of these prompts, so their shares may be too low.",
  ]

  ask(tab, "Compare", "Analysis")
  tab.type("Other activity", "Meetings")
  expect answer_lines(tab)[2..] == [
    "Analysis and Meetings are retired, so there's no forecast. No new prompt will offer them.",
    "60 prompts count, out of 90, since the others didn't offer both Analysis and Meetings.",
  ]
}

test "a list that's set up before the first prompt, or a new name, leaves nothing out" {
  set_time_limit(120s)
  open_tab("/").close()
  wait_until(date_of("2026-11-30").start_of_day() + 9h)
  first = open_tab("/")
  first.store(:local, "chime", "false")
  first.click("Start my diary")
  add_training(first)
  first.click("Retire Enquiries")
  tab = go_on(first, "2026-11-30", repeated(10, "888000"))
  for name in ["Training", "Courses"] {
    tab.click("Settings")
    tab.type("Name of Training", name)
    tab.press("enter")
    tab.click("Week")
    expect share_in_week(tab, name) == "50%" and warnings(tab).is_empty()
    ask(tab, "Limit", name)
    expect answer_lines(tab) == [
      "Yes",
      "So far it's 50% against 20%, a difference of +30 ± 14.",
      "No more days are needed.",
    ]
    expect warnings(tab).is_empty()
  }
}

// The list is as an older page saved it, having added Training on February 26.
fn older_backup() -> Text {
  var diary = empty_diary()
  add_days(edit diary, "2026-12-01", repeated(64, "333000"))
  add_days(edit diary, "2027-03-01", repeated(20, "777300"))
  text = json.encode(diary)
  list = json.encode(diary.activities)
  with_training = list.cut(']').0 + `,{"id":8,"name":"Training","is_offered":true}]`
  text.replace(list, with_training + `,"changes":["2027-02-26"]}`).replace(`"doing":7`, `"doing":8`)
}

test "a change that an older page saved leaves nothing out, and has Months' warning" {
  set_time_limit(120s)
  open_tab("/").close()
  wait_until(date_of("2027-03-26").start_of_day() + 20h)
  tab = open_tab("/")
  tab.store(:local, "chime", "false")
  choose_backup(tab, older_backup().bytes)
  changed = "Your list of activities changed in this time. That can move a share even when the work is the same."
  ask(tab, "Limit", "Training")
  expect answer_lines(tab) == [
    "No, less",
    "So far it's 12% against 20%, a difference of −8 ± 4.",
    "No more days are needed.",
  ]
  for kind in ["Limit", "Compare", "Precision"] {
    ask(tab, kind, "Meetings")
    expect warnings(tab) == [changed]
  }

  tab.click("Week")
  expect share_in_week(tab, "Training") == "12%" and warnings(tab) == [changed]
  tab.type("Period", "February 2027")
  expect warnings(tab) == [changed]
  tab.type("Period", "March 2027")
  expect warnings(tab).is_empty()
}
