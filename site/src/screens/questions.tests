import json
import messages
import test_tabs { BrowserTab, css }
import time
import ../rules/diary { Diary }
import ../testing/browsing {
  answer_lines, open_on_leave, open_that_evening, saved_diary, toggle_days,
}
import ../testing/diaries {
  add_days, add_usual_days, day_off, diary_with, empty_diary, part_time_weeks, repeated,
  usual_diary,
}

with test_tabs
with Intl = messages.English { offset: 0s }

// Eighty answers, of which half are analysis and a quarter data cleaning. The margins and the
// numbers of answers that are needed were worked out separately, in Python.
fn february(letters: Str = "0012") -> BrowserTab {
  var diary = empty_diary()
  add_days(edit diary, "2027-02-01", List.filled(20, letters))
  open_on_leave(diary, "Questions", prompts: 4)
}

test "a limit is answered once it's outside the margin, and forecast until then" {
  tab = february()
  expect answer_lines(tab)[..2] == ["Yes", "So far it's 50% against 20%, a difference of +30 ± 12."]
  tab.type("Percent", "63")
  expect answer_lines(tab)[0] == "No, less"

  // A margin of 5 takes 401 answers. That's 321 more, at four a day.
  tab.type("Percent", "44")
  expect answer_lines(tab)[0] == "About 81 more working days"
  expect answer_lines(tab)[2].ends_with("At 12 a day, it would take about 37.")
  expect tab.texts(css(".asker svg text"))
    == ["Margin of error now: ± 12", "± 5", "Today", "81 days"]

  // The chart is 109 days wide, and 11.3 points tall.
  expect tab.attribute(css(".guide"), "d") == "M 34 87.8 H 268.8 V 140"
  curve = tab.attribute(css(".asker polyline"), "points") else ""
  expect curve.starts_with("34,22 ") and curve.ends_with(" 350,94.1")
  tab.type("Percent", "50")
  expect answer_lines(tab)[0] == "Too close to call"
}

test "the other kinds of question" {
  tab = february()
  tab.click("Compare")
  expect answer_lines(tab)[..2] == ["Yes", "So far it's 50% against 25%, a difference of +25 ± 20."]
  tab.click("Precision")
  tab.type("Points", "10")
  expect answer_lines(tab)[..2] == ["About 6 more working days", "So far it's 50% ± 12."]
  tab.type("Points", "12")
  expect answer_lines(tab)[0] == "50%, give or take 12"
  tab.click("Change")
  expect answer_lines(tab)[0] == "Too early to say"
}

test "a change since a month is only announced beyond its margin" {
  var diary = empty_diary()
  add_days(edit diary, "2027-01-01", List.filled(20, "00112233"[..]))
  add_days(edit diary, "2027-02-01", List.filled(20, "00002223"[..]))
  tab = open_on_leave(diary, "Questions")
  tab.click("Change")
  tab.type("Month", "January 2027")
  expect answer_lines(tab)[..2]
    == ["Yes, it has risen", "So far it's 50% against 25%, a difference of +25 ± 16."]
  tab.type("Activity", "Data cleaning")
  expect answer_lines(tab)[0] == "Yes, it has fallen"
  tab.type("Activity", "Enquiries")
  expect answer_lines(tab)[0] == "Too close to call" and tab.count(css(".alert")) == 0

  tab.click("Settings")
  tab.click("Retire Break")
  tab.click("Questions")
  tab.click("Change")
  expect tab.has_text(css(".alert"), "Your list of activities changed")
}

test "missed prompts can hold back an answer" {
  tab = february(letters: "01xx")
  tab.type("Percent", "30")
  expect answer_lines(tab)[..2] == [
    "Missed prompts are in the way",
    "So far it's 50% against 30%, a difference of +20 ± 16. Missed prompts could make that anything from −5 to +45.",
  ]
}

test "a share that's asked for comes with the reach of its misses, and isn't given too early" {
  tab = february(letters: "01xx")
  tab.click("Precision")
  tab.type("Points", "16")
  expect tab.texts(css(".headline.settled")) == ["50%, give or take 16"]
  expect answer_lines(tab)[1]
    == "So far it's 50% ± 16. Missed prompts could make that anything from 25% to 75%."
  tab.type("Points", "1")
  expect answer_lines(tab)[0] == "Out of reach" and tab.count(css(".headline.settled")) == 0
}

test "a question about a change has the margin that Months gives, with fewer activities too" {
  set_time_limit(120s)
  var diary = empty_diary()
  for id in 4..8 {
    diary.set_offered(Size(id), false, time.Date { year: 2026, month: 12, day: 1 }.start_of_day())
  }

  add_days(edit diary, "2027-01-01", List.filled(20, "00112233"[..]))
  add_days(edit diary, "2027-02-01", List.filled(20, "00002223"[..]))
  tab = open_on_leave(diary, "Questions")
  tab.click("Change")
  tab.type("Month", "January 2027")
  expect answer_lines(tab)[1] == "So far it's 50% against 25%, a difference of +25 ± 14."
  tab.click("Months")
  expect tab.texts(css(".difference"))[0] == "+25 ± 14"
}

fn meetings_within_4(days: [Str]) -> BrowserTab {
  tab = open_on_leave(diary_with(days), "Questions", prompts: 8)
  tab.click("Precision")
  tab.type("Activity", "Meetings")
  tab.type("Points", "4")
  tab
}

fn expect_forecast(tab: BrowserTab, days: Int, at_12: Int) {
  expect answer_lines(tab)[0] == "About {days} more working days"
  expect answer_lines(tab)[2].ends_with("At 12 a day, it would take about {at_12}.")
  expect tab.texts(css(".asker svg text")).last() == "{days} days"
}

test "a forecast expects more free afternoons, and a week off changes nothing" {
  set_time_limit(120s)
  expect_forecast(meetings_within_4(part_time_weeks(each(0, 5))), 51, 37)
}

test "days off don't slow the forecast of someone who works whole days" {
  set_time_limit(120s)
  days = repeated(40, "03030303") + repeated(each(0, 5), day_off)
  expect_forecast(meetings_within_4(days), 38, 28)
}

test "a forecast expects both misses and time away" {
  set_time_limit(120s)
  expect_forecast(meetings_within_4(repeated(40, "030-030x")), 58, 42)
}

test "days off alone give nothing to forecast from" {
  expect answer_lines(meetings_within_4(repeated(5, day_off)))[0] == "Too early to say"
}

test "a question that's half filled in gets a hint, and can't be kept" {
  tab = february()
  tab.type("Percent", each("", "150", "a lot"))
  expect tab.is_visible("Give a whole percentage from 1 to 99.")
  expect not tab.is_visible("Keep this question")
  tab.click("Compare")
  tab.type("Other activity", "Analysis")
  expect tab.is_visible("Choose two different activities.")
}

test "a question is kept once, outlasts a reload, and can be dropped" {
  tab = february()
  tab.click("Keep this question")
  expect tab.is_disabled("Kept below")
  tab.reload()
  text = "Do I spend more than 20% of my time on Analysis?"
  expect tab.texts(css(".kept h3")) == [text] and tab.texts(css(".kept .headline")) == ["Yes"]
  tab.click("Drop: {text}")
  expect tab.count(css(".kept")) == 0
}

fn ask_about_meetings(take diary: Diary, kind: Str) -> BrowserTab {
  tab = open_that_evening(diary, "Questions")
  tab.click(kind)
  tab.type("Activity", "Meetings")
  tab
}

test "one Monday since a month doesn't settle whether anything has changed" {
  set_time_limit(120s)
  tab = ask_about_meetings(usual_diary("2027-01-04", "2027-03-01"), "Change")
  tab.type("Month", "February 2027")
  expect answer_lines(tab)
    == ["Too early to say", "This needs answers on at least 5 days in each period."]

  // That Monday still counts as part of the time since January.
  tab.type("Month", "January 2027")
  expect answer_lines(tab)[0] == "Too close to call"
  expect answer_lines(tab)[1].starts_with("So far it's 24% against 20%")
}

test "a diary of one Monday settles no question" {
  set_time_limit(120s)
  kind = each("Limit", "Compare", "Precision")
  tab = ask_about_meetings(usual_diary("2027-03-01", "2027-03-01"), kind)
  expect answer_lines(tab) == ["Too early to say", "This needs answers on at least 5 days."]
  expect tab.count(css(".asker .answer svg")) == 0
}

test "a diary's questions are judged from its fifth day" {
  set_time_limit(120s)
  tab = ask_about_meetings(usual_diary("2027-03-01", "2027-03-05"), "Limit")
  expect answer_lines(tab)[0] == "Too close to call"
  tab.click("Precision")
  tab.type("Points", "10")
  expect answer_lines(tab)[0] == "About 11 more working days"
}

fn offered_months(tab: BrowserTab) -> List<Text> {
  tab.texts(css("select[aria-label=Month] option"))
}

test "a month that's too short isn't offered, and a question about it stays kept" {
  set_time_limit(120s)
  var diary = usual_diary("2027-01-25", "2027-01-25")
  add_usual_days(edit diary, "2027-02-01", "2027-03-01")
  diary.keep_question(Question {
    activity: 3,
    test: :changed_since(YearMonth { year: 2027, month: 1 }),
  })

  tab = ask_about_meetings(diary, "Change")
  expect offered_months(tab) == ["February 2027"]
  expect tab.texts(css(".kept h3")) == ["Has my time on Meetings changed since January 2027?"]
  expect tab.texts(css(".kept .words p"))
    == ["Too early to say", "This needs answers on at least 5 days in each period."]
}

test "with no month to offer, a question about a change says what a month needs" {
  set_time_limit(120s)
  tab = open_on_leave(usual_diary("2027-02-23", "2027-02-26"), "Questions")
  tab.click("Change")
  expect offered_months(tab) == ["a month"]
  expect tab.is_visible("This needs a month that has ended, with answers on at least 5 days.")
}

test "a week of one working day needs one day" {
  set_time_limit(120s)
  tab = open_on_leave(diary_with(["xx--"]), "Questions", prompts: 8)
  toggle_days(tab, ["Tue", "Wed", "Thu", "Fri"], "Questions")
  expect answer_lines(tab) == ["Too early to say", "This needs answers on at least 1 day."]
}

test "a month that another tab's new hours make too short doesn't stay chosen" {
  set_time_limit(120s)
  tab = open_on_leave(usual_diary("2026-12-01", "2027-01-06"), "Questions")
  five_day_diary = saved_diary(tab)
  toggle_days(tab, ["Thu", "Fri"], "Questions")
  tab.click("Change")
  expect tab.value("Month") == "2027-01"
  tab.store(:local, "diary", json.encode(five_day_diary))
  expect offered_months(tab) == ["December 2026"] and tab.value("Month") == "2026-12"
}

fn meetings_doubled() -> BrowserTab {
  var diary = empty_diary()
  add_days(edit diary, "2027-01-25", repeated(5, "300000") + repeated(20, "330000"))
  tab = open_on_leave(diary, "Questions")
  tab.type("Activity", "Meetings")
  tab
}

test "a change that's too close to call says that the earlier month's margin can't shrink" {
  set_time_limit(120s)
  tab = meetings_doubled()
  tab.click("Change")
  tab.type("Month", "January 2027")
  expect answer_lines(tab) == [
    "Too close to call",
    "So far it's 33% against 17%, a difference of +16 ± 30.",
    "If the answers go on as they have, even 500 more working days won't settle it.",
    "The earlier month is over, so its own margin can't shrink.",
  ]
}

fn ask_within(tab: BrowserTab, points: Str) {
  tab.click("Precision")
  tab.type("Activity", "Meetings")
  tab.type("Points", points)
}

test "a forecast offers 12 prompts a day until that's the rate, and a precision stops at 25" {
  set_time_limit(120s)
  tab = meetings_doubled()
  ask_within(tab, "5")
  expect answer_lines(tab) == [
    "About 37 more working days",
    "So far it's 30% ± 9.",
    "That's at 6 prompts a day, if the answers go on as they have. At 12 a day, it would take about 23.",
  ]

  tab.click("Settings")
  tab.type("Prompts a day", "12")
  tab.click("Save hours")
  tab.click("Questions")
  ask_within(tab, "5")
  expect answer_lines(tab) == [
    "About 23 more working days",
    "So far it's 30% ± 9.",
    "That's at 12 prompts a day, if the answers go on as they have.",
  ]

  ask_within(tab, "26")
  expect tab.is_visible("Give a whole number of points from 1 to 25.")
    and answer_lines(tab).is_empty()
}
