import messages
import test_tabs { BrowserTab, css, wait }
import ../testing/browsing {
  change_unheard, fits_its_cell, open_on_leave, open_that_evening, start_diary, table_rows,
  toggle_days,
}
import ../testing/diaries {
  add_days, day_off, diary_with, empty_diary, part_time_weeks, repeated, usual_diary,
}

with test_tabs
with Intl = messages.English { offset: 0s }

// In minutes, January has 480 of analysis. February has 120 of analysis, 600 of meetings, 120
// missed and 120 away. Plain counting would give analysis 13 answers in 16.
fn uneven_diary() -> Diary {
  var diary = empty_diary()
  add_days(edit diary, "2027-01-29", ["00000000000a", "3d", "03x-"])
  diary
}

fn counts(tab: BrowserTab) -> List<Text> { tab.texts(css(".counts dd")) }

fn time_away(tab: BrowserTab) -> List<Text> { tab.texts(css(".time-away")) }

fn few_days(tab: BrowserTab) -> List<Text> { tab.texts(css(".few-days")) }

fn style_of(tab: BrowserTab, selector: Str) -> Text {
  tab.attribute(css(selector), "style") else ""
}

test "the shares allow for a heavily sampled day, and show the reach of a missed prompt" {
  set_time_limit(120s)
  tab = open_on_leave(uneven_diary(), "Week")
  expect tab.texts(css("td .activity"))[..3] == ["Analysis", "Meetings", "Data cleaning"]

  // The answers are worth 1200² / 163,200 = 8.8 of equal weight.
  expect tab.texts(css(".share"))[..3] == ["50% ± 32", "50% ± 32", "0% ± 38"]
  expect tab.texts(css(".range"))[..3] == ["45–55%", "45–55%", "0–9%"]
  expect tab.texts(css(".hours"))[..3] == ["5–31 h", "4–32 h", "0–14 h"]
  expect tab.texts(css(".answers"))[..3] == ["13", "3", "0"]
  expect counts(tab) == ["15", "2", "1"] and tab.is_visible("18 prompts, all accounted for")
}

test "the drawings match the figures" {
  set_time_limit(120s)
  tab = open_on_leave(uneven_diary(), "Week")

  // On a scale from 0 to 90, the band runs from 18 to 82, and the hatching from 13 to 87.
  expect tab.is_visible("0 to 90%")
  expect style_of(tab, ".interval.tint-0 .point") == "left: 55.6%;"
  expect style_of(tab, ".interval.tint-0 .band") == "left: 20%; right: 8.9%;"
  expect style_of(tab, ".interval.tint-0 .reach") == "left: 14.4%; right: 3.3%;"
  expect tab.texts(css(".week-bar > span")) == ["Analysis", "Meetings"]
  expect style_of(tab, ".week-bar > .tint-3") == "flex-grow: 50;"
  expect tab.count(css(".field .day")) == 3 and tab.count(css(".field .mark.tint-3")) == 3
  expect tab.count(css(".field .mark[data-status=missed]")) == 1

  // It stands for a sixth as long as the heaviest, so it has a sixth of the area.
  expect style_of(tab, ".day:first-child .spot:last-child").contains("--scale: 0.41")
}

test "each dot is at its time of day, and the bar splits the prompts as the counts do" {
  set_time_limit(120s)
  tab = open_on_leave(uneven_diary(), "Week")
  day = uneven_diary().days.values()[0]
  hours = (day.prompts[11].at - day.start).float_seconds() / 3600.0
  expect style_of(tab, ".day:first-child .spot:last-child")
    .contains("top: {(hours * 12.5).round_to(1)}%")
  expect [".on-time", ".late", ".missed"].map(part => style_of(tab, ".split-bar {part}"))
    == ["flex-grow: 15;", "flex-grow: 2;", "flex-grow: 1;"]
  expect tab.screen().contains("The shares leave out 1 moment when you weren't at work")
}

test "the hours are those of the person's own week" {
  set_time_limit(120s)
  tab = open_on_leave(uneven_diary(), "Settings")
  for day in ["Thu", "Fri"] { tab.click(day) }
  tab.click("Save hours")
  tab.click("Week")
  expect tab.is_visible("Of 24 hours") and tab.texts(css(".hours"))[0] == "3–19 h"
  expect time_away(tab) == ["About 2 of these 24 hours weren't spent at work."]
  tab.click("Settings")
  tab.type("Finish", "16:30")
  tab.click("Save hours")
  tab.click("Week")
  expect time_away(tab) == ["About 2 of these 22.5 hours weren't spent at work."]
}

test "in a week that isn't whole hours, a range can reach its end and can't pass it" {
  set_time_limit(120s)
  (finish, week, hours) = each(("16:30", "37.5", "34–37.5 h"), ("16:15", "36.3", "33–36.3 h"))
  tab = open_on_leave(diary_with(repeated(8, "00000000")), "Settings")
  tab.type("Finish", finish)
  tab.click("Save hours")
  tab.click("Week")
  expect tab.is_visible("Of {week} hours") and tab.texts(css(".share"))[0] == "100% ± 8"
  expect tab.texts(css(".hours"))[0] == hours
}

test "free afternoons aren't hours of any activity, and a week off changes nothing" {
  set_time_limit(120s)
  tab = open_on_leave(diary_with(part_time_weeks(each(0, 5))), "Week")
  expect tab.texts(css(".share"))[..2] == ["50% ± 6", "50% ± 6"]
  expect tab.texts(css(".hours"))[..2] == ["12–16 h", "12–16 h"]
  expect time_away(tab) == ["About 12 of these 40 hours weren't spent at work."]
  expect tab.count(css(".time-missed")) == 0
}

test "someone who works whole days is told of no hours away, even after days off" {
  set_time_limit(120s)
  tab = open_on_leave(diary_with(repeated(40, "03030303") + repeated(each(0, 5), day_off)), "Week")
  expect tab.texts(css(".share"))[1] == "50% ± 6" and tab.texts(css(".hours"))[1] == "17–23 h"
  expect time_away(tab).is_empty()
}

test "a missed prompt is neither time at work nor time away" {
  set_time_limit(120s)
  tab = open_on_leave(diary_with(repeated(40, "030-030x")), "Week")
  expect tab.texts(css(".share"))[..2] == ["67% ± 7", "33% ± 7"]
  expect tab.texts(css(".hours"))[..2] == ["20–26 h", "9–14 h"]
  expect tab.texts(css(".range"))[..2] == ["57–71%", "29–43%"]
  expect time_away(tab) == ["About 6 of these 40 hours weren't spent at work."]
}

test "the hours say how far missed prompts could move them" {
  set_time_limit(120s)

  // Someone spends every morning in meetings, which is 20 hours, and misses half of its prompts.
  tab = open_on_leave(diary_with(repeated(60, "3x3x----")), "Week")
  expect tab.texts(css(".hours"))[0] == "10–16 h"
  expect time_away(tab) == ["About 27 of these 40 hours weren't spent at work."]
  expect tab.texts(css(".time-missed"))
    == ["Missed prompts could move each figure in hours by up to 10 h."]
}

// The whole numbers in the first element that matches, if there is one.
fn numbers_in(tab: BrowserTab, selector: Str) -> List<Int> {
  text = tab.texts(css(selector)).first() else ""
  text.replace("–", " ").split(' ').list().filter_map(word => word.to_int())
}

test "whatever the missed prompts hid, the true hours are within what the page admits" {
  set_time_limit(120s)
  letters = each("333x", "33xx----", "33x0x-", "3xxxxxx-", "333330--xxxx")
  tab = open_on_leave(diary_with(repeated(40, letters)), "Week")
  leeway = numbers_in(tab, ".time-missed").first() else 0
  [low, high] = numbers_in(tab, ".hours") else panic("there's no range of hours")
  away = numbers_in(tab, ".time-away").first() else 0
  for hidden in ["3", "0", "-"] {
    day = letters.replace("x", hidden)
    expect (low - leeway) * day.size
      <= 40 * day.bytes.count(letter => letter == '3')
      <= (high + leeway) * day.size

    // The time away is only given to the nearest hour.
    error = away * day.size - 40 * day.bytes.count(letter => letter == '-')
    expect 2 * error.abs() <= (2 * leeway + 1) * day.size
  }
}

test "time away weighs more on a lightly sampled day" {
  set_time_limit(120s)
  tab = open_on_leave(diary_with(repeated(20, "03--") + repeated(20, "03030303")), "Week")
  expect tab.texts(css(".share"))[1] == "50% ± 8" and tab.texts(css(".hours"))[1] == "12–18 h"
  expect time_away(tab) == ["About 10 of these 40 hours weren't spent at work."]
}

test "time away is mentioned from half an hour a week" {
  set_time_limit(120s)
  days = each(10, 11)
  tab = open_on_leave(diary_with(repeated(days - 1, "03030303") + ["0303030-"]), "Week")
  expect time_away(tab).join("")
    == if days == 10 { "About 1 of these 40 hours wasn't spent at work." } else { "" }
}

test "days off alone leave nothing to estimate" {
  set_time_limit(120s)
  tab = open_on_leave(diary_with(repeated(5, day_off)), "Week")
  expect tab.is_visible("Nothing to estimate yet") and time_away(tab).is_empty()
  expect counts(tab) == ["40", "0", "0"] and few_days(tab).is_empty()
}

test "a month can be looked at alone" {
  set_time_limit(120s)
  tab = open_on_leave(uneven_diary(), "Week")
  tab.type("Period", "February 2027")
  expect tab.texts(css("td .activity"))[..2] == ["Meetings", "Analysis"]
  expect tab.texts(css(".share strong"))[..2] == ["83%", "17%"]
  expect tab.texts(css(".range"))[..2] == ["71–86%", "14–29%"]
  expect tab.texts(css(".hours"))[..2] == ["8–40 h", "0–28 h"]
  expect time_away(tab) == ["About 6 of these 40 hours weren't spent at work."]
  expect counts(tab) == ["4", "1", "1"] and numbers_in(tab, ".time-missed") == [5]
  tab.type("Period", "January 2027")
  expect time_away(tab).is_empty() and tab.count(css(".time-missed")) == 0
}

test "volunteered notes change no figure" {
  set_time_limit(120s)
  tab = open_on_leave(uneven_diary(), "Week")
  before = tab.texts(css("main"))
  tab.click("Today")
  for _ in 0..3 {
    tab.type("Activity", "Enquiries")
    tab.click("Add note")
  }

  expect tab.count(css(".notes li")) == 3
  tab.click("Week")
  expect tab.texts(css("main")) == before
}

test "the prompts of days when the page was closed are missed, unless nobody was at work" {
  set_time_limit(120s)
  start_diary().close()
  wait(24h * 2 - 1h)
  tab = test_tabs.open_tab("/?screen=week")
  expect counts(tab) == ["0", "0", "12"] and tab.is_visible("Nothing to estimate yet")
  tab.click("Not at work on Mar 2, 2027")
  expect counts(tab) == ["0", "6", "6"]
  expect tab.texts(css(".list li div")) == ["Monday, March 1, 2027"]
}

test "a day is marked as not at work even if another tab has just marked part of it" {
  set_time_limit(120s)
  tab = open_on_leave(diary_with(["xxx"]), "Week")
  change_unheard(
    tab,
    (edit diary) => diary.answer(diary.days.keys()[0], 0, :not_at_work, Clock.now()),
  )
  tab.click("Not at work on Nov 2, 2026")
  expect counts(tab) == ["0", "3", "0"]
}

test "today's prompts are counted as waiting until they close, and today isn't offered as a day off" {
  set_time_limit(120s)

  // There's a prompt in every 40 minutes, so three are waiting when the day ends.
  morning = test_tabs.open_tab("/")
  morning.type("Prompts a day", "12")
  morning.click("Start my diary")
  morning.close()
  wait(8h)
  tab = test_tabs.open_tab("/?screen=week")
  expect counts(tab) == ["0", "0", "9", "3"] and tab.is_visible("12 prompts, all accounted for")
  wait(2h + 1m)
  expect counts(tab) == ["0", "0", "12"] and tab.count(css(".list li")) == 0
}

const one_day_only = "These answers are from only 1 day, which may not be like your whole week."

test "a diary of one Monday has its figures, and a warning unless the week is one day too" {
  set_time_limit(120s)
  tab = open_that_evening(usual_diary("2027-03-01", "2027-03-01"), "Week")
  expect tab.texts(css("td .activity"))[0] == "Meetings"
  expect tab.texts(css(".share"))[0] == "100% ± 49" and few_days(tab) == [one_day_only]
  toggle_days(tab, ["Tue", "Wed", "Thu", "Fri"], "Week")
  expect tab.texts(css(".share"))[0] == "100% ± 49" and few_days(tab).is_empty()
}

test "a short month has a warning by itself, and counts in the whole diary" {
  set_time_limit(120s)
  tab = open_that_evening(usual_diary("2027-01-04", "2027-03-01"), "Week")
  expect tab.texts(css(".share"))[1] == "22% ± 6" and few_days(tab).is_empty()
  tab.type("Period", "March 2027")
  expect few_days(tab) == [one_day_only]
}

test "the warning counts just the days that have an activity" {
  set_time_limit(120s)
  expect few_days(open_on_leave(diary_with(["0000", "xxxx", "x-xa", "----", "3", "x-x-"]), "Week"))
    == ["These answers are from only 3 days, which may not be like your whole week."]
}

test "the warning goes on the fifth day" {
  set_time_limit(120s)
  (last, warnings) = each(("2027-03-04", 1), ("2027-03-05", 0))
  expect few_days(open_that_evening(usual_diary("2027-03-01", last), "Week")).size == warnings
}

test "the margin of a share of 100% isn't cut off" {
  set_time_limit(120s)
  expect fits_its_cell(open_on_leave(diary_with(["333333"]), "Week"), ".share", "100% ± 49")
}

test "the widest figures of each column fit in it" {
  set_time_limit(120s)
  tab = open_on_leave(diary_with(repeated(7, "00000000") + ["0000000x"]), "Settings")
  tab.type("Finish", "16:30")
  tab.click("Save hours")
  tab.click("Week")
  expect fits_its_cell(tab, ".hours", "34–37.5 h") and fits_its_cell(tab, ".range", "98–100%")
  expect fits_its_cell(open_on_leave(diary_with(["3"]), "Week"), ".share", "100% ± 95")
}

test "the table can be sorted by name, and each row keeps its own figures" {
  set_time_limit(120s)
  var diary = empty_diary()
  add_days(edit diary, "2027-02-01", repeated(20, "33300x"))
  tab = open_on_leave(diary, "Week")
  expect tab.texts(css("th"))
    == ["Activity", "Share", "0 to 80%", "Of 40 hours", "With misses", "Answers"]
  before = table_rows(tab, "main")
  expect before[0] == "Meetings, 60% ± 11, 19–29 h, 50–67%, 60"
  tab.click(css("th button", showing: "Activity"))
  expect table_rows(tab, "main") == before.sorted() and before != before.sorted()
}

test "a long diary draws its latest 66 days, and offers its latest ten silent ones as days off" {
  set_time_limit(120s)
  var diary = empty_diary()
  add_days(edit diary, "2026-11-23", repeated(58, "000333") + repeated(12, "xxxxxx"))
  tab = open_on_leave(diary, "Week")
  expect tab.count(css(".field .day")) == 66
  expect tab.has_text(css("main"), "These are the latest 66 days.")
  expect days_offered(tab) == [26, 25, 24, 23, 22, 19, 18, 17, 16, 15].map(day => "February {day}")
  tab.click("Not at work on Feb 26, 2027")
  expect days_offered(tab) == [25, 24, 23, 22, 19, 18, 17, 16, 15, 12].map(day => "February {day}")
  expect counts(tab) == ["348", "6", "66"]
}

fn days_offered(tab: BrowserTab) -> List<Text> {
  tab.texts(css(".list li div")).map(date => date.split_text(", ").list()[1])
}
