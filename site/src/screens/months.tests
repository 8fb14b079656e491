import json
import messages
import test_tabs { BrowserTab, css }
import ../rules/diary { Diary }
import ../testing/browsing { fits_its_cell, open_on_leave, open_that_evening, toggle_days }
import ../testing/diaries { add_days, add_usual_days, date_of, empty_diary, usual_diary }

with test_tabs
with Intl = messages.English { offset: 0s }

// Twenty days of eight prompts in each month. The margins were worked out separately, in Python.
fn three_months() -> Diary {
  var diary = empty_diary()
  add_days(edit diary, "2026-12-01", List.filled(20, "00112233"[..]))
  add_days(edit diary, "2027-01-01", List.filled(20, "00112233"[..]))
  add_days(
    edit diary,
    "2027-02-01",
    List.filled(10, "00001223"[..]) + List.filled(10, "00002233"[..]),
  )
  diary
}

test "only the changes that clear their margin are announced" {
  set_time_limit(120s)
  tab = open_on_leave(three_months(), "Months")
  expect tab.texts(css(".finding")) == ["2 real changes from January 2027 to February 2027"]
  expect tab.texts(css(".news li")) == [
    "Analysis rose by 25 points give or take 16, from 25% to 50%",
    "Data cleaning fell by 19 points give or take 14, from 25% to 6%",
  ]
  expect tab.texts(css(".before"))[..5] == ["25%", "25%", "25%", "25%", "0%"]
  expect tab.texts(css(".after"))[..5] == ["50%", "6%", "25%", "19%", "0%"]
  expect tab.texts(css(".difference"))[..4] == ["+25 ± 16", "−19 ± 14", "0 ± 16", "−6 ± 15"]
  expect tab.texts(css("td .badge"))[..4]
    == ["Real rise", "Real fall", "Within the margin", "Within the margin"]
  expect tab.texts(css("td .badge.primary")) == ["Real rise", "Real fall"]

  // The scale runs from −50 to 50, and this band from 9 to 41.
  expect tab.attribute(css(".interval.tint-0 .band"), "style") == "left: 59%; right: 9%;"
}

test "the small charts join two months only where the change is real" {
  set_time_limit(120s)
  tab = open_on_leave(three_months(), "Months")
  expect tab.attribute(css("figure.tint-0 svg"), "aria-label")
    == "December 25% ± 8, January 25% ± 8, February 50% ± 8"
  expect tab.count(css("line.step")) == 2

  // The tallest bar reaches 58%, so 25% is 88 × 25 / 58 above the baseline at 104.
  bar = css("figure.tint-0 rect:last-of-type")
  expect tab.attribute(bar, "y") == "16" and tab.attribute(bar, "height") == "24.3"
  step = css("figure.tint-0 line.step")
  expect ["x1", "y1", "x2", "y2"].map(name => tab.attribute(step, name) else "")
    == ["120", "66.1", "200", "28.1"]
}

test "the months can be chosen in either order, and have to differ" {
  set_time_limit(120s)
  tab = open_on_leave(three_months(), "Months")
  tab.type("The other month", "January 2027")
  expect tab.is_visible("Choose two different months.")
  tab.type("The other month", "December 2026")
  expect tab.texts(css(".finding")) == ["No change to report from December 2026 to January 2027"]
  expect tab.count(css(".news li")) == 0
}

test "a difference that the missed prompts could explain isn't announced" {
  set_time_limit(120s)
  var diary = empty_diary()
  add_days(edit diary, "2027-01-01", List.filled(20, "00112233xx"[..]))
  add_days(edit diary, "2027-02-01", List.filled(20, "00001123"[..]))
  tab = open_on_leave(diary, "Months")
  expect tab.texts(css(".finding")) == ["No change to report from January 2027 to February 2027"]
  expect tab.texts(css(".difference"))[0] == "+25 ± 16"
  expect tab.texts(css("td .badge"))[0] == "Misses could explain it"
  expect tab.count(css("td .badge.primary")) == 0
  expect tab.count(css("line.step")) == 0

  // The misses could make it from 10 to 30, so the hatching runs from −6 to 46.
  expect tab.is_visible("−50 to +50 points")
  expect tab.attribute(css(".interval.tint-0 .reach"), "style") == "left: 44%; right: 4%;"
}

test "a change to the list of activities is pointed out" {
  set_time_limit(120s)
  var diary = three_months()
  diary.add_activity("Training", time.Date { year: 2027, month: 2, day: 28 }.start_of_day())
  tab = open_on_leave(diary, "Months")
  warning = css("section:has(.finding) .alert")
  expect tab.has_text(warning, "Your list of activities changed")
  tab.type("The other month", "December 2026")
  expect tab.count(warning) == 0
}

test "a month of missed prompts doesn't count as a second month" {
  set_time_limit(120s)
  var diary = empty_diary()
  add_days(edit diary, "2027-01-25", List.filled(5, "0123"[..]) + List.filled(5, "xxxx"[..]))
  tab = open_on_leave(diary, "Months")
  expect tab.is_visible("This takes two months") and left_out(tab).is_empty()
}

// Training joins the list in December, and takes over the answers that went to "Something else".
test "a chart's line comes with a warning if the list of activities changed along it" {
  set_time_limit(120s)
  var diary = empty_diary()
  add_days(edit diary, "2026-11-02", List.filled(20, "00007777"[..]))
  diary.add_activity("Training", time.Date { year: 2026, month: 12, day: 1 }.start_of_day())
  for first in ["2026-12-01", "2027-01-01", "2027-02-01"] {
    add_days(edit diary, first, List.filled(20, "00008888"[..]))
  }

  tab = open_on_leave(diary, "Months")
  expect tab.count(css("line.step")) == 2
  expect tab.has_text(css("section:has(.trends)"), "Your list of activities changed")
}

test "the charts warn of a change to the list just when it's in the months that they show" {
  set_time_limit(120s)
  var diary = empty_diary()
  for month in 7..=12 {
    add_days(edit diary, "2026-{month.zero_pad(2)}-01", List.filled(5, "0123"[..]))
  }

  add_days(edit diary, "2027-01-01", List.filled(5, "0123"[..]))

  // They show six months, from August to January.
  (changed, warnings) = each(
    ("2026-07-31", 0),
    ("2026-08-01", 1),
    ("2026-10-15", 1),
    ("2027-01-31", 1),
    ("2027-02-01", 0),
  )
  diary.set_offered(7, false, date_of(changed).start_of_day())
  expect open_on_leave(diary, "Months").count(css("section:has(.trends) .alert")) == warnings
}

// Analysis gives way to data cleaning in the last of these months.
fn shift_in_last_of(months: [Str]) -> Diary {
  var diary = empty_diary()
  for number, month in months {
    letters = if number == months.size - 1 { "1111" } else { "0000" }
    add_days(edit diary, "{month}-01", List.filled(10, letters[..]))
  }

  diary.resume_at(Clock.now() + 12h)
  diary
}

test "a backup that another tab restores is compared by its own months" {
  set_time_limit(120s)
  tab = open_on_leave(shift_in_last_of(["2027-01", "2027-02"]), "Months")
  tab.store(:local, "diary", json.encode(shift_in_last_of(["2026-10", "2026-11"])))
  expect tab.texts(css(".finding")) == ["2 real changes from October 2026 to November 2026"]
}

test "however the diary's months change, Months shows what a fresh tab would" {
  set_time_limit(120s)
  tab = open_on_leave(shift_in_last_of(["2026-11", "2026-12", "2027-01"]), "Months")
  months =
    each("2026-11", "2026-11 2026-12", "2026-10 2026-11 2026-12", "2026-09 2026-10 2026-12 2027-02")
  tab.store(:local, "diary", json.encode(shift_in_last_of(months.split(' ').list())))
  shown = tab.texts(css("main"))
  tab.reload()
  expect tab.texts(css("main")) == shown
}

fn meetings_difference(tab: BrowserTab) -> Text { tab.texts(css(".difference"))[3] }

fn left_out(tab: BrowserTab) -> List<Text> { tab.texts(css(".left-out")) }

const march_left_out = "Left out, with answers on fewer than 5 days: March 2027."

fn chart_points(tab: BrowserTab) -> Int { tab.count(css("figure.tint-3 circle")) }

test "a month that has only had a Monday, or four days, isn't taken for a change" {
  set_time_limit(120s)
  tab = open_that_evening(usual_diary("2027-01-04", each("2027-03-01", "2027-03-04")), "Months")
  expect tab.texts(css(".finding")) == ["No change to report from January 2027 to February 2027"]
  expect meetings_difference(tab) == "0 ± 18"
  expect chart_points(tab) == 2 and tab.count(css("line.step")) == 0
  expect tab.texts(css("option"))
    == ["January 2027", "February 2027", "January 2027", "February 2027"]
  expect left_out(tab) == [march_left_out]
}

// The diary began on January's last Monday.
test "a finished month with only a Monday isn't compared either" {
  set_time_limit(120s)
  var diary = usual_diary("2027-01-25", "2027-01-25")
  add_usual_days(edit diary, "2027-02-01", "2027-03-01")
  tab = open_that_evening(diary, "Months")
  expect tab.is_visible("This takes two months") and chart_points(tab) == 0
  expect left_out(tab) == ["Left out, with answers on fewer than 5 days: January 2027, March 2027."]
}

test "a month is compared from its fifth day" {
  set_time_limit(120s)
  tab = open_that_evening(usual_diary("2027-01-04", "2027-03-05"), "Months")
  expect tab.texts(css(".finding"))
    == ["No change to report from February 2027 to March 2027 so far"]
  expect meetings_difference(tab) == "0 ± 30"
  expect chart_points(tab) == 3 and left_out(tab).is_empty()
}

fn with_fifth_day(letters: Str) -> BrowserTab {
  var diary = usual_diary("2027-01-04", "2027-03-04")
  add_days(edit diary, "2027-03-05", [letters])
  diary.volunteer(0, "Checked the tables", date_of("2027-03-05").start_of_day() + 16h)
  open_that_evening(diary, "Months")
}

test "misses, time away and notes don't make a day count" {
  set_time_limit(120s)
  expect left_out(with_fifth_day("---xxx")) == [march_left_out]
}

test "one late answer makes a day count" {
  set_time_limit(120s)
  tab = with_fifth_day("---xxa")
  expect left_out(tab).is_empty() and meetings_difference(tab) == "+4 ± 32"
}

test "a real change is reported after one week" {
  set_time_limit(120s)
  var diary = usual_diary("2027-01-04", "2027-02-26")
  add_days(edit diary, "2027-03-01", List.filled(5, "333333"[..]))
  tab = open_that_evening(diary, "Months")
  expect tab.texts(css(".news li"))[1]
    == "Meetings rose by 80 points give or take 26, from 20% to 100%"
  expect tab.count(css("figure.tint-3 line.step")) == 1
  tab.click("Questions")
  tab.click("Change")
  tab.type("Activity", "Meetings")
  expect tab.value("Month") == "2027-02" and tab.texts(css(".headline")) == ["Yes, it has risen"]
}

test "a month needs as many days as the week that's now set" {
  set_time_limit(120s)
  var diary = empty_diary()
  for date in date_of("2027-01-04").through(date_of("2027-03-02")) {
    if date.weekday() <= 2 { add_usual_days(edit diary, "{date}", "{date}") }
  }

  tab = open_that_evening(diary, "Months")
  toggle_days(tab, ["Wed", "Thu", "Fri"], "Months")
  expect tab.texts(css(".finding"))
    == ["No change to report from February 2027 to March 2027 so far"]
  expect meetings_difference(tab) == "0 ± 39" and left_out(tab).is_empty()
  toggle_days(tab, ["Wed"], "Months")
  expect left_out(tab) == ["Left out, with answers on fewer than 3 days: March 2027."]
  toggle_days(tab, ["Thu", "Fri"], "Months")
  expect tab.texts(css(".finding")) == ["No change to report from January 2027 to February 2027"]
  expect left_out(tab) == [march_left_out]
}

test "the months on each side of a short one are compared with each other" {
  set_time_limit(120s)
  var diary = usual_diary("2026-12-01", "2026-12-31")
  add_usual_days(edit diary, "2027-01-04", "2027-01-04")
  add_usual_days(edit diary, "2027-02-01", "2027-02-26")
  tab = open_on_leave(diary, "Months")
  expect tab.texts(css(".finding")) == ["No change to report from December 2026 to February 2027"]
  expect chart_points(tab) == 2 and tab.count(css("line.step")) == 0
  tab.type("One month", "February 2027")
  expect left_out(tab) == ["Left out, with answers on fewer than 5 days: January 2027."]
}

test "the widest difference fits in its column" {
  set_time_limit(120s)
  var diary = empty_diary()
  add_days(edit diary, "2027-01-29", ["0", "3"])
  tab = open_on_leave(diary, "Months")
  toggle_days(tab, ["Tue", "Wed", "Thu", "Fri"], "Months")
  expect fits_its_cell(tab, ".difference", "+100 ± 138")
  expect fits_its_cell(tab, ".before", "100%") and fits_its_cell(tab, ".after", "100%")
}
