import json
import messages
import test_tabs { BrowserTab, css, open_tab }
import time
import ../rules/schedule { Schedule }
import ../rules/team_file { TeamFile }
import ../testing/browsing { choose_backup, fits_its_cell, open_example, open_on_leave, table_rows }
import ../testing/diaries { date_of }
import ../testing/people {
  add_files, add_texts, add_weekdays, ann, ben, cat, file_of, mornings, open_team, people_in,
  steady_diary,
}

with test_tabs
with Intl = messages.English { offset: 0s }

// What the activity's row has in one column of one table.
fn cell(tab: BrowserTab, table: Str, column: Str, activity: Str) -> Text {
  row = tab.texts(css("{table} td .activity")).find(activity) else panic("it has no row")
  tab.texts(css("{table} td {column}"))[row]
}

fn share_of(tab: BrowserTab, activity: Str) -> Text { cell(tab, ".one-month", ".share", activity) }

fn change_in(tab: BrowserTab, activity: Str) -> Text {
  [".before", ".after", ".difference", ".badge"]
    .map(column => cell(tab, ".two-months", column, activity))
    .join(", ")
}

fn warnings(tab: BrowserTab) -> List<Text> { tab.texts(css(".two-months .alert.warning")) }

const list_changed = "Someone's list of activities changed in this time. That can move a share even when the work is the same."

fn headcounts(tab: BrowserTab) -> List<Text> { tab.texts(css(".headcount")) }

test "an empty team has no figures, though one's own diary has" {
  set_time_limit(120s)
  tab = open_on_leave(ann(), "Team")
  expect tab.is_visible("Nobody is here yet") and tab.count(css(".share")) == 0
}

test "one person's figures are their own" {
  set_time_limit(120s)
  tab = open_on_leave(ann(), "Week")
  tab.type("Period", "February 2027")
  own = tab.texts(css(".share"))
  tab.click("Months")
  own_differences = tab.texts(css(".difference"))
  tab.click("Team")
  add_files(tab, [file_of("Ann", ann())])
  expect headcounts(tab)[0] == "1 of 1 person."
  expect share_of(tab, "Meetings") == "50% ± 10" and tab.texts(css(".share")) == own
  expect change_in(tab, "Meetings") == "50%, 50%, 0 ± 18, Within the margin"
  expect tab.texts(css(".difference")) == own_differences
}

test "each person counts for their week, in either order and after a reload" {
  set_time_limit(120s)
  files = [file_of("Ann", ann()), file_of("Ben", ben())]
  first = each(0, 1)
  tab = open_team([files[first]])
  add_files(tab, [files[1 - first]])
  for _ in 0..2 {
    expect tab.value("Month") == "2027-02"
      and headcounts(tab) == ["2 of 2 people.", "2 of 2 people."]
    expect tab.texts(css(".share"))[..2] == ["67% ± 7", "33% ± 7"]
    expect share_of(tab, "Meetings") == "33% ± 7"
    expect tab.texts(css(".counts dd")) == ["360", "0", "0"] and tab.count(css(".uncommon")) == 0
    expect tab.texts(css(".week-bar > span")) == ["Analysis", "Meetings"]
    expect change_in(tab, "Meetings") == "33%, 33%, 0 ± 14, Within the margin"
    expect tab.texts(css(".finding")) == ["No change to report from January 2027 to February 2027"]
    expect warnings(tab).is_empty()
    tab.reload()
  }
}

test "late, missed and away prompts are treated as they are on Week" {
  set_time_limit(120s)
  var her = steady_diary(1, "333000", last: "2027-01-29")
  add_weekdays(edit her, "2027-02-01", "2027-02-26", "dd00--")
  var his = steady_diary(2, "000000000000", last: "2027-01-29", hours: mornings)
  add_weekdays(edit his, "2027-02-01", "2027-02-26", "000000xxxxxx")
  tab = open_team([file_of("Ann", her), file_of("Ben", his)])
  expect share_of(tab, "Meetings") == "33% ± 9"
  expect cell(tab, ".one-month", ".range", "Meetings") == "33–50%"
  expect cell(tab, ".one-month", ".range", "Analysis") == "50–67%"
  expect tab.texts(css(".counts dd")) == ["200", "40", "120"]

  // The scale runs from 0 to 80, the band from 24 to 42, and the hatching on to 59.
  bar = ".one-month .interval.tint-3"
  expect tab.attribute(css("{bar} .band"), "style") == "left: 30%; right: 47.5%;"
  expect tab.attribute(css("{bar} .reach"), "style") == "left: 30%; right: 26.2%;"
  expect tab.attribute(css(".week-bar > .tint-3"), "style") == "flex-grow: 33.3;"
  expect not tab.has_text(css("main"), "hours")
}

fn with_cat_from(first: Str) -> BrowserTab {
  open_team([file_of("Cat", cat(first: first)), file_of("Ben", ben()), file_of("Ann", ann())])
}

test "someone with one week of a month counts as much as anyone" {
  set_time_limit(120s)
  tab = with_cat_from("2027-01-25")
  expect share_of(tab, "Meetings") == "60% ± 6"
  tab.type("Month", "January 2027")
  expect share_of(tab, "Meetings") == "60% ± 9" and headcounts(tab)[0] == "3 of 3 people."
  expect change_in(tab, "Meetings") == "60%, 60%, 0 ± 14, Within the margin"
}

test "someone whose month was too short isn't counted in it" {
  set_time_limit(120s)
  tab = with_cat_from("2027-01-26")
  expect share_of(tab, "Meetings") == "60% ± 6"
  tab.type("Month", "January 2027")
  expect share_of(tab, "Meetings") == "33% ± 7"
  expect headcounts(tab)[0] == "2 of 3 people. Not counted: Cat."
  expect change_in(tab, "Meetings") == "33%, 33%, 0 ± 14, Within the margin"
  expect headcounts(tab)[1] == "2 of 3 people. Not counted: Cat."
  expect tab.texts(css(".counts dd")) == ["360", "0", "0"]
  add_files(tab, [file_of("bea", cat(first: "2027-02-01"))])
  expect headcounts(tab)[0] == "2 of 4 people. Not counted: bea, Cat."
}

test "the month on show follows the people who come and go" {
  set_time_limit(120s)
  tab = open_team([file_of("Dan", steady_diary(4, "0", last: "2027-01-29"))])
  expect tab.value("Month") == "2027-01" and tab.is_visible("This takes two months")
  add_files(tab, [file_of("Ann", ann())])
  expect tab.texts(css("select[aria-label=Month] option")) == ["February 2027", "January 2027"]
  expect headcounts(tab)[0] == "1 of 2 people. Not counted: Dan."
  tab.click("Remove Ann")
  expect tab.value("Month") == "2027-01" and share_of(tab, "Analysis") == "100% ± 21"
  tab.click("Remove Dan")
  expect tab.is_visible("Nobody is here yet")
}

test "activities are matched whatever their case, and one that not everyone has is named" {
  set_time_limit(120s)
  var his = steady_diary(2, "000000000000", last: "2027-01-29", hours: mornings)
  his.rename_activity(0, "ANALYSIS")
  his.add_activity("Training", date_of("2027-02-01").start_of_day())
  add_weekdays(edit his, "2027-02-01", "2027-02-26", "888000000000")
  tab = open_team([file_of("Ben", his), file_of("Ann", ann())])
  expect tab.count(css(".share")) == 9
  expect share_of(tab, "Analysis") == "58% ± 7" and share_of(tab, "Training") == "8% ± 5"
  expect tab.texts(css(".one-month .uncommon")) == ["Not on everyone's list: Training."]
  expect change_in(tab, "Training") == "0%, 8%, +8 ± 8, Within the margin"
  expect warnings(tab) == [list_changed] and tab.count(css(".two-months .uncommon")) == 1
  tab.click("Remove Ann")
  expect share_of(tab, "ANALYSIS") == "75% ± 7" and tab.count(css(".uncommon")) == 0
}

test "two months that nobody has both of aren't compared" {
  set_time_limit(120s)
  dan = steady_diary(4, "000000", last: "2027-01-29")
  tab = open_team([file_of("Cat", cat(first: "2027-01-26")), file_of("Dan", dan)])
  expect tab.is_visible("Nobody has both months") and tab.count(css(".finding, .difference")) == 0
}

fn ten_people(january: Str) -> BrowserTab {
  var diary = steady_diary(1, january, last: "2027-01-29")
  add_weekdays(edit diary, "2027-02-01", "2027-02-26", "330000")
  tab = open_on_leave(diary, "Team")
  add_files(tab, List.filled_by(10, number => file_of("Person {number}", diary)))
  tab
}

test "ten diaries show a change that one can't" {
  set_time_limit(120s)
  tab = ten_people("300000")
  expect tab.texts(css(".news li")) == [
    "Analysis fell by 16 points give or take 6, from 83% to 67%",
    "Meetings rose by 16 points give or take 6, from 17% to 33%",
  ]
  expect change_in(tab, "Meetings") == "17%, 33%, +16 ± 6, Real rise"
  tab.click("Months")
  expect cell(tab, "main", ".difference", "Meetings") == "+16 ± 18"
  expect cell(tab, "main", ".badge", "Meetings") == "Within the margin"
}

test "a change that the team's misses could explain isn't announced" {
  set_time_limit(120s)
  tab = ten_people("30000x")
  expect change_in(tab, "Meetings") == "20%, 33%, +13 ± 6, Misses could explain it"
  expect not tab.has_text(css("main"), "Meetings rose")
}

test "any two months can be compared, and the warning is about those months and their people" {
  set_time_limit(120s)

  // Her list changed in December, which is too short to be in her file.
  var her = steady_diary(1, "000000", first: "2026-10-01", last: "2026-11-30")
  her.set_offered(7, false, date_of("2026-12-31").start_of_day())
  add_weekdays(edit her, "2027-01-04", "2027-02-26", "333000")

  // His changed in February, but he has no other month.
  var his = steady_diary(2, "000000", first: "2027-02-01")
  his.set_offered(6, false, date_of("2027-02-01").start_of_day())
  tab = open_team([file_of("Ann", her), file_of("Ben", his)])
  expect [tab.value("One month"), tab.value("The other month")] == ["2027-01", "2027-02"]
  expect warnings(tab).is_empty() and tab.count(css(".difference")) == 7
  tab.type("The other month", "January 2027")
  expect tab.is_visible("Choose two different months.")
  tab.type("The other month", "November 2026")
  expect tab.texts(css(".finding")) == ["2 real changes from November 2026 to January 2027"]
  expect warnings(tab) == [list_changed]
  tab.type("One month", "October 2026")
  expect warnings(tab).is_empty()
}

test "the example has a team of its own, and changing that saves nothing" {
  set_time_limit(120s)
  tab = open_team([file_of("Ann", ann())])
  saved = tab.stored(:local, "team")
  open_example(tab, "Team")
  expect people_in(tab) == ["Amara", "Jonas", "Mei", "Tomas"]
  expect headcounts(tab) == ["4 of 4 people.", "3 of 4 people. Not counted: Tomas."]
  expect tab.has_text(css(".news"), "Data cleaning rose")
  tab.click("Remove Mei")
  add_files(tab, [file_of("Ben", ben())])
  expect people_in(tab) == ["Amara", "Ben", "Jonas", "Tomas"]
  tab.click("Leave the example")
  expect people_in(tab) == ["Ann"] and tab.stored(:local, "team") == saved
}

test "a diary is one person, under a new name and after a restore in another browser" {
  set_time_limit(120s)

  // The backup is from before any team file was made.
  backup = json.encode(ann())
  january = steady_diary(1, "333000", last: "2027-01-29")
  older = TeamFile {
    ..file_of("Ann", january, made_on: "2027-02-01"),
    fingerprint: january.fingerprint(),
  }

  tab = open_team([older])

  laptop = open_tab("/?screen=team", browser: "laptop")
  choose_backup(laptop, backup.bytes)
  laptop.type("Your name", "Ann B")
  laptop.click("Download my team file")
  for _ in 0..2 {
    add_texts(tab, [("new.json", laptop.downloads()[0].body.utf8_lossy())])
    expect people_in(tab) == ["Ann B"] and tab.count(css(".refused")) == 0
    expect headcounts(tab) == ["1 of 1 person.", "1 of 1 person."]
  }

  add_texts(tab, [
    ("old.json", older.write()),
    ("cat.json", file_of("ann b", cat()).write()),
    ("backup.json", backup),
    ("empty.json", ""),
    ("ben.json", file_of("Ben", ben()).write()),
  ])
  expect tab.texts(css(".refused")) == [
    "old.json was refused. It's older than the file that's here for Ann B.",
    "cat.json was refused. It's from another diary, and the name Ann B is taken.",
    "backup.json was refused. It's a backup of a diary, and not a team file.",
    "empty.json was refused. It's damaged, or isn't a team file.",
  ]
  expect people_in(tab) == ["Ann B", "Ben"] and tab.texts(css(".taken")) == ["Took 1 file."]
  expect share_of(tab, "Meetings") == "33% ± 7"
  tab.click("Remove Ben")
  expect share_of(tab, "Meetings") == "50% ± 10"
  expect change_in(tab, "Meetings") == "50%, 50%, 0 ± 18, Within the margin"
}

test "fifty people with three years each are taken, and a 51st isn't" {
  set_time_limit(180s)
  file = file_of("", steady_diary(1, "01234567abx-", first: "2024-03-01"))
  expect file.months.size == 36
  files =
    List.filled_by(51, at => TeamFile { ..file, name: "Person {at + 1}", fingerprint: "{at}" })
  tab = open_team(files)
  expect tab.texts(css(".refused"))
    == ["Person 51.json was refused. The team already has 50 people."]
  add_files(tab, [TeamFile { ..files[6], name: "Ann", made_at_ms: file.made_at_ms + 1 }])
  tab.reload()
  fifty = people_in(tab)
  expect fifty.size == 50 and fifty[0] == "Ann" and not fifty.has("Person 7")

  open_example(tab, "Team")
  expect people_in(tab).size == 4
  tab.click("Leave the example")
  expect people_in(tab) == fifty and headcounts(tab) == ["50 of 50 people.", "50 of 50 people."]
  expect tab.count(css("select[aria-label=Month] option")) == 36
  expect tab.texts(css(".counts dd")) == ["9,000", "2,000", "1,000"]
}

test "the longest days' totals, which are too big for JavaScript's numbers, come through whole" {
  set_time_limit(120s)
  all_day = Schedule {
    ..mornings,
    from: time.TimeOfDay { ..mornings.from, hour: 0 },
    to: time.TimeOfDay { ..mornings.to, hour: 23, minute: 59 },
  }

  file = file_of("Ann", steady_diary(1, "3", hours: all_day))
  expect file.months[1].squares[3] > 1 << 53
  tab = open_team([file])
  tab.reload()
  expect share_of(tab, "Meetings") == "100% ± 21" and fits_its_cell(tab, ".share", "100% ± 21")
}

test "the longest names fit a phone" {
  set_time_limit(120s)
  var diary = cat(first: "2027-02-01")
  diary.rename_activity(3, "M".repeat(30))
  tab = open_team([file_of("W".repeat(30), diary), file_of("Ann", ann())])
  add_texts(tab, [("{"w".repeat(60)}.json", "")])
  tab.resize(each(360, 700, 820), 740)
  expect not tab.overflows_horizontally(css("html"))
}

test "the team's table sorts as Week's does, and has no column of hours or answers" {
  set_time_limit(120s)
  tab = open_tab("/?screen=team")
  tab.click("Look around an example")
  tab.type("Month", "October 2026")
  expect tab.texts(css(".one-month th")) == ["Activity", "Share", "0 to 50%", "With misses"]
  before = table_rows(tab, ".one-month")
  expect before[0] == "Data cleaning, 38% ± 4, 37–40%"
  tab.click(css(".one-month th button", showing: "Activity"))
  expect table_rows(tab, ".one-month") == before.sorted() and before != before.sorted()
}
