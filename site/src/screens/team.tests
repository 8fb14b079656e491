import messages
import test_tabs { BrowserTab, css }
import ../helpers { date_of, open_with }
import ./helpers as people {
  add_files, add_weekdays, ann, ben, cat, diary_of, file_of, mornings, open_team,
}

with test_tabs
with Intl = messages.English { offset: 0s }

// What the activity's row has in one column of one table.
fn cell(tab: BrowserTab, table: Str, column: Str, activity: Str) -> Text {
  row = tab.texts(css("{table} td .activity")).find(activity) else panic("it has no row")
  tab.texts(css("{table} td {column}"))[row]
}

fn share_of(tab: BrowserTab, activity: Str) -> Text { cell(tab, ".one-month", ".share", activity) }

fn headcounts(tab: BrowserTab) -> List<Text> { tab.texts(css(".headcount")) }

test "an empty team has no figures, though one's own diary has" {
  set_time_limit(120s)
  tab = open_with(ann(), "Team")
  expect tab.is_visible("Nobody is here yet") and tab.count(css(".share")) == 0
}

test "one person's figures are their own" {
  set_time_limit(120s)
  tab = open_with(ann(), "Week")
  tab.type("Period", "February 2027")
  own = tab.texts(css(".share"))
  tab.click("Team")
  add_files(tab, [file_of("Ann", ann())])
  expect headcounts(tab)[0] == "1 of 1 person."
  expect share_of(tab, "Meetings") == "50% ± 10" and tab.texts(css(".share")) == own
}

test "each person counts for their week, in either order and after a reload" {
  set_time_limit(120s)
  files = [file_of("Ann", ann()), file_of("Ben", ben())]
  first = each(0, 1)
  tab = open_team([files[first]])
  add_files(tab, [files[1 - first]])
  for _ in 0..2 {
    expect tab.value("Month") == "2027-02" and headcounts(tab)[0] == "2 of 2 people."
    expect tab.texts(css(".share"))[..2] == ["67% ± 7", "33% ± 7"]
    expect share_of(tab, "Meetings") == "33% ± 7"
    expect tab.texts(css(".counts dd")) == ["360", "0", "0"] and tab.count(css(".uncommon")) == 0
    expect tab.texts(css(".week-bar > span")) == ["Analysis", "Meetings"]
    tab.reload()
  }
}

test "late, missed and away prompts are treated as they are on Week" {
  set_time_limit(120s)
  var her = diary_of(1, "333000", last: "2027-01-29")
  add_weekdays(edit her, "2027-02-01", "2027-02-26", "dd00--")
  var his = diary_of(2, "000000000000", last: "2027-01-29", hours: mornings)
  add_weekdays(edit his, "2027-02-01", "2027-02-26", "000000xxxxxx")
  tab = open_team([file_of("Ann", her), file_of("Ben", his)])
  expect share_of(tab, "Meetings") == "33% ± 9"
  expect cell(tab, ".one-month", ".range", "Meetings") == "33–50%"
  expect cell(tab, ".one-month", ".range", "Analysis") == "50–67%"
  expect tab.texts(css(".counts dd")) == ["200", "40", "120"]

  // The scale runs from 0 to 80, the band from 24 to 42, and the hatching on to 59.
  bar = ".one-month .interval.tint-3"
  expect tab.attribute(css("{bar} .band"), "style") == "left: 30%; right: 47.5%;"
  expect tab.attribute(css("{bar} .reach"), "style") == "left: 30%; right: 26.2%;"
  expect tab.attribute(css(".week-bar > .tint-3"), "style") == "flex-grow: 33.3;"
  expect not tab.has_text(css("main"), "hours")
}

fn with_cat_from(first: Str) -> BrowserTab {
  open_team([file_of("Cat", cat(first: first)), file_of("Ben", ben()), file_of("Ann", ann())])
}

test "someone with one week of a month counts as much as anyone" {
  set_time_limit(120s)
  tab = with_cat_from("2027-01-25")
  expect share_of(tab, "Meetings") == "60% ± 6"
  tab.type("Month", "January 2027")
  expect share_of(tab, "Meetings") == "60% ± 9" and headcounts(tab)[0] == "3 of 3 people."
}

test "someone whose month was too short isn't counted in it" {
  set_time_limit(120s)
  tab = with_cat_from("2027-01-26")
  expect share_of(tab, "Meetings") == "60% ± 6"
  tab.type("Month", "January 2027")
  expect share_of(tab, "Meetings") == "33% ± 7"
  expect headcounts(tab)[0] == "2 of 3 people. Not counted: Cat."
  expect tab.texts(css(".counts dd")) == ["360", "0", "0"]
  add_files(tab, [file_of("bea", cat(first: "2027-02-01"))])
  expect headcounts(tab)[0] == "2 of 4 people. Not counted: bea, Cat."
}

test "the month on show follows the people who come and go" {
  set_time_limit(120s)
  tab = open_team([file_of("Dan", diary_of(4, "0", last: "2027-01-29"))])
  expect tab.value("Month") == "2027-01"
  add_files(tab, [file_of("Ann", ann())])
  expect tab.texts(css("select[aria-label=Month] option")) == ["February 2027", "January 2027"]
  expect headcounts(tab)[0] == "1 of 2 people. Not counted: Dan."
  tab.click("Remove Ann")
  expect tab.value("Month") == "2027-01" and share_of(tab, "Analysis") == "100% ± 21"
  tab.click("Remove Dan")
  expect tab.is_visible("Nobody is here yet")
}

test "activities are matched whatever their case, and one that not everyone has is named" {
  set_time_limit(120s)
  var his = diary_of(2, "000000000000", last: "2027-01-29", hours: mornings)
  his.rename_activity(0, "ANALYSIS")
  his.add_activity("Training", date_of("2027-02-01"))
  add_weekdays(edit his, "2027-02-01", "2027-02-26", "888000000000")
  tab = open_team([file_of("Ben", his), file_of("Ann", ann())])
  expect tab.count(css(".share")) == 9
  expect share_of(tab, "Analysis") == "58% ± 7" and share_of(tab, "Training") == "8% ± 5"
  expect tab.texts(css(".one-month .uncommon")) == ["Not on everyone's list: Training."]
  tab.click("Remove Ann")
  expect share_of(tab, "ANALYSIS") == "75% ± 7" and tab.count(css(".uncommon")) == 0
}
