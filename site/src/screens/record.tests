import csv
import messages
import test_tabs { BrowserTab, css }
import ../testing/browsing { open_on_leave }
import ../testing/diaries { add_days, empty_diary }

with test_tabs
with Intl = messages.English { offset: 0s }

fn short_record() -> BrowserTab {
  var diary = empty_diary()
  add_days(edit diary, "2027-02-25", ["0d", "2x-"])
  diary.volunteer(5, "=SUM(A1), said the caller", Clock.now() - 1h)
  open_on_leave(diary, "Record")
}

test "every prompt is listed with its weight, newest first, and the notes are listed apart" {
  set_time_limit(120s)
  tab = short_record()
  expect tab.texts(css(".prompts td .badge"))
    == ["Answered", "Missed", "Answered", "Late", "Answered"]
  expect tab.texts(css(".prompts td .activity")) == ["Writing up", "Meetings", "Analysis"]
  expect tab.texts(css(".weight")) == ["160 min", "160 min", "160 min", "240 min", "240 min"]
  expect tab.texts(css(".volunteered td .activity")) == ["Enquiries"]
}

test "an old prompt can be marked as not at work, and an old note removed" {
  set_time_limit(120s)
  tab = short_record()
  missed_at = tab.texts(css(".prompts time"))[1]
  tab.click("Not at work at {missed_at}")
  expect tab.texts(css(".prompts td .badge"))[1] == "Late"
  tab.click("Undo {missed_at}")
  expect tab.texts(css(".prompts td .badge"))[1] == "Missed"
  tab.click(css(".volunteered td button"))
  expect tab.has_text(css(".volunteered"), "You haven't volunteered anything.")
}

test "the prompts and the notes download as separate files" {
  set_time_limit(120s)
  tab = short_record()
  tab.click("Prompts as CSV")
  tab.click("Notes as CSV")
  files = tab.downloads()
  expect files.map(file => file.name) == ["prompts.csv", "notes.csv"]
  rows = csv.rows(files[0].text(), ',')
  expect rows[1..].map(row => [row[0], row[2], row[4], row[5], row[6]].join("|")) == [
    "2027-02-25|answered|yes|Analysis|240.000",
    "2027-02-25|late|yes|Meetings|240.000",
    "2027-02-26|answered|yes|Writing up|160.000",
    "2027-02-26|missed|||160.000",
    "2027-02-26|answered|no||160.000",
  ]

  // The apostrophe stops a spreadsheet from running the note as a formula.
  expect csv.rows(files[1].text(), ',')[1][1..] == ["Enquiries", "'=SUM(A1), said the caller"]
}
