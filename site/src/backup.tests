import json
import test_tabs { BrowserTab, css, open_tab, wait }
import ./testing/browsing {
  choose_backup, save_unheard, saved_diary, start_diary, todays_moments, wait_until,
}
import ./testing/diaries { empty_diary }

with test_tabs

pub fn answered_once() -> BrowserTab {
  tab = start_diary()
  wait_until(todays_moments(tab)[0] + 1s)
  tab.click("Meetings")
  tab.click("Settings")
  tab
}

pub fn with_a_note() -> Diary {
  var diary = empty_diary()
  diary.volunteer(2, "From the backup", Clock.now())
  diary
}

test "a backup brings the diary to another browser" {
  set_time_limit(120s)
  tab = answered_once()
  tab.click("Download a backup")
  expect tab.downloads()[0].name == "work-diary-2027-03-01.json"
  other = open_tab("/", browser: "laptop")
  choose_backup(other, tab.downloads()[0].body)
  expect other.texts(css(".asked .activity")) == ["Meetings"]
  expect saved_diary(other) == saved_diary(tab)
}

test "a backup only replaces a diary after a yes" {
  set_time_limit(120s)
  tab = answered_once()
  tab.click("Download a backup")
  tab.click("Retire Analysis")
  choose_backup(tab, tab.downloads()[0].body)
  tab.click("Cancel")
  expect tab.is_visible("Bring back Analysis")
  choose_backup(tab, tab.downloads()[0].body)
  tab.click("Replace")
  expect tab.is_visible("Retire Analysis")
}

// The dialog says this, and takes it for a no, if the screen that asked has gone.
const not_asked = "This page changed before you could answer “Replace your diary with this backup?”"

test "a backup isn't silently ignored because another tab has just started a diary" {
  set_time_limit(120s)
  tab = open_tab("/")
  save_unheard(tab, "diary", empty_diary())
  choose_backup(tab, json.encode(with_a_note()).bytes)
  expect tab.is_visible(not_asked) and saved_diary(tab).notes.is_empty()
}

test "whatever a tab last heard, a restore goes by what's stored now" {
  set_time_limit(120s)
  (had_diary, has_diary) = (each(true, false), each(true, false))
  tab = open_tab("/?screen=settings")
  if had_diary { tab.click("Start my diary") }
  save_unheard(tab, "diary", if has_diary { some(empty_diary()) } else { none })
  backup = with_a_note()
  choose_backup(tab, json.encode(backup).bytes)
  if has_diary {
    expect saved_diary(tab).notes.is_empty()
    expect tab.is_visible(if had_diary { "Replace" } else { not_asked })
  } else {
    expect saved_diary(tab).notes == backup.notes
  }
}

test "a file that isn't a backup changes nothing" {
  set_time_limit(120s)
  tab = answered_once()
  before = saved_diary(tab)
  choose_backup(tab, each("", "null", `{"seed":1}`, "date,asked_at").bytes)
  expect tab.is_visible("That file isn't a backup of a diary, so nothing was changed.")
  expect saved_diary(tab) == before
}

test "erasing asks first, and every tab then starts over" {
  set_time_limit(120s)
  tab = answered_once()
  other = open_tab("/")
  tab.click("Erase my diary")
  tab.press("escape")
  expect saved_diary(tab).days.size == 1
  tab.click("Erase my diary")
  tab.click("Erase")
  wait(1m)
  expect tab.is_visible("Start my diary") and other.is_visible("Start my diary")
  tab.click("Start my diary")
  expect tab.is_visible("No prompt has come today.")
}

test "the example can't touch the saved diary" {
  set_time_limit(120s)
  tab = answered_once()
  before = saved_diary(tab)
  tab.click("Look around an example")
  tab.click("Break")
  tab.click("Settings")
  tab.click("Retire Analysis")
  expect not tab.is_visible("Erase my diary")
  tab.click("Leave the example")
  expect tab.is_visible("Erase my diary") and saved_diary(tab) == before
}
