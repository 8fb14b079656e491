// A browser whose storage fills up, with one tab or two.
import json
import messages
import test_tabs { BrowserTab, css, open_blank_tab, open_tab, wait }
import ./backup { answered_once, with_a_note }
import ./rules/prompt { Reply }
import ./testing/browsing { choose_backup, saved_replies, start_diary, todays_moments, wait_until }
import ./testing/fixed_day { calls, fixed_time_texts, later, open_fixed_day, wait_past }
import ./testing/people { add_files, ann, ben, cat, file_of, open_team, people_in }

with test_tabs
with Intl = messages.English { offset: 0s }

fn blames_storage(tab: BrowserTab) -> Bool { tab.count(css(".unsaved")) > 0 }

fn tells_of_loss(tab: BrowserTab) -> Bool {
  tab.count(css("[data-kind=error]", showing: "was lost")) > 0
}

fn set_full(tabs: [BrowserTab], is_full: Bool) {
  for tab in tabs { tab.set_storage_full(is_full) }
}

test "once there's room, a tab whose save failed follows the other, and saves again" {
  set_time_limit(120s)
  first = open_fixed_day()
  second = open_tab("/")
  wait_past(10, 13)
  set_full([first, second], true)
  first.click("Meetings")
  expect blames_storage(first)

  // Room that's made this late leaves the first tab no time to save before the second does.
  is_late = each(false, true)
  set_full([first, second], is_late)
  wait_past(11, 31)
  first.click(later)
  wait_past(11, 35)
  set_full([first, second], false)
  second.click("Analysis")
  before = calls(first)
  wait_past(12, 2)
  expect calls(first) == before and tells_of_loss(first) == is_late
  wait_past(12, 56)
  first.click("Break")
  expect not blames_storage(first) and tells_of_loss(first) == is_late
  first.reload()
  kept: Reply? = if is_late { none } else { :doing(3) }
  expect saved_replies(first)[..3] == [kept, :doing(0), :doing(6)]
}

test "a team whose save failed follows another tab's, and saves again" {
  set_time_limit(120s)
  first = open_team([])
  second = open_tab("/?screen=team")
  first.set_storage_full(true)
  add_files(first, [file_of("Ann", ann())])
  first.set_storage_full(false)
  add_files(second, [file_of("Ben", ben())])
  add_files(first, [file_of("Cat", cat())])
  expect tells_of_loss(first) and not first.has_text(css("main"), "couldn't save the team")
  expect people_in(first) == ["Ben", "Cat"] and people_in(second) == ["Ben", "Cat"]
}

type Which = Int where 0 <= it <= 1
type Step = fill | make_room | answer(tab: Which) | pass_a_minute
type Steps = List<Step> where it.size <= 9

// It's the evening, so each prompt has been missed, and can be answered "Not at work".
test "no answer is lost unless its tab says so, and each is saved if there's room" (steps: Steps) {
  set_time_limit(120s)
  first = open_fixed_day(at: (20, 0))
  tabs = [first, open_tab("/")]
  times = fixed_time_texts()
  var is_full = false, given_in = List<Which>(), saved = List<Size>()
  for step in steps {
    match step {
      :fill | :make_room => {
        is_full = step is :fill
        set_full(tabs, is_full)
      }
      :answer(which) => if times.get(given_in.size) is some(time) {
        tabs[which].click("Not at work at {time}")
        expect blames_storage(tabs[which]) == is_full
        if not is_full { saved.push(given_in.size) }
        given_in.push(which)
      }
      :pass_a_minute => wait(1m)
    }

    replies = saved_replies(first)
    expect saved.all(index => replies[index] is not none)
    for index, which in given_in {
      tab = tabs[which]
      is_held = blames_storage(tab) and tab.is_visible("Undo {times[index]}")
      expect replies[index] is not none or is_held or tells_of_loss(tab)
    }

    // Nobody is told of a loss that there hasn't been.
    for which, tab in tabs {
      has_lost = List
        .filled_by(given_in.size, index => index)
        .any(index => given_in[index] == which and replies[index] is none)
      expect has_lost or not tells_of_loss(tab)
    }
  }
}

test "a loss is reported until that's dismissed" {
  first = open_fixed_day()
  wait_past(10, 13)
  first.set_storage_full(true)
  first.click("Meetings")
  first.set_storage_full(false)
  open_tab("/").click("Analysis")
  wait(1m)
  expect tells_of_loss(first) and not blames_storage(first)
  expect first.texts(css(".asked .activity")) == ["Analysis"]
  first.click("Dismiss")
  expect not tells_of_loss(first)
}

test "a day that a tab drew and couldn't save is no loss" {
  set_time_limit(120s)
  open_fixed_day().close()
  wait(24h)
  late = open_blank_tab()
  late.set_storage_full(true)
  late.visit("/")
  expect blames_storage(late)
  late.set_storage_full(false)
  other = open_tab("/?screen=settings")
  other.click("Retire Break")
  wait(1m)
  expect not blames_storage(late) and not tells_of_loss(late)
  late.click("Settings")
  expect late.is_visible("Bring back Break")
}

test "a tab whose save failed doesn't write over a diary that it can't read" {
  tab = open_fixed_day()
  wait_past(10, 13)
  tab.set_storage_full(true)
  tab.click("Meetings")
  tab.set_storage_full(false)
  tab.store(:local, "diary", `{"seed":`)
  wait(1m)
  expect blames_storage(tab) and tab.stored(:local, "diary") == `{"seed":`
}

test "an answer that can't be saved is reported" {
  set_time_limit(120s)
  tab = start_diary()
  wait_until(todays_moments(tab)[0] + 1s)
  tab.set_storage_full(true)
  tab.click("Meetings")
  expect tab.has_text(css(".unsaved"), "couldn't save")
  expect not tab.has_text(css("body"), "Noted for")
}

test "new hours are only called saved if they were" {
  set_time_limit(120s)
  is_full = each(false, true)
  tab = answered_once()
  tab.set_storage_full(is_full)
  tab.type("Prompts a day", "12")
  tab.click("Save hours")
  expect tab.is_visible("Saved. A day that has begun keeps its moments.") == not is_full
}

test "a backup is only called restored if it was saved" {
  set_time_limit(120s)
  is_full = each(false, true)
  tab = answered_once()
  tab.set_storage_full(is_full)
  choose_backup(tab, json.encode(with_a_note()).bytes)
  tab.click("Replace")
  expect tab.is_visible("The backup has been restored.") == not is_full
}
