import json
import messages
import test_tabs { BrowserTab, css, open_tab, role }
import ../testing/browsing { choose_backup, choose_file, open_on_leave, save_unheard, saved_diary }
import ../testing/diaries { empty_diary }
import ../testing/people { add_files, add_texts, ann, ben, cat, file_of, open_team, people_in }

with test_tabs
with Intl = messages.English { offset: 0s }

test "people are added together or singly, survive a reload, and can be removed" {
  set_time_limit(120s)
  tab = open_team([file_of("cat", cat()), file_of("Émile", ann())])
  expect tab.texts(css(".taken")) == ["Took 2 files."]
  choose_file(tab, "ben.json", file_of("Zoe", ben()).write().bytes)
  tab.reload()
  expect people_in(tab) == ["cat", "Émile", "Zoe"]
  expect tab.texts(css(".people small"))[0] == "2 months, up to February 2027"
  tab.click("Remove Émile")
  tab.reload()
  expect people_in(tab) == ["cat", "Zoe"]
}

test "a file with impossible totals, or that isn't text, is refused" {
  set_time_limit(120s)
  tab = open_team([])
  forged = file_of("Ann", ann()).write().replace(`"answered":120`, `"answered":12`)
  add_texts(tab, [("ann.json", forged)])
  expect tab.texts(role(:alert)) == ["ann.json was refused. It has impossible totals."]
  choose_file(tab, "photo.json", [255, 216, 255])
  expect tab.texts(role(:alert)) == ["photo.json was refused. It's damaged, or isn't a team file."]
  expect people_in(tab).is_empty() and tab.texts(css(".taken")) == [""]
}

test "two tabs keep each other's people, and don't add one diary twice" {
  set_time_limit(120s)
  tab = open_team([])
  var theirs = Team()
  theirs.add(file_of("Ann", ann()))
  theirs.add(file_of("Ben", ben()))
  save_unheard(tab, "team", theirs)
  add_files(tab, [TeamFile { ..file_of("Ann", ann()), name: "Ann B" }, file_of("Cat", cat())])
  expect people_in(tab) == ["Ann B", "Ben", "Cat"]
  open_tab("/?screen=team").click("Remove Ben")
  expect people_in(tab) == ["Ann B", "Cat"]
}

test "the team is in no backup, and outlasts a restore or an erasure" {
  set_time_limit(120s)
  tab = open_team([file_of("Ben", ben())])
  tab.click("Settings")
  tab.click("Download a backup")
  expect not tab.downloads()[0].body.contains("Ben")
  choose_backup(tab, json.encode(empty_diary()).bytes)
  tab.click("Replace")
  tab.click("Erase my diary")
  tab.click("Erase")
  tab.click("Start my diary")
  tab.click("Team")
  expect people_in(tab) == ["Ben"]
}

test "a team that can't be saved, or read, is reported" {
  set_time_limit(120s)
  tab = open_team([])
  tab.set_storage_full(true)
  add_files(tab, [file_of("Ann", ann())])
  expect tab.has_text(role(:alert), "couldn't save the team") and tab.texts(css(".taken")) == [""]
  tab.set_storage_full(false)
  tab.store(:local, "team", `{"files":[`)
  tab.reload()
  expect tab.has_text(role(:alert), "can't be read")
  add_files(tab, [file_of("Ann", ann())])
  expect people_in(tab) == ["Ann"] and tab.count(role(:alert)) == 0
}

fn own_screens(tab: BrowserTab) -> List<Text> {
  ["Week", "Months", "Record"].map(screen => {
    tab.click(screen)
    tab.screen()
  })
}

test "adding and removing colleagues leaves one's own diary and screens as they were" {
  set_time_limit(120s)
  tab = open_on_leave(ann(), "Team")
  (diary, screens) = (saved_diary(tab), own_screens(tab))
  tab.click("Team")
  add_files(tab, [file_of("Ann", ann()), file_of("Ben", ben()), file_of("Cat", cat())])
  tab.click("Remove Ann")
  expect people_in(tab) == ["Ben", "Cat"]
  expect own_screens(tab) == screens and saved_diary(tab) == diary
}
