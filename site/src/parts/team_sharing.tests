import messages
import test_tabs { BrowserTab, css, open_tab, role }
import ../rules/question { Question }
import ../testing/browsing { open_on_leave, open_that_evening, saved_diary, toggle_days }
import ../testing/people { add_weekdays, ann, steady_diary }

with test_tabs
with Intl = messages.English { offset: 0s }

fn download_as(tab: BrowserTab, name: Str) {
  tab.type("Your name", name)
  tab.click("Download my team file")
}

test "a team file has finished months, and none of the notes, the questions or the days" {
  set_time_limit(120s)
  var diary = ann()
  add_weekdays(edit diary, "2027-03-01", "2027-03-05", "333000")
  var private = diary
  private.volunteer(6, "Dentist at noon", Clock.now())
  private.keep_question(Question { activity: 3, test: :exceeds(20) })
  tab = open_that_evening(private, "Team")
  expect tab.is_visible("It will have 2 months, up to February 2027.")
  before = saved_diary(tab)
  download_as(tab, " Ann ")
  expect tab.downloads()[0].name == "team-file-Ann.json" and saved_diary(tab) == before

  text = tab.downloads()[0].body.utf8_lossy()
  file = TeamFile.read(text)
  expect file.months.map(totals => "{totals.month}") == ["2027-01", "2027-02"]
  expect file.name == "Ann" and file.week_minutes == 2400
  expect file.fingerprint == diary.fingerprint()
  expect (file.made_at_ms - Clock.now().ms()).abs() < 60_000
  for secret in ["Dentist", "exceeds", "seed", "2027-01-", "2027-02-", "2027-03"] {
    expect not text.contains(secret)
  }
}

test "a diary with no finished month that's long enough makes no file, and says why" {
  set_time_limit(120s)
  tab = open_on_leave(steady_diary(1, "333000", first: "2027-02-23"), "Team")
  expect tab.texts(css(".no-file"))
    == ["There's no team file yet. It takes a month that's over, with answers on at least 5 days."]
  expect not tab.is_visible("Download my team file")

  // Four days are enough for someone who works four.
  toggle_days(tab, ["Mon"], "Team")
  download_as(tab, "Ann")
  expect tab.is_visible("It will have February 2027.")
  expect TeamFile.read(tab.downloads()[0].body.utf8_lossy()).week_minutes == 4 * 480
}

test "the example makes no file, and says why" {
  set_time_limit(120s)
  tab = open_tab("/?screen=team")
  tab.click("Look around an example")
  expect tab.texts(css(".no-file"))
    == ["There's no team file in the example, since its diary is made up."]
  expect not tab.is_visible("Download my team file")
}

test "a name has 1 to 30 letters" {
  set_time_limit(120s)
  tab = open_on_leave(ann(), "Team")
  for name in ["", "  ", "é".repeat(31)] {
    download_as(tab, name)
    expect tab.texts(role(:alert)) == ["Give a name of 1 to 30 letters."]
  }

  expect tab.downloads().is_empty()
  download_as(tab, "é".repeat(30))
  expect tab.downloads().size == 1 and tab.count(role(:alert)) == 0
}
