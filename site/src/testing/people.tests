// The people in the tests of Team. They answer on every weekday, unless a test says otherwise.
import test_tabs { BrowserTab, css }
import time { TimeOfDay }
import ../rules/asked { asked_by }
import ../rules/diary { Diary }
import ../rules/schedule { Schedule, office_hours }
import ../rules/team_file { TeamFile }
import ./browsing { open_on_leave }
import ./diaries { add_days, date_of, empty_diary }

pub const mornings = Schedule {
  ..office_hours,
  to: TimeOfDay { hour: 13, minute: 0, second: 0, ms: 0 },
}

// Adds the same day on each weekday from `first` to `last`, in the letters that add_days takes.
pub fn add_weekdays(edit diary: Diary, first: Str, last: Str, letters: Str) {
  count = date_of(first).through(date_of(last)).count(date => date.weekday() <= 5)
  hours = copy diary.schedule
  add_days(edit diary, first, List.filled(count, letters), hours: hours)
}

// The diary of someone whose weekdays are all the same.
pub fn steady_diary(
  seed: u32,
  letters: Str,
  first: Str = "2027-01-04",
  last: Str = "2027-02-26",
  hours: Schedule = office_hours,
) -> Diary {
  var diary = Diary(seed, hours, Clock.now())
  add_weekdays(edit diary, first, last, letters)
  diary
}

pub fn ann() -> Diary { steady_diary(1, "333000") }

pub fn ben() -> Diary { steady_diary(2, "000000000000", hours: mornings) }

pub fn cat(first: Str = "2027-01-04") -> Diary { steady_diary(3, "333333", first: first) }

// A real fingerprint is slow to make, so the name stands in for it.
pub fn file_of(name: Str, diary: Diary, made_on: Str = "2027-03-01") -> TeamFile {
  (today, now) = (date_of(made_on), date_of(made_on).start_of_day() + 8h)
  TeamFile.of(name, name, diary.activities, diary.schedule, asked_by(diary.days, now), today, now)
    else panic("there's no month to share")
}

// Adds the files together. Each text comes after its file's name.
pub fn add_texts(tab: BrowserTab, texts: [(Text, Text)]) {
  for (name, text) in texts { tab.add_file(name, "application/json", text.bytes) }
  tab.drop_files(css(".people"), texts.map(((name, _)) => name[..]))
}

pub fn add_files(tab: BrowserTab, files: [TeamFile]) {
  add_texts(tab, files.map(file => ("{file.name}.json", file.write())))
}

pub fn open_team(files: [TeamFile]) -> BrowserTab {
  tab = open_on_leave(empty_diary(), "Team")
  if not files.is_empty() { add_files(tab, files) }
  tab
}

pub fn people_in(tab: BrowserTab) -> List<Text> { tab.texts(css(".person")) }
