import messages
import time
import ./notation { DrawnDay, day_by_day, letters_of, march_1, one_day, one_day_week }
import ./schedule { office_hours }

with Intl = messages.English { offset: 0s }

const may_1 = Date { year: 2027, month: 5, day: 1 }

fn week_from(month: time.Month, day: time.Day, letters: Str = "0033") -> List<Asked> {
  day_by_day(List.filled(5, letters), first: Date { year: 2027, month, day })
}

fn anns_file(all: [Asked], activities: Activities = Activities.usual()) -> TeamFile {
  TeamFile.of("f1", "Ann", activities, office_hours, all, may_1, may_1.start_of_day())
    else panic("there's no month to share")
}

test "a file has the finished months that are long enough, and no others" {
  short = one_day("0033", date: Date { ..march_1, month: 2 })
  file = anns_file(week_from(1, 4) + short + week_from(3, 1) + week_from(4, 26) + week_from(5, 1))
  expect file.months.map(totals => totals.month.month) == [1, 3, 4]
  expect file.week_minutes == 2400 and file.activities.size == 8
  expect TeamFile.of(
    "f1",
    "Ann",
    Activities.usual(),
    office_hours,
    short,
    may_1,
    may_1.start_of_day(),
  ) is none
}

test "a month isn't shared while one of its prompts is waiting" {
  all = week_from(3, 1) + week_from(4, 1) + one_day("0?", date: Date { ..may_1, month: 4, day: 30 })
  expect anns_file(all).months.map(totals => totals.month.month) == [3]
}

test "a file says in which of its months the list changed, and not on which day" {
  var activities = Activities.usual()
  for month in [1, 3, 5] {
    activities.set_offered(
      Size(month),
      false,
      Date { year: 2027, month, day: each(1, 31) }.start_of_day(),
    )
  }

  file = anns_file(week_from(2, 1) + week_from(4, 1), activities: activities)
  expect file.list_changes == [march_1.year_month()]
  expect file.activities.count(listed => listed.is_offered) == 5
}

type FewDays = List<DrawnDay> where it.size <= 12

test "a file reads back, and is the same whichever days and moments its answers had" (
  month: FewDays,
) {
  days = month.map(day => letters_of(day))
  moved = days.reversed().map(day => day.bytes.reversed().utf8_lossy())
  files = [day_by_day(days), day_by_day(moved, first: march_1.with_day(17))].map(all => {
    TeamFile.of("f1", "Ann", Activities.usual(), one_day_week, all, may_1, may_1.start_of_day())
  })

  expect files[0]?.write() == files[1]?.write()
  if files[0] is some(file) { expect TeamFile.read(file.write()) == file }
}

test "a file that's cut short, or has any one digit changed, is refused" {
  text = anns_file(week_from(3, 1)).write()
  for at, byte in text.bytes {
    expect TeamFile.read(text[..at]) fails Unreadable.damaged
    if byte.is_digit() {
      changed = "{text[..at]}{if byte == '1' { 2 } else { 1 }}{text[at + 1..]}"
      expect TeamFile.read(changed) fails Unreadable.damaged | Unreadable.impossible
    }
  }
}

test "a backup is told from a damaged file" {
  backup = json.encode(Diary(5, office_hours, may_1.start_of_day()))
  expect TeamFile.read(backup) fails Unreadable.backup
  expect TeamFile.read(each("null", "[]", "date,asked_at")) fails Unreadable.damaged
}

test "a forged file is refused, even with the right checksum" {
  real = anns_file(week_from(3, 1))
  march = real.months[0]
  for forged in [
    TeamFile { ..real, week_minutes: 0 },
    TeamFile { ..real, week_minutes: 7 * 24 * 60 },
    TeamFile { ..real, months: [] },
    TeamFile { ..real, months: [march, march] },
    TeamFile { ..real, months: [Totals { ..march, month: may_1.year_month() }] },
    TeamFile { ..real, months: [Totals { ..march, answered: 3 }] },
    TeamFile { ..real, activities: real.activities[..7] },
    TeamFile { ..real, activities: real.activities.map(it => Listed { ..it, is_offered: false }) },
  ] {
    expect TeamFile.read(forged.write()) fails Unreadable.impossible
  }

  twice = real.activities[..7] + [Listed { name: "ANALYSIS", is_offered: true }]
  expect TeamFile.read(TeamFile { ..real, activities: twice }.write()) fails Unreadable.damaged
  name = each("", " Ann", "a".repeat(31))
  expect TeamFile.read(TeamFile { ..real, name }.write()) fails Unreadable.damaged
}

test "a file that's made on the first stroke of a month, far to the east, is possible" {
  (all, midnight) = (week_from(4, 1), may_1.start_of_day() - 14h)
  file = TeamFile.of("f1", "Ann", Activities.usual(), office_hours, all, may_1, midnight)
  expect file?.is_possible() == true
}

// Files like this are out in the world, so it has to stay readable. It also shows all that one has.
test "a file has just this text" {
  lines = [
    `{"team_file":{"fingerprint":"f1","name":"Ann","made_at_ms":1809129600000,`,
    `"week_minutes":2400,"activities":[`,
    `{"name":"Analysis","is_offered":true},{"name":"Data cleaning","is_offered":true},`,
    `{"name":"Writing up","is_offered":true},{"name":"Meetings","is_offered":true},`,
    `{"name":"Email and admin","is_offered":true},{"name":"Enquiries","is_offered":true},`,
    `{"name":"Break","is_offered":true},{"name":"Something else","is_offered":true}`,
    `],"list_changes":[],"months":[{"month":"2027-03",`,
    `"weights":[33264000,0,0,33264000,0,0,0,0],`,
    `"squares":[110649369600000,0,0,110649369600000,0,0,0,0],`,
    `"missed_weight":0,"answered":20,"late":0,"missed":0}]},"checksum":1982596878}`,
  ]
  file = anns_file(week_from(3, 1))
  expect file.write() == lines.join("") and TeamFile.read(lines.join("\r\n")) == file
}
