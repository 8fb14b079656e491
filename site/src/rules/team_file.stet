// What someone shares with their team. It's made without their notes and questions, and the only
// time in it that's finer than a month is when it was made.
import crc { crc32 }
import json { Json }
import time { Date, YearMonth }
import unicode
import ./activities { Activities, is_tidy_name, max_offered, min_offered }
import ./asked { Asked, Response, in_month }
import ./diary { Diary }
import ./period { is_long_enough }
import ./schedule { Schedule, shortest_day }
import ./totals { Totals }
import ./trend { long_months }

// Working hours don't cross midnight.
const longest_day = 24 * 60 - 1

pub data Listed { name: Text, is_offered: Bool }

pub data TeamFile {
  fingerprint: Text,
  name: Text,

  // Since 1970, so that a diary's files can be put in order.
  made_at_ms: Int,
  week_minutes: Int,
  activities: List<Listed>,

  // The months in which an activity joined or left the prompt.
  list_changes: List<YearMonth>,
  months: List<Totals>,
}

pub TeamFile is Json

// The checksum notices damage that leaves the totals possible.
data Envelope { team_file: TeamFile, checksum: u32 }
Envelope is Json { is_saved = true }

pub table Unreadable | message: Str {
  backup             | "It's a backup of a diary, and not a team file."
  damaged            | "It's damaged, or isn't a team file."
  impossible         | "It has impossible totals."
}

// The earliest comes first. A prompt that's waiting may yet be answered, so its month isn't over.
pub fn months_to_share(all: [Asked], schedule: Schedule, current: YearMonth) -> List<YearMonth> {
  claim every month: YearMonth {
    result.has(month)
      == (month < current
        and is_long_enough(in_month(all, month), schedule)
        and Response.of(in_month(all, month)).waiting == 0)
  }

  long_months(all, schedule)
    .filter(month => month < current and Response.of(in_month(all, month)).waiting == 0)
    .sorted()
}

// It's none if there's no month to share. `today` is the date as of which the prompts were listed.
pub fn TeamFile.of(
  fingerprint: Str,
  name: Str,
  activities: Activities,
  schedule: Schedule,
  all: [Asked],
  today: Date,
  now: Moment,
) -> TeamFile? {
  spec shared = months_to_share(all, schedule, today.year_month())
  claim (result is none) == shared.is_empty()

  // All that it takes from the prompts is those months' totals.
  claim if result is some(file) {
    file.months == shared.map(month => Totals.of(all, month, activities.all.size))
      and (file.fingerprint == fingerprint and file.name == name and file.made_at_ms == now.ms())
      and file.week_minutes == schedule.minutes_a_week()
      and file.activities.map(listed => listed.name) == activities.all.map(own => own.name)
      and every month in file.list_changes {
        activities.changed_during(month.first_day(), month.last_day())
      }
  }

  months = months_to_share(all, schedule, today.year_month())
  TeamFile {
    fingerprint,
    name,
    made_at_ms: now.ms(),
    week_minutes: schedule.minutes_a_week(),
    activities: activities.all.map(own => Listed { name: own.name, is_offered: own.is_offered }),
    list_changes: (try months.first()).through(try months.last())
      .filter(month => activities.changed_during(month.first_day(), month.last_day())),
    months: months.map(month => Totals.of(all, month, activities.all.size)),
  }
}

pub fn TeamFile.totals_in(self, month: YearMonth) -> read Totals? {
  @months.first_where(totals => totals.month == month)
}

pub fn TeamFile.write(self) -> Text {
  json.encode(Envelope { team_file: self, checksum: @checksum() })
}

pub fn TeamFile.read(text: Str) -> TeamFile {
  claim if succeeds { result.is_possible() }

  Envelope { team_file, checksum } = json.try_decode<Envelope>(text) else {
    fail if json.try_decode<Diary>(text) is none { Unreadable.damaged } else { Unreadable.backup }
  }

  if not team_file.has_tidy_names() { fail Unreadable.damaged }
  if not team_file.is_possible() { fail Unreadable.impossible }
  if team_file.checksum() != checksum { fail Unreadable.damaged }
  team_file
}

fn TeamFile.checksum(self) -> u32 { crc32(0, json.encode(self)) }

fn TeamFile.has_tidy_names(self) -> Bool {
  is_tidy_name(@name)
    and @activities.all(listed => is_tidy_name(listed.name))
    and Set.of(@activities.map(listed => unicode.name_key(listed.name))).size == @activities.size
}

pub fn TeamFile.is_possible(self) -> Bool {
  claim never panics

  shortest_day <= @week_minutes <= 7 * longest_day
    and min_offered <= @activities.count(listed => listed.is_offered) <= max_offered
    and not @months.is_empty()
    and Set.of(@months.map(totals => totals.month)).size == @months.size
    and @months.all(totals => {
      totals.is_possible(@activities.size, @week_minutes.ceil_div(longest_day))
        and earliest_end(totals.month).ms() <= @made_at_ms
    })
}

// The first clocks to leave a month are 14 hours ahead of UTC.
fn earliest_end(month: YearMonth) -> Moment { month.last_day().start_of_day() + 10h }
