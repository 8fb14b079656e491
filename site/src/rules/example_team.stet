// The example's made-up colleagues. They're asked once an hour, so each answer stands for an hour.
import time { Date, YearMonth }
import ./activities { Activities }
import ./day { parts_per_minute }
import ./team { Team }
import ./team_file { Listed, TeamFile }
import ./totals { Totals }

const hour = 60 * parts_per_minute
const made_on = Date { year: 2026, month: 11, day: 2 }

// Each list has a month's answers for each activity. October went on cleaning the survey's data,
// and Tomas joined for it.
pub fn example_team() -> Team {
  var team = Team()
  for file in [
    colleague("Amara", 40, [
      [52, 14, 20, 28, 22, 12, 14, 4],
      [50, 18, 16, 30, 26, 12, 15, 3],
      [26, 62, 8, 27, 22, 10, 13, 4],
    ]),
    colleague("Jonas", 40, [
      [30, 10, 12, 52, 30, 14, 13, 3],
      [33, 12, 10, 55, 28, 15, 14, 3],
      [22, 40, 6, 50, 27, 12, 12, 2],
    ]),
    colleague("Mei", 24, [
      [34, 12, 14, 10, 12, 4, 8, 2, 4],
      [30, 14, 15, 12, 11, 5, 8, 1, 6],
      [14, 46, 5, 11, 10, 4, 7, 1, 3],
    ]),
    colleague("Tomas", 40, [[14, 88, 4, 18, 16, 14, 13, 3]]),
  ] {
    team.add(file) catch _ { panic("the example's team was refused") }
  }

  team
}

// The last month is October. A ninth activity is Training.
fn colleague(name: Str, week_hours: Int, months: [List<Int>]) -> TeamFile {
  names = Activities.usual().all.map(activity => activity.name) + ["Training"]
  TeamFile {
    fingerprint: name,
    name,
    made_at_ms: made_on.start_of_day().ms(),
    week_minutes: 60 * week_hours,
    activities: names[..months[0].size].map(listed => Listed { name: listed, is_offered: true }),
    list_changes: [],
    months: List.filled_by(months.size, at => {
      totals_of(YearMonth { year: 2026, month: 11 - months.size + at }, months[at])
    }),
  }
}

fn totals_of(month: YearMonth, answers: [Int]) -> Totals {
  (late, missed) = (answers.sum() / 9, answers.sum() / 30)
  Totals {
    month,
    weights: answers.map(count => count * hour),
    squares: answers.map(count => count * hour * hour),
    missed_weight: missed * hour,
    answered: answers.sum() - late,
    late,
    missed,
  }
}
