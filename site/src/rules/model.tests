// Works out every figure slowly, from README.md's method and a diary's letters. It shares no code
// with the rules, and finds each interval by search where they use a formula.
import messages
import time { Date }
import ./activities { Activities }
import ./breakdown { breakdown }
import ./change { changes }
import ./inquiry { inquire }
import ./notation { day_by_day, file_with, march_1, one_day_week }
import ./question { Question, Test }
import ./schedule { Schedule, Weekday, office_hours }
import ./tally { Share }
import ./team_change { TeamComparison }
import ./team_file { TeamFile }
import ./team_month { TeamMonth }
import ./trend { trends }

with Intl = messages.English { offset: 0s }

// Three activities, so that two of them don't always fill the day.
table Outcome | letter: Str {
  first       | "0"
  second      | "1"
  third       | "2"
  away        | "-"
  missed      | "x"
}

type Outcomes = List<Outcome> where 1 <= it.size <= 12
type Month = List<Outcomes> where it.size <= 28
type Retired = Int where 0 <= it <= 5

// How many standard errors hold 95%, when the risk is divided among 1 to 8 figures.
const widths = [1.959964, 2.241403, 2.393980, 2.497705, 2.575829, 2.638257, 2.690110, 2.734369]

data Sample { fraction: F64, answers: F64 }

// The part that's `letter`, of the moments whose letter is in `among`.
fn sample_of(days: [Text], letter: u8, among: Str) -> Sample? {
  var moments = List<(F64, F64)>()
  for day in days {
    for found in day.bytes {
      if among.has(found) {
        moments.push((1.0 / F64(day.size), if found == letter { 1.0 } else { 0.0 }))
      }
    }
  }

  if moments.is_empty() { return none }
  sample_from(moments)
}

// Each moment has its weight, and 1 if it was the activity or 0 if it wasn't.
fn sample_from(moments: [(F64, F64)]) -> Sample {
  total = moments.sum(((weight, _)) => weight)
  fraction = moments.sum(((weight, hit)) => weight * hit) / total
  kish = total * total / moments.sum(((weight, _)) => weight * weight)
  variance = moments.sum(((weight, hit)) => (weight * (hit - fraction) / total).powi(2))
  answers = if variance == 0.0 { kish } else { min(kish, fraction * (1.0 - fraction) / variance) }
  Sample { fraction, answers }
}

// How far toward `end` the truth could be, with the sample still within `width` errors of it.
fn Sample.reach(self, end: F64, width: F64) -> F64 {
  var inside = @fraction, outside = end
  for _ in 0..50 {
    truth = (inside + outside) / 2.0
    error = (truth * (1.0 - truth) / @answers).sqrt()
    if (truth - @fraction).abs() - 0.5 / @answers <= width * error {
      inside = truth
    } else {
      outside = truth
    }
  }

  (inside - @fraction).abs()
}

fn Sample.margin(self, width: F64) -> F64 { max(@reach(0.0, width), @reach(1.0, width)) }

fn at_work(days: [Text], letter: u8) -> Sample {
  sample_of(days, letter, "012") else panic("no activity was named")
}

// The widths above have six decimals, so a margin within this of a whole point may go either way.
fn is_rounded_up(points: Int, margin: F64) -> Bool { -1e-4 < F64(points) - 100.0 * margin < 1.0001 }

fn letters_in(month: Month) -> List<Text> {
  month.map(day => day.map(outcome => outcome.letter).join(""))
}

fn has_answer(days: [Text]) -> Bool { sample_of(days, '0', "012") is not none }

test "Week's margins are those of the method" (month: Month) {
  days = letters_in(month)
  worked = days.filter(day => day != "-".repeat(day.size))
  slices = breakdown(Activities.usual(), day_by_day(days))
  expect slices.size == if has_answer(days) { 8 } else { 0 }
  for slice in slices {
    letter = '0' + u8(slice.activity.id)
    expect is_rounded_up(slice.estimate.margin(), at_work(days, letter).margin(widths[0]))
    part = sample_of(worked, letter, "012-") else panic("no day was worked")
    expect is_rounded_up(slice.week_part.margin, part.margin(widths[0]))
  }
}

test "a change's margin is that of the method, for however many activities are in use" (
  march: Month,
  april: Month,
  retired: Retired,
) {
  var activities = Activities.usual()
  for id in 8 - retired..8 {
    activities.set_offered(Size(id), false, march_1.start_of_day())
  }

  width = widths[7 - retired]
  (before, after) = (letters_in(march), letters_in(april))
  (earlier, later) = (day_by_day(before), day_by_day(after, first: Date { ..march_1, month: 4 }))
  found = changes(activities, one_day_week, earlier, later)
  expect found.size == if has_answer(before) and has_answer(after) { 8 - retired } else { 0 }
  for change in found {
    letter = '0' + u8(change.activity.id)
    (a, b) = (at_work(before, letter).margin(width), at_work(after, letter).margin(width))
    expect is_rounded_up(change.gap.margin, (a * a + b * b).sqrt())

    // A difference is never surer than either of its two shares.
    expect change.gap.margin >= max(change.before.margin(), change.after.margin())

    question = Question { activity: change.activity.id, test: :changed_since(march_1.year_month()) }
    expect inquire(question, activities, one_day_week, earlier + later)?.gap() == change.gap
  }
}

test "the margin between two activities is that of the method" (month: Month) {
  days = letters_in(month)
  question = Question { activity: 0, test: :outweighs(1) }
  inquiry = inquire(question, Activities.usual(), one_day_week, day_by_day(days)) else return
  (first, second) = (at_work(days, '0'), at_work(days, '1'))
  (a, b) = (first.margin(widths[0]), second.margin(widths[0]))

  // The two are never named together. If one is always named, the other is its mirror.
  variances = first.fraction * (1.0 - first.fraction) * second.fraction * (1.0 - second.fraction)
  correlation = if first.fraction == 1.0 or second.fraction == 1.0 {
    -1.0
  } else if variances == 0.0 {
    0.0
  } else {
    -first.fraction * second.fraction / variances.sqrt()
  }

  expect is_rounded_up(inquiry.margin(), (a * a + b * b - 2.0 * correlation * a * b).sqrt())
}

// A weekday may be repeated, as in a backup that was edited by hand.
type Weekdays = List<Weekday> where 1 <= it.size <= 9
type FewDays = List<Outcomes> where it.size <= 9

fn has_enough_days(days: [Text], weekdays: Weekdays) -> Bool {
  days.count(day => has_answer([day])) >= Set.of(weekdays).size
}

test "a period is judged just when it has a week's worth of days, and then as any other is" (
  march: FewDays,
  april: FewDays,
  may: FewDays,
  weekdays: Weekdays,
) {
  (usual, schedule) = (Activities.usual(), Schedule { ..office_hours, weekdays })
  days = [march, april, may].map(month => letters_in(month))
  asked = List.filled_by(3, at => day_by_day(days[at], first: Date { ..march_1, month: 3 + at }))
  is_long = days.map(month => has_enough_days(month, weekdays))
  all = asked[0] + asked[1] + asked[2]

  found = changes(usual, schedule, asked[0], asked[1])
  if is_long[0] and is_long[1] {
    expect found.size == 8 and found == changes(usual, one_day_week, asked[0], asked[1])
  } else {
    expect found.is_empty()
  }

  for trend in trends(usual, schedule, all) {
    expect trend.points.map(point => point.month.month)
      == [3, 4, 5].filter(month => is_long[month - 3])
  }

  for test in [
    Test.exceeds(15), :outweighs(1), :known_within(8), :changed_since(march_1.year_month()),
  ] {
    is_judged = if test is :changed_since(_) {
      is_long[0] and has_enough_days(days[1] + days[2], weekdays)
    } else {
      has_enough_days(days[0] + days[1] + days[2], weekdays)
    }

    question = Question { activity: 0, test }
    inquiry = inquire(question, usual, schedule, all)
    expect (inquiry is not none) == is_judged
    if is_judged {
      expect inquiry == inquire(question, usual, one_day_week, all)
    }
  }
}

type WeekMinutes = Int where 60 <= it <= 7 * 1439
data Colleague { week: WeekMinutes, march: FewDays, april: FewDays }
type Colleagues = List<Colleague> where it.size <= 6

// One person's week, and their days in one month.
data Worked { week: F64, days: List<Text> }

// The weight of the moments whose letter is in `among`, as sample_of gives them.
fn weight_among(days: [Text], among: Str) -> F64 {
  days.sum(day => F64(day.bytes.count(found => among.has(found))) / F64(day.size))
}

fn team_mean(people: [Worked], part: Str, whole: Str) -> F64 {
  people.sum(person => {
    person.week * weight_among(person.days, part) / weight_among(person.days, whole)
  }) / people.sum(person => person.week)
}

fn team_sample(people: [Worked], letter: u8) -> Sample {
  var moments = List<(F64, F64)>()
  for person in people {
    scale = person.week / weight_among(person.days, "012")
    for day in person.days {
      for found in day.bytes {
        if found.is_digit() {
          moments.push((scale / F64(day.size), if found == letter { 1.0 } else { 0.0 }))
        }
      }
    }
  }

  sample_from(moments)
}

fn is_team_share(share: Share, people: [Worked], letter: Str) -> Bool {
  [
    (share.percent, team_mean(people, letter, "012")),
    (share.least, team_mean(people, letter, "012x")),
    (share.most, team_mean(people, "{letter}x", "012x")),
  ].all(((percent, exact)) => -0.5 - 1e-9 < 100.0 * exact - F64(percent) < 0.5 + 1e-9)
}

test "the team's figures are those of the method, from the people who have the months" (
  colleagues: Colleagues,
) {
  var files = List<TeamFile>(), in_march = List<Worked>()
  var before = List<Worked>(), after = List<Worked>()
  for at, person in colleagues {
    (march, april, week) = (letters_in(person.march), letters_in(person.april), F64(person.week))
    if not has_answer(march + april) { continue }
    files.push(TeamFile { ..file_with("{at}", [march, april]), week_minutes: person.week })
    if has_answer(march) { in_march.push(Worked { week, days: march }) }
    if has_answer(march) and has_answer(april) {
      before.push(Worked { week, days: march })
      after.push(Worked { week, days: april })
    }
  }

  month = TeamMonth.of(files, march_1.year_month())
  found = TeamComparison.of(files, march_1.year_month(), Date { ..march_1, month: 4 }.year_month())
  expect month.headcount.counted == in_march.size and found.headcount.counted == before.size
  expect month.slices.size == if in_march.is_empty() { 0 } else { 8 }
  expect found.changes.size == if before.is_empty() { 0 } else { 8 }
  expect month.response.missed
    == in_march.sum(person => person.days.join("").bytes.count(letter => letter == 'x'))

  for activity in Activities.usual().all {
    letter = '0' + u8(activity.id)
    for slice in month.slices.filter(slice => slice.activity.name == activity.name) {
      expect is_team_share(slice.share, in_march, "{activity.id}")
      expect is_rounded_up(slice.margin, team_sample(in_march, letter).margin(widths[0]))
    }

    for change in found.changes.filter(change => change.activity.name == activity.name) {
      expect is_team_share(change.before, before, "{activity.id}")
      expect is_team_share(change.after, after, "{activity.id}")
      (a, b) = (team_sample(before, letter), team_sample(after, letter))
      expect is_rounded_up(change.gap.margin, a.margin(widths[7]).hypot(b.margin(widths[7])))
    }
  }
}

test "if everyone's months are the same, so are the team's, whoever joins, leaves or answers more" (
  colleagues: Colleagues,
) {
  var files = List<TeamFile>()
  for at, person in colleagues {
    days = letters_in(person.march)
    if not has_answer(days) { continue }
    months: List<List<Text>> = match person.april.size % 4 {
      0 => [days, days]
      1 => [days, days + days + days + ["xx-"]]
      2 => [days, []]
      else => [[], days]
    }

    files.push(TeamFile { ..file_with("{at}", months), week_minutes: person.week })
  }

  found = TeamComparison.of(files, march_1.year_month(), Date { ..march_1, month: 4 }.year_month())
  expect found.changes.all(change => change.gap.points == 0)
}
