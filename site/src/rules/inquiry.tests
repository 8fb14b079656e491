import time { Date }
import ./notation { DrawnDay, day_by_day, days_of, letters_of, march_1, one_day_week }
import ./question { Test }
import ./schedule { Schedule, office_hours }

const april_1 = Date { year: 2027, month: 4, day: 1 }

// What `all` says about a question, from the start.
pub fn inquire(
  question: Question,
  activities: Activities,
  schedule: Schedule,
  all: [Asked],
) -> Inquiry? {
  Inquiry.of(Basis.of(question, activities, all), activities, schedule)
}

fn outlook(test: Test, all: [Asked]) -> Outlook? {
  pace = Pace.of(Schedule { ..office_hours, prompts: 4 }, all)
  inquire(Question { activity: 0, test }, Activities.usual(), one_day_week, all)?.outlook(pace)
}

test "the days that are forecast settle the question, and one fewer doesn't" {
  test = each(Test.exceeds(15), :exceeds(40), :outweighs(1), :known_within(8))
  some(:more_days(days)) = outlook(test, days_of(3, "0112")) else panic("there's no forecast")
  expect outlook(test, days_of(3 + days, "0112")) == :settled
  expect outlook(test, days_of(2 + days, "0112")) == :more_days(1)
}

test "the forecast allows for the prompts that will be missed" {
  // A share of a half needs 102 answers to be known within ten points, and these have 20.
  expect outlook(:known_within(10), days_of(5, "0011")) == :more_days(21)
  expect outlook(:known_within(10), days_of(10, "01xx")) == :more_days(41)
}

test "time away slows a forecast as a miss does, and a prompt that's still waiting doesn't" {
  expect outlook(:known_within(10), days_of(10, each("01--", "01x-"))) == :more_days(41)
  expect outlook(:known_within(10), day_by_day(List.filled(5, "0011") + ["????"])) == :more_days(21)
}

type Fortnight = List<DrawnDay> where it.size <= 14
type FewPrompts = Int where 1 <= it <= 6

test "a forecast gives the margin that more working days like the others really bring" (
  drawn: Fortnight,
  prompts: FewPrompts,
  is_doubled: Bool,
) {
  // These days are over, so a prompt that was waiting has been missed.
  days: List<Text> =
    drawn.map(day => letters_of(day).replace("?", "x").repeat(6).first_bytes(prompts))
  so_far = day_by_day(days) + day_by_day(days, first: april_1)

  times = if is_doubled { 2 } else { 1 }
  to_come =
    days.filter(letters => letters != "-".repeat(prompts)).map(letters => letters.repeat(times))
  in_the_end = so_far + day_by_day(to_come, first: april_1.with_day(15))
  pace = Pace.of(Schedule { ..office_hours, prompts: prompts * times }, so_far)
  tests = [Test.exceeds(15), :outweighs(1), :changed_since(march_1.year_month()), :known_within(8)]
  for test in tests {
    question = Question { activity: 0, test }
    now = inquire(question, Activities.usual(), one_day_week, so_far) else continue
    then = inquire(question, Activities.usual(), one_day_week, in_the_end)
      else panic("the answers have gone")
    expect now.margin_after(to_come.size, pace).is_near(then.margin_after(0, pace), 1e-9)
  }
}

test "only the time since a month can still be sampled" {
  test = Test.changed_since(march_1.year_month())
  march = days_of(20, "0111")
  some(:more_days(days)) =
    outlook(test, march + days_of(2, "0011", date: april_1)) else panic("there's no forecast")
  expect outlook(test, march + days_of(2 + days, "0011", date: april_1)) == :settled
  expect outlook(test, march + days_of(1 + days, "0011", date: april_1)) == :more_days(1)

  // March's own margin is wider than this difference, and always will be.
  expect outlook(test, days_of(3, "0111") + days_of(90, "0011", date: april_1)) == :out_of_reach
  expect outlook(test, march) is none
}

test "no number of days settles a tie, or makes up for missed prompts" {
  expect outlook(:exceeds(25), days_of(9, "0111")) == :out_of_reach
  expect outlook(:outweighs(0), days_of(9, "0111")) == :out_of_reach
  expect outlook(:exceeds(30), days_of(9, "01xx")) == :blocked_by_missed
}

test "there's nothing to go on before the first answer" {
  expect outlook(:exceeds(25), days_of(2, "xx")) is none
}

test "a forecast looks 500 days ahead, and no further" {
  // A share of a half needs 2,447 answers to be known within two points, and a day brings four.
  expect outlook(:known_within(2), days_of(112, "0011")) == :more_days(500)
  expect outlook(:known_within(2), days_of(111, "0011")) == :out_of_reach
}
