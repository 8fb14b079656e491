import time { TimeOfDay }
import ./estimate { Estimate }
import ./notation { DrawnDay, day_by_day, letters_of }
import ./schedule { office_hours }

test "the week is shared out as if time away were one more activity, and days off were paused" (
  drawn: List<DrawnDay>,
) {
  days = drawn.map(letters_of)
  worked = days.filter(letters => letters.bytes.any(letter => letter != '-'))
  relabeled = day_by_day(worked.map(letters => letters.replace("-", "9")))
  for activity in 0..3 {
    expected = Estimate.of(relabeled, activity)
      .map(estimate => WeekPart { percent: estimate.share().percent, margin: estimate.margin() })
    expect WeekPart.of(day_by_day(days), activity) == expected
  }
}

test "a day is only a day off while every prompt that has come was answered that way" {
  (letters, hours) = each(("--", 0), ("-x", 13), ("-?", 13), ("-0", 10))
  expect hours_away(day_by_day(["00", letters]), office_hours) == hours
}

test "an end that falls on a whole hour isn't pushed out to the next" {
  // Sixty percent of five days of 100 minutes is five hours, which floats make a little more.
  schedule = Schedule {
    ..office_hours,
    to: TimeOfDay { ..office_hours.from, hour: 10, minute: 40 },
  }

  expect WeekPart { percent: 48, margin: 12 }.time_in(schedule)
    == TimeRange { least_minutes: 180, most_minutes: 300 }
}
