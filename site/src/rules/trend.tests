import time { Date }
import ./notation { days_of, march_1, one_day_week }

test "the charts have the latest six months with answers, and a line only into one that changed" {
  // From January. May has no answers, so June is compared with April.
  letters = ["1111", "1111", "0000", "0000", "xx--", "1111", "1110", "0000", "0001"]
  var all = List<Asked>()
  for number, day in letters {
    all.append(days_of(5, day, date: Date { ..march_1, month: number + 1 }))
  }

  points = trends(Activities.usual(), one_day_week, all)[0].points
  expect points.map(point => (point.month.month, point.percent, point.is_real_change)) == [
    (3, 100, false),
    (4, 100, false),
    (6, 0, true),
    (7, 25, false),
    (8, 100, true),
    (9, 75, false),
  ]
}

test "there's nothing to chart before the first answer" {
  expect trends(Activities.usual(), one_day_week, days_of(each(0, 3), "x-"))
    .all(trend => trend.points.is_empty())
}
