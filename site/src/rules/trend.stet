// Each activity's share from month to month.
import time { YearMonth }
import ./activities { Activities, Activity }
import ./asked { Asked, in_month, months_of }
import ./breakdown { in_use }
import ./change { Change, changes }
import ./estimate { Estimate }
import ./period { is_long_enough }
import ./schedule { Schedule }
import ./tally { has_activity }

pub const months_shown = 6

// `is_real_change` compares it with the point before.
pub data Point { month: YearMonth, percent: Int, margin: Int, is_real_change: Bool }
pub data Trend { activity: Activity, points: List<Point> }

// The months in which some activity was named, with the earliest first.
fn answered_months(all: [Asked]) -> List<YearMonth> {
  claim every month: YearMonth { result.has(month) == has_activity(in_month(all, month)) }

  months_of(all.filter(asked => asked.activity() is not none))
}

// The months that can be compared, with the earliest first.
pub fn long_months(all: [Asked], schedule: Schedule) -> List<YearMonth> {
  claim every month: YearMonth {
    result.has(month) == is_long_enough(in_month(all, month), schedule)
  }

  answered_months(all).filter(month => is_long_enough(in_month(all, month), schedule))
}

// The months that have an activity but are too short, with the earliest first.
pub fn short_months(all: [Asked], schedule: Schedule) -> List<YearMonth> {
  // No month with an activity is left out in silence, and none that's compared is called short.
  claim every month: YearMonth {
    result.has(month)
      == (has_activity(in_month(all, month)) and not long_months(all, schedule).has(month))
  }

  answered_months(all).filter(month => not is_long_enough(in_month(all, month), schedule))
}

pub fn trends(activities: Activities, schedule: Schedule, all: [Asked]) -> List<Trend> {
  spec long = long_months(all, schedule)
  claim result.map(trend => trend.activity) == in_use(activities, all)
  claim every trend in result {
    is_chart_of(trend, long[max(0, long.size - 6)..], activities, schedule, all)
  }

  // No line starts or ends at a month that's too short, since it has no point.
  claim every trend in result {
    every point in trend.points { is_long_enough(in_month(all, point.month), schedule) }
  }

  months = long_months(all, schedule)
  shown = months[max(0, months.size - months_shown)..]
  var found = in_use(activities, all).map(activity => Trend { activity, points: [] })
  var previous = List<Asked>()
  for done, month in shown {
    invariant every trend in found { is_chart_of(trend, shown[..done], activities, schedule, all) }
    invariant if done == 0 {
      previous.is_empty()
    } else {
      previous == in_month(all, shown[done - 1])
    }

    current = in_month(all, month)
    steps = changes(activities, schedule, previous, current)
    for at, edit trend in found {
      invariant every i, other in found {
        is_chart_of(other, shown[..if i < at { done + 1 } else { done }], activities, schedule, all)
      }

      trend.points.push(point_for(trend.activity, month, current, steps))
    }

    previous = current
  }

  found
}

fn point_for(activity: Activity, month: YearMonth, current: [Asked], steps: [Change]) -> Point {
  estimate = Estimate.of(current, activity.id) else panic("this month has an answer")
  Point {
    month,
    percent: estimate.share().percent,
    margin: estimate.margin(),
    is_real_change: steps.any(step => step.activity == activity and step.gap.verdict().is_real()),
  }
}

// It has a point for each of the months, with the figures that Week gives for that month.
spec fn is_chart_of(
  trend: Trend,
  months: [YearMonth],
  activities: Activities,
  schedule: Schedule,
  all: [Asked],
) -> Bool {
  trend.points.size == months.size and every i, point in trend.points {
    point.month == months[i]
      and Estimate.of(in_month(all, months[i]), trend.activity.id) is some(estimate)
      and point.percent == estimate.share().percent
      and point.margin == estimate.margin()
      and point.is_real_change
        == (i > 0
          and is_reported(trend.activity, months[i - 1], months[i], activities, schedule, all))
  }
}

// Months would call the change real, if it were asked to compare these two.
spec fn is_reported(
  activity: Activity,
  earlier: YearMonth,
  later: YearMonth,
  activities: Activities,
  schedule: Schedule,
  all: [Asked],
) -> Bool {
  any change in changes(activities, schedule, in_month(all, earlier), in_month(all, later)) {
    change.activity == activity and change.gap.verdict().is_real()
  }
}
