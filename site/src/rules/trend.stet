// Each activity's share from month to month.
import time { YearMonth }
import ./activities { Activities, Activity }
import ./asked { Asked, in_month, months_of }
import ./breakdown { in_use }
import ./change { Change, changes }
import ./estimate { Estimate }

const months_shown = 6

// `is_real_change` compares it with the point before.
pub data Point { month: YearMonth, percent: Int, margin: Int, is_real_change: Bool }
pub data Trend { activity: Activity, points: List<Point> }

// The months in which some activity was named, with the earliest first.
pub fn answered_months(all: [Asked]) -> List<YearMonth> {
  months_of(all.filter(asked => asked.activity() is not none))
}

pub fn trends(activities: Activities, all: [Asked]) -> List<Trend> {
  months = answered_months(all)
  var found = in_use(activities, all).map(activity => Trend { activity, points: [] })
  var previous = List<Asked>()
  for month in months[max(0, months.size - months_shown)..] {
    current = in_month(all, month)
    steps = changes(activities, previous, current)
    for edit trend in found {
      trend.points.push(point_for(trend.activity, month, current, steps))
    }

    previous = current
  }

  found
}

fn point_for(activity: Activity, month: YearMonth, current: [Asked], steps: [Change]) -> Point {
  estimate = Estimate.of(current, activity.id) else panic("this month has an answer")
  Point {
    month,
    percent: estimate.share().percent,
    margin: estimate.margin(),
    is_real_change: steps.any(step => step.activity == activity and step.gap.verdict().is_real()),
  }
}
