// How each activity's share has moved from one period to another.
import ./activities { Activities, Activity }
import ./asked { Asked }
import ./breakdown { in_use }
import ./estimate { Estimate }
import ./gap { Gap, is_above_by, rounding_announces_nothing }
import ./margin { in_points, margin_across, width_for }
import ./period { is_long_enough }
import ./prompt { ActivityId }
import ./schedule { Schedule }

pub data Change { activity: Activity, before: Estimate, after: Estimate, gap: Gap }

// The width of a margin for a change, which allows for every activity being checked for one.
pub fn change_width(activities: Activities, earlier: [Asked], later: [Asked]) -> F64 {
  width_for(in_use(activities, earlier + later).size)
}

// It's empty unless both periods are long enough.
pub fn changes(
  activities: Activities,
  schedule: Schedule,
  earlier: [Asked],
  later: [Asked],
) -> List<Change> {
  // Every activity in use is compared, so no real change goes unreported.
  claim if is_long_enough(earlier, schedule) and is_long_enough(later, schedule) {
    result.map(change => change.activity) == in_use(activities, earlier + later)
  } else {
    result.is_empty()
  }

  claim every change in result {
    is_gap_between(change.gap, activities, earlier, later, change.activity.id)
  }

  claim every change in result {
    Estimate.of(earlier, change.activity.id)?.tally == change.before.tally
      and Estimate.of(later, change.activity.id)?.tally == change.after.tally
      and change.gap == Gap.of(change.after.share(), change.before.share(), change.gap.margin)
  }

  // Nobody is told of a change unless the exact shares are further apart than its margin.
  claim every change in result {
    (before, after, gap) = (change.before.tally, change.after.tally, change.gap)
    (gap.verdict() is not :higher or is_above_by(after, before, gap.margin))
      and (gap.verdict() is not :lower or is_above_by(before, after, gap.margin))
  }

  if not is_long_enough(earlier, schedule) or not is_long_enough(later, schedule) { return [] }
  width = change_width(activities, earlier, later)
  var found = List<Change>()
  for activity in in_use(activities, earlier + later) {
    invariant every change in found {
      (before, after, gap) = (change.before.tally, change.after.tally, change.gap)
      (gap.verdict() is not :higher or is_above_by(after, before, gap.margin))
        and (gap.verdict() is not :lower or is_above_by(before, after, gap.margin))
    }

    before = Estimate.of(earlier, activity.id) else continue
    after = Estimate.of(later, activity.id) else continue
    margin = in_points(margin_across(before.spread, after.spread, width))
    gap = Gap.of(after.share(), before.share(), margin)
    proof rounding_announces_nothing(after.tally, before.tally, margin)
    found.push(Change { activity, before, after, gap })
  }

  found
}

// The difference in an activity's share, with the margin of both periods together. That's widened
// for the number of activities in use.
pub spec fn is_gap_between(
  gap: Gap,
  activities: Activities,
  earlier: [Asked],
  later: [Asked],
  activity: ActivityId,
) -> Bool {
  before = Estimate.of(earlier, activity) else return false
  after = Estimate.of(later, activity) else return false
  width = width_for(in_use(activities, earlier + later).size)
  margin = in_points(margin_across(before.spread, after.spread, width))
  gap == Gap.of(after.share(), before.share(), margin)
}
