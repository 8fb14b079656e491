// How each activity's share has moved from one period to another.
import ./activities { Activities, Activity }
import ./asked { Asked }
import ./breakdown { in_use }
import ./estimate { Estimate }
import ./gap { Gap }
import ./margin { in_points, margin_across, width_for }

pub data Change { activity: Activity, before: Estimate, after: Estimate, gap: Gap }

// The width of a margin for a change, which allows for every activity being checked for one.
pub fn change_width(activities: Activities, earlier: [Asked], later: [Asked]) -> F64 {
  width_for(in_use(activities, earlier + later).size)
}

// It's empty unless both periods have answers.
pub fn changes(activities: Activities, earlier: [Asked], later: [Asked]) -> List<Change> {
  claim every change in result {
    Estimate.of(earlier, change.activity.id)?.tally == change.before.tally
      and Estimate.of(later, change.activity.id)?.tally == change.after.tally
      and change.gap == Gap.of(change.after.share(), change.before.share(), change.gap.margin)
  }

  width = change_width(activities, earlier, later)
  var found = List<Change>()
  for activity in in_use(activities, earlier + later) {
    before = Estimate.of(earlier, activity.id) else continue
    after = Estimate.of(later, activity.id) else continue
    margin = in_points(margin_across(before.spread, after.spread, width))
    gap = Gap.of(after.share(), before.share(), margin)
    found.push(Change { activity, before, after, gap })
  }

  found
}
