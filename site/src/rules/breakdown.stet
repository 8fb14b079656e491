// Every activity's share of one period.
import ./activities { Activities, Activity }
import ./asked { Asked }
import ./estimate { Estimate }
import ./tally { has_activity, time_on }
import ./week_part { WeekPart }

pub data Slice { activity: Activity, estimate: Estimate, week_part: WeekPart, answers: Size }

// The activities that are worth a row: those on offer, and retired ones that these answers name.
pub fn in_use(activities: Activities, all: [Asked]) -> List<Activity> {
  claim every activity in result { activities.all.get(activity.id) == activity }
  claim every activity in activities.all {
    result.has(activity) == (activity.is_offered or time_on(all, activity.id) > 0)
  }

  activities.all.filter(activity => {
    activity.is_offered or all.any(asked => asked.activity() == activity.id)
  })
}

// The largest comes first. It's empty until some prompt has been answered with an activity.
pub fn breakdown(activities: Activities, all: [Asked]) -> List<Slice> {
  claim if has_activity(all) {
    is_permutation(result.map(slice => slice.activity), in_use(activities, all))
  } else {
    result.is_empty()
  }

  claim every slice in result {
    slice.estimate.is_of(all, slice.activity.id)
      and WeekPart.of(all, slice.activity.id) == slice.week_part
  }

  var slices = List<Slice>()
  for activity in in_use(activities, all) {
    estimate = Estimate.of(all, activity.id) else continue
    week_part = WeekPart.of(all, activity.id) else panic("some prompt has been answered")
    answers = all.count(asked => asked.activity() == activity.id)
    slices.push(Slice { activity, estimate, week_part, answers })
  }

  slices.sort_by(slice => -slice.estimate.tally.named)
  slices
}
