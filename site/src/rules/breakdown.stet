// Every activity's share of one period.
import ./activities { Activities, Activity }
import ./asked { Asked }
import ./estimate { Estimate }

pub data Slice { activity: Activity, estimate: Estimate, answers: Size }

// The activities that are worth a row: those on offer, and retired ones that these answers name.
pub fn in_use(activities: Activities, all: [Asked]) -> List<Activity> {
  activities.all.filter(activity => {
    activity.is_offered or all.any(asked => asked.activity() == activity.id)
  })
}

// The largest comes first. It's empty until some prompt has been answered with an activity.
pub fn breakdown(activities: Activities, all: [Asked]) -> List<Slice> {
  var slices = List<Slice>()
  for activity in in_use(activities, all) {
    estimate = Estimate.of(all, activity.id) else continue
    answers = all.count(asked => asked.activity() == activity.id)
    slices.push(Slice { activity, estimate, answers })
  }

  slices.sort_by(slice => -slice.estimate.tally.named)
  slices
}
