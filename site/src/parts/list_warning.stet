import time { Date }
import ../rules/activities { Activities }

// Goes beside any comparison of the days from `first` to `last`.
pub view ListWarning(activities: Activities, first: Date, last: Date) {
  if activities.changed_during(first, last) {
    <p class="alert warning">
      "Your list of activities changed in this time. That can move a share even when the work is the same."
    </p>
  }
}
