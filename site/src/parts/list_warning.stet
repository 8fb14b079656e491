import time { Date }
import ../rules/activities { Activities }

// Goes beside any comparison of the days from `first` to `last`.
pub view ListWarning(activities: Activities, first: Date, last: Date) {
  if activities.changed_during(first, last) { <ListChanged whose="Your"/> }
}

pub view ListChanged(whose: Str) {
  <p class="alert warning">
    "{whose} list of activities changed in this time. That can move a share even when the work is the same."
  </p>
}
