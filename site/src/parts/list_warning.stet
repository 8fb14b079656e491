import time { Date }
import ../rules/activities { Activities }
import ../rules/asked { Asked }

// Goes beside any comparison of the days from `first` to `last`.
pub view ListWarning(activities: Activities, first: Date, last: Date) {
  if activities.changed_during(first, last) { <ListChanged whose="Your"/> }
}

// An older diary doesn't say which activity a change was to, so any figure from `all` may be out.
pub view UnnamedChangeWarning(activities: Activities, all: [Asked], last: Date) {
  if all.first() is some(first) and activities.has_unnamed_change(first.date, last) {
    <ListChanged whose="Your"/>
  }
}

pub view ListChanged(whose: Str) {
  <p class="alert warning">
    "{whose} list of activities changed in this time. That can move a share even when the work is the same."
  </p>
}
