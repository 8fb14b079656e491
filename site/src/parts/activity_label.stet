import ../rules/activities { Activity }
import ../rules/prompt { ActivityId }

// style.css has this many colors.
const tints = 10

pub fn tint_of(id: ActivityId) -> Int { id % tints }

pub view ActivityLabel(activity: Activity) {
  <span class="activity">
    <span class="dot tint-{tint_of(activity.id)}"></span>
    {activity.name}
  </span>
}
