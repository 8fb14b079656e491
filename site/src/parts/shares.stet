// How the activities' shares of a week are drawn, for one person or for the team.
import ../rules/activities { Activity }
import ./activity_label { tint_of }
import ./interval { IntervalKey }

pub view WeekBar(fractions: [(Activity, F64)]) {
  <div class="week-bar" aria-hidden="true">
    for (activity, fraction) in fractions if fraction > 0.0 key activity.id {
      <span class="tint-{tint_of(activity.id)}" style.flex-grow={fraction.round_to(3) * 100.0}>
        <span>{activity.name}</span>
      </span>
    }
  </div>
}

pub view ShareFigure(percent: Int, margin: Int) {
  <span class="share"><strong>"{percent}%"</strong> " ± {margin}"</span>
}

pub fn range_text(least: Int, most: Int) -> Text {
  if least == most { "{least}%" } else { "{least}–{most}%" }
}

pub view SharesKey() {
  <IntervalKey zero_label="Zero"/>
  <p class="muted">
    "The true share is within the margin about 19 times in 20, if the missed moments were like the rest. “With misses” gives the share if none of them was this activity, and if they all were."
  </p>
}
