// How a prompt's status and answer are worded, wherever they're shown.
import ../rules/activities { Activities }
import ../rules/asked { Asked }
import ../rules/prompt { Status }
import ./activity_label { ActivityLabel, tint_of }

pub table status_text(status: Status) -> Str {
  :upcoming => "To come"
  :waiting  => "Waiting"
  :answered => "Answered"
  :late     => "Late"
  :missed   => "Missed"
}

pub fn answer_text(asked: Asked, activities: Activities) -> Text {
  if asked.activity() is some(id) { return activities.name(id) }
  if asked.is_away() { "Not at work" } else { "No answer" }
}

pub view StatusBadge(status: Status) {
  <span
    class="badge"
    class.success={status is :answered}
    class.warning={status is :late}
    class.danger={status is :missed}
  >
    {status_text(status)}
  </span>
}

pub view AnswerLabel(asked: Asked, activities: Activities) {
  if asked.activity() is some(id) {
    <ActivityLabel activity={activities.all[id]}/>
  } else {
    <span class="muted">{answer_text(asked, activities)}</span>
  }
}

// A prompt as a mark in a drawing. It's a filled dot if an activity was named, and a ring if not.
pub view Mark(asked: Asked) {
  <span
    class="mark tint-{asked.activity().map(id => tint_of(id)) else -1}"
    data-status={asked.status.name}
    class.away={asked.is_away()}
  ></span>
}
