// All that the screens say about changes to the list of activities.
import time { Date }
import ../rules/activities { Activities, Activity }
import ../rules/asked { Asked }
import ../rules/offered { Basis, was_always_offered }

// Goes beside any comparison of one's own days from `first` to `last`.
pub view ComparisonWarning(activities: Activities, first: Date, last: Date) {
  if activities.changed_during(first, last) { <ChangeAlert whose="Your"/> }
}

// Goes beside a comparison of the team's months.
pub view TeamComparisonWarning(has_list_changed: Bool) {
  if has_list_changed { <ChangeAlert whose="Someone's"/> }
}

// An older diary doesn't say which activity a change was to, so any figure from `all` may be out.
pub view OlderDiaryWarning(activities: Activities, all: [Asked], last: Date) {
  if all.first() is some(first) and activities.has_unnamed_change(first.date, last) {
    <ChangeAlert whose="Your"/>
  }
}

view ChangeAlert(whose: Str) {
  <p class="alert warning">
    "{whose} list of activities changed in this time. That can move a share even when the work is the same."
  </p>
}

// Goes above Week's table, whose shares count every prompt.
pub view LowShareWarning(in_table: [Activity], all: [Asked], activities: Activities) {
  live names = in_table
    .filter(activity => not was_always_offered(activities, activity.id, all))
    .map(activity => activity.name)

  if @names.last() is some(last) {
    <p class="alert warning">
      if @names.size == 1 {
        "{last} wasn't on offer for all of these prompts, so its share may be too low."
      } else {
        "{@names[..@names.size - 1].join(", ")} and {last} weren't on offer for all of these prompts, so their shares may be too low."
      }
    </p>
  }
}

// Goes under a question's answer, to say why it has no forecast or leaves prompts out.
pub view QuestionNotes(basis: Basis, activities: Activities) {
  if retired_text(basis.retired) is some(text) { <p class="muted">{text}</p> }
  if basis.left_out > 0 {
    count = basis.prompts.size
    names = basis.not_always_offered.map(id => activities.name(id))
    both = if names.size > 1 { "both " } else { "" }
    <p class="muted">
      "{count.with_noun("prompt counts", "prompts count")}, out of {(count + basis.left_out).with_commas()}, since the others didn't offer {both}{names.join(" and ")}."
    </p>
  }
}

fn retired_text(retired: [Activity]) -> Text? {
  names = retired.map(activity => activity.name)
  if names.is_empty() { return none }
  (verb, pronoun) = if names.size == 1 { ("is", "it") } else { ("are", "them") }
  "{names.join(" and ")} {verb} retired, so there's no forecast. No new prompt will offer {pronoun}."
}
