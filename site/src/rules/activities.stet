// The list of activities that a prompt offers. One is never deleted, since old answers name it.
import json { Json }
import time { Date }
import unicode
import ./prompt { ActivityId }
import ./schedule { date_at }

// Each activity on offer has one of the keys from 1 to 9.
pub const max_offered = 9
pub const min_offered = 2
pub const max_name_length = 30

pub data Activity { key id: ActivityId, name: Text, is_offered: Bool = true }

pub table Problem | message: Str {
  blank           | "Give the activity a name."
  too_long        | "Keep the name to 30 letters, so that it fits on a button."
  taken           | "There's already an activity with that name."
  too_many        | "A prompt has room for nine activities. Retire one first."
  too_few         | "A prompt needs at least two activities to choose from."
}

type Turn = added | retired | brought_back
data Switch { activity: ActivityId, turn: Turn, at: Moment }

pub type Activities {
  pub readonly all: List<Activity>,

  // These two are one history of activities joining and leaving the prompt, with the earliest
  // first. Every change has its date in `changes`. The later ones are also in `switches`, in full,
  // and the earlier ones are unnamed, since an older page saved just their dates:
  //
  //     changes:   Jan 4   Feb 1   Mar 8              Mar 9
  //     switches:                  Break is retired   Training is added
  changes: List<Date> = [],
  switches: List<Switch> = [],
}
  claim every position, activity in @all { activity.id == position }
  claim min_offered <= @all.count(activity => activity.is_offered) <= max_offered
  claim every method { @all.size >= old @all.size }
  claim @switches.size <= @changes.size
  // A new change goes in both lists, so they stay in step.
  claim every method { @unnamed_changes() == (old self).unnamed_changes() }

pub Activities is Json

pub fn Activities.usual() -> Activities {
  Activities {
    all: [
      Activity { id: 0, name: "Analysis" },
      Activity { id: 1, name: "Data cleaning" },
      Activity { id: 2, name: "Writing up" },
      Activity { id: 3, name: "Meetings" },
      Activity { id: 4, name: "Email and admin" },
      Activity { id: 5, name: "Enquiries" },
      Activity { id: 6, name: "Break" },
      Activity { id: 7, name: "Something else" },
    ],
  }
}

pub fn Activities.offered(self) -> List<Activity> {
  // There's always a choice, and a key for each.
  claim 2 <= result.size <= 9

  @all.filter(activity => activity.is_offered)
}

pub fn Activities.name(self, id: ActivityId) -> Str { @all[id].name }

// A new choice on the prompt draws answers from the others, though the work may be just the same.
pub fn Activities.changed_during(self, first: Date, last: Date) -> Bool {
  @changes.any(date => first <= date <= last)
}

// The same, for just the changes that don't say which activity it was.
pub fn Activities.has_unnamed_change(self, first: Date, last: Date) -> Bool {
  @unnamed_changes().any(date => first <= date <= last)
}

// The dates in the history from before its first switch.
fn Activities.unnamed_changes(self) -> [Date] { @changes[..@changes.size - @switches.size] }

// It's only false if the activity is known to have been off the prompt, so a change that doesn't
// name its activity leaves it true.
pub fn Activities.was_offered(self, id: ActivityId, moment: Moment) -> Bool {
  if @switches.last_where(switch => switch.activity == id and switch.at < moment) is some(latest) {
    return latest.turn is not :retired
  }

  not @switches.any(switch => switch.activity == id and switch.turn is :added)
}

// Whether it's a name that may be given, to an activity or to a person.
pub fn is_tidy_name(name: Str) -> Bool {
  unicode.trim(name) == name and 1 <= name.char_count() <= max_name_length
}

pub fn Activities.add(edit self, name: Str, now: Moment) {
  tidy_name = @checked_name(name, none)
  if @offered().size >= max_offered { fail Problem.too_many }
  id = @all.size
  @all.push(Activity { id, name: tidy_name })
  @record(id, :added, now)
}

pub fn Activities.rename(edit self, id: ActivityId, name: Str) {
  @all[id].name = @checked_name(name, id)
}

pub fn Activities.set_offered(edit self, id: ActivityId, is_offered: Bool, now: Moment) {
  if @all[id].is_offered == is_offered { return }
  if is_offered and @offered().size >= max_offered { fail Problem.too_many }
  if not is_offered and @offered().size <= min_offered { fail Problem.too_few }
  @all[id].is_offered = is_offered
  @record(id, if is_offered { :brought_back } else { :retired }, now)
}

fn Activities.record(edit self, activity: ActivityId, turn: Turn, now: Moment) {
  @changes.push(date_at(now))
  @switches.push(Switch { activity, turn, at: now })
}

fn Activities.checked_name(self, typed: Str, owner: ActivityId?) -> Text {
  name = unicode.trim(typed)
  if name.is_empty() { fail Problem.blank }
  if name.char_count() > max_name_length { fail Problem.too_long }
  name_key = unicode.name_key(name)
  if @all.any(other => other.id != owner and unicode.name_key(other.name) == name_key) {
    fail Problem.taken
  }

  name
}
