// The list of activities that a prompt offers. One is never deleted, since old answers name it.
import json { Json }
import time { Date }
import unicode
import ./prompt { ActivityId }

// Each activity on offer has one of the keys from 1 to 9.
pub const max_offered = 9
pub const min_offered = 2
pub const max_name_length = 30

pub data Activity { key id: ActivityId, name: Text, is_offered: Bool = true }

pub table Problem | message: Str {
  blank           | "Give the activity a name."
  too_long        | "Keep the name to 30 letters, so that it fits on a button."
  taken           | "There's already an activity with that name."
  too_many        | "A prompt has room for nine activities. Retire one first."
  too_few         | "A prompt needs at least two activities to choose from."
}

pub type Activities {
  pub readonly all: List<Activity>,

  // The dates on which an activity joined or left the prompt.
  changes: List<Date> = [],
}
  claim every position, activity in @all { activity.id == position }
  claim min_offered <= @all.count(activity => activity.is_offered) <= max_offered
  claim every method { @all.size >= old @all.size }

pub Activities is Json

pub fn Activities.usual() -> Activities {
  Activities {
    all: [
      Activity { id: 0, name: "Analysis" },
      Activity { id: 1, name: "Data cleaning" },
      Activity { id: 2, name: "Writing up" },
      Activity { id: 3, name: "Meetings" },
      Activity { id: 4, name: "Email and admin" },
      Activity { id: 5, name: "Enquiries" },
      Activity { id: 6, name: "Break" },
      Activity { id: 7, name: "Something else" },
    ],
  }
}

pub fn Activities.offered(self) -> List<Activity> {
  // There's always a choice, and a key for each.
  claim 2 <= result.size <= 9

  @all.filter(activity => activity.is_offered)
}

pub fn Activities.name(self, id: ActivityId) -> Str { @all[id].name }

// A new choice on the prompt draws answers from the others, though the work may be just the same.
pub fn Activities.changed_during(self, first: Date, last: Date) -> Bool {
  @changes.any(date => first <= date <= last)
}

// Whether it's a name that may be given, to an activity or to a person.
pub fn is_tidy_name(name: Str) -> Bool {
  unicode.trim(name) == name and 1 <= name.char_count() <= max_name_length
}

pub fn Activities.add(edit self, name: Str, today: Date) {
  tidy_name = @checked_name(name, none)
  if @offered().size >= max_offered { fail Problem.too_many }
  @all.push(Activity { id: @all.size, name: tidy_name })
  @changes.push(today)
}

pub fn Activities.rename(edit self, id: ActivityId, name: Str) {
  @all[id].name = @checked_name(name, id)
}

pub fn Activities.set_offered(edit self, id: ActivityId, is_offered: Bool, today: Date) {
  if @all[id].is_offered == is_offered { return }
  if is_offered and @offered().size >= max_offered { fail Problem.too_many }
  if not is_offered and @offered().size <= min_offered { fail Problem.too_few }
  @all[id].is_offered = is_offered
  @changes.push(today)
}

fn Activities.checked_name(self, typed: Str, owner: ActivityId?) -> Text {
  name = unicode.trim(typed)
  if name.is_empty() { fail Problem.blank }
  if name.char_count() > max_name_length { fail Problem.too_long }
  name_key = unicode.name_key(name)
  if @all.any(other => other.id != owner and unicode.name_key(other.name) == name_key) {
    fail Problem.taken
  }

  name
}
