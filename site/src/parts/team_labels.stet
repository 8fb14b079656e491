// What both of Team's tables say about who and what is in them.
import locale
import unicode
import ../rules/activities { Activities, Activity }
import ../rules/prompt { ActivityId }
import ../rules/team_file { TeamFile }
import ../rules/team_totals { Headcount, TeamActivity }

// A color goes with an id. One's own activities keep theirs, and the team's others come after.
pub type Palette { ids: Map<Text, ActivityId> }

pub fn Palette.new(own: Activities, files: [TeamFile]) -> Palette {
  theirs = files.flat_map(file => file.activities.map(listed => listed.name))
  var ids = Map<Text, ActivityId>()
  for name in own.all.map(activity => activity.name) + theirs {
    next = ids.size
    _ = ids.get_or_insert(unicode.name_key(name), next)
  }

  Palette { ids }
}

pub fn Palette.label(self, activity: TeamActivity) -> Activity {
  Activity { id: @ids[activity.name_key], name: activity.name }
}

pub view WhoCounts(headcount: Headcount) {
  <p class="headcount">
    "{headcount.counted} of {(headcount.counted + headcount.left_out.size).with_noun("person", "people")}."
    if not headcount.left_out.is_empty() { " Not counted: {headcount.left_out.join(", ")}." }
  </p>
}

pub view Uncommon(activities: [TeamActivity]) {
  live names = uncommon_names(activities)

  if not @names.is_empty() {
    <p class="uncommon">"Not on everyone's list: {@names.join(", ")}."</p>
  }
}

fn uncommon_names(activities: [TeamActivity]) -> List<Text> {
  var names = activities.filter(activity => not activity.is_common).map(activity => activity.name)
  locale.sort_by(edit names, name => name)
  names
}
