import messages

with Intl = messages.English { offset: 0s }

const today = Date { year: 2027, month: 3, day: 10 }
const now = today.start_of_day() + 12h

test "a name has to be new, short and not blank" {
  var activities = Activities.usual()
  expect activities.add("  ", now) fails Problem.blank
  expect activities.add(" MEETINGS ", now) fails Problem.taken
  expect activities.add("é".repeat(31), now) fails Problem.too_long
  expect activities.rename(0, "break") fails Problem.taken
  activities.rename(0, " ANALYSIS ")
  activities.add("é".repeat(30), now)
  expect activities.name(0) == "ANALYSIS" and activities.all.size == 9
}

test "a prompt offers from two to nine activities" {
  var activities = Activities.usual()
  activities.add("Training", now)
  expect activities.add("Travel", now) fails Problem.too_many
  activities.set_offered(0, false, now)
  activities.add("Travel", now)
  expect activities.set_offered(0, true, now) fails Problem.too_many
  for id in 1..8 { activities.set_offered(id, false, now) }
  expect activities.set_offered(8, false, now) fails Problem.too_few
  expect activities.offered().map(activity => activity.name) == ["Training", "Travel"]
}

test "a change to what's offered is remembered, and a new name isn't" {
  var activities = Activities.usual()
  activities.rename(3, "Calls")
  expect not activities.changed_during(today, today)
  activities.set_offered(3, false, now)
  expect activities.changed_during(today, today)
  expect not activities.changed_during(today.with_day(11), today.with_day(31))
}

type Toggled = Int where 0 <= it <= 9
type Edit = add | toggle(Toggled) | rename(Toggled)
type Edits = List<Edit> where it.size <= 20

test "the list can say what it offered at any time" (edits: Edits) {
  var activities = Activities.usual()
  var lists = List<List<ActivityId>>()
  for hour, step in edits {
    at = now + 1h * hour
    {
      match step {
        :add => activities.add("Added at {hour}", at)
        :toggle(id) => if activities.all.get(id) is some(found) {
          activities.set_offered(found.id, not found.is_offered, at)
        }
        :rename(id) => if id < activities.all.size { activities.rename(id, "Named at {hour}") }
      }
    } catch _ {}

    lists.push(activities.offered().map(activity => activity.id))
  }

  loaded = json.try_decode<Activities>(json.encode(activities)) else panic("it was refused")
  ids = loaded.all.map(activity => activity.id)
  expect ids.filter(id => loaded.was_offered(id, now)) == [0, 1, 2, 3, 4, 5, 6, 7]
  for hour, list in lists {
    expect ids.filter(id => loaded.was_offered(id, now + 1h * hour + 1m)) == list
  }

  expect not loaded.has_unnamed_change(today, today.with_day(31))
}

test "a change that an older page saved stays unnamed, beside later ones" {
  older = json.encode(Activities.usual())
    .replace(`"Meetings","is_offered":true`, `"Meetings","is_offered":false`)
    .replace(`"changes":[],"switches":[]`, `"changes":["2027-03-02"]`)
  var activities = json.try_decode<Activities>(older) else panic("it was refused")
  activities.set_offered(3, true, now)
  activities.set_offered(3, false, now + 1h)
  expect [-1m, 1m, 61m].map(later => activities.was_offered(3, now + later)) == [true, true, false]
  expect activities.has_unnamed_change(today.with_day(2), today.with_day(2))
  expect not activities.has_unnamed_change(today.with_day(3), today)
}
