const today = Date { year: 2027, month: 3, day: 10 }

test "a name has to be new, short and not blank" {
  var activities = Activities.usual()
  expect activities.add("  ", today) fails Problem.blank
  expect activities.add(" MEETINGS ", today) fails Problem.taken
  expect activities.add("é".repeat(31), today) fails Problem.too_long
  expect activities.rename(0, "break") fails Problem.taken
  activities.rename(0, " ANALYSIS ")
  activities.add("é".repeat(30), today)
  expect activities.name(0) == "ANALYSIS" and activities.all.size == 9
}

test "a prompt offers from two to nine activities" {
  var activities = Activities.usual()
  activities.add("Training", today)
  expect activities.add("Travel", today) fails Problem.too_many
  activities.set_offered(0, false, today)
  activities.add("Travel", today)
  expect activities.set_offered(0, true, today) fails Problem.too_many
  for id in 1..8 { activities.set_offered(id, false, today) }
  expect activities.set_offered(8, false, today) fails Problem.too_few
  expect activities.offered().map(activity => activity.name) == ["Training", "Travel"]
}

test "a change to what's offered is remembered, and a new name isn't" {
  var activities = Activities.usual()
  activities.rename(3, "Calls")
  expect not activities.changed_during(today, today)
  activities.set_offered(3, false, today)
  expect activities.changed_during(today, today)
  expect not activities.changed_during(today.with_day(11), today.with_day(31))
}
