import messages
import ./notation { days_of, march_1, one_day_week }

with Intl = messages.English { offset: 0s }

fn gaps(earlier: [Asked], later: [Asked]) -> List<Gap> {
  changes(Activities.usual(), one_day_week, earlier, later).map(change => change.gap)
}

test "a difference that just equals the margin isn't announced" {
  expect Gap { points: 9, least: 9, most: 9, margin: 9 }.verdict() == :within_margin
  expect Gap { points: 10, least: 10, most: 10, margin: 9 }.verdict() == :higher
  expect Gap { points: -10, least: -11, most: -9, margin: 9 }.verdict() == :hangs_on_missed
}

test "the same difference is noise after four days, and real after forty" {
  few = gaps(days_of(4, "0111"), days_of(4, "0011"))
  expect few[0].points == 25 and few[0].verdict() == :within_margin

  many = gaps(days_of(40, "0111"), days_of(40, "0011"))
  expect many[0] == Gap { points: 25, least: 25, most: 25, margin: 16 }
  expect many[..3].map(gap => gap.verdict()) == [:higher, :lower, :within_margin]
}

test "a change that missed prompts could explain isn't announced" {
  gap = gaps(days_of(40, "0111x"), days_of(40, "0011"))[0]
  expect gap == Gap { points: 25, least: 10, most: 30, margin: 16 }
  expect gap.verdict() == :hangs_on_missed
}

test "a month with no answers can't be compared" {
  expect gaps(days_of(20, "xxxx"), days_of(20, "0011")) == []
}

test "a retired activity is listed only if these months have it" {
  var activities = Activities.usual()
  for id in [1, 2] {
    activities.set_offered(Size(id), false, march_1.start_of_day())
  }

  listed = changes(activities, one_day_week, days_of(1, "01"), days_of(1, "00"))
    .map(change => change.activity.id)
  expect listed == [0, 1, 3, 4, 5, 6, 7]
}
