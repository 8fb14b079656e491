// The expected figures were worked out separately, in Python, from method 4 of Newcombe (1998).
import ./notation { days_of, one_day }

fn spread_in(all: [Asked], activity: ActivityId = 0) -> Spread {
  Spread.of(all, activity) else panic("nothing was answered")
}

test "with equal weights, the margin reaches the far end of Wilson's interval" {
  // The intervals are 17.75% to 33.89%, and 0% to 14.13%.
  expect spread_in(days_of(30, "0111")).margin(usual_width).is_near(0.08885, 0.0001)
  expect spread_in(days_of(5, "111111")).margin(usual_width).is_near(0.14132, 0.0001)
}

test "a single answer settles almost nothing" {
  expect in_points(spread_in(one_day("0")).margin(usual_width)) == 95
}

test "only answers that name an activity narrow the margin" {
  expect spread_in(days_of(10, "01x-?")).effective_answers().is_near(20.0, 1e-9)
  expect Spread.of(one_day("x-?"), 0) is none
}

test "fourteen answers of very unequal weight are worth fewer than seven" {
  expect spread_in(one_day("000000000000") + one_day("11"))
    .effective_answers()
    .is_near(6.857, 0.001)
}

test "an activity that was only seen on a lightly sampled day gets a wider margin" {
  // Kish's formula alone would give 90.75.
  all = one_day("01") + days_of(10, "111111111111")
  expect spread_in(all).effective_answers().is_near(22.82, 0.01)
}

test "a forecast matches what those answers then give" {
  forecast = spread_in(days_of(10, "0111")).with_more(40.0, 60.0)
  actual = spread_in(days_of(10, "0111") + days_of(5, "00111111"))
  expect forecast.margin(usual_width).is_near(actual.margin(usual_width), 1e-12)
}

test "the width grows with the number of figures" {
  expect width_for(1).is_near(usual_width, 1e-6)
  expect width_for(8).is_near(2.734369, 1e-6)
}

test "when two activities fill the day, their difference is twice as unsure as either" {
  all = days_of(25, "0011")
  (first, second) = (spread_in(all), spread_in(all, activity: 1))
  expect margin_between(first, second).is_near(2.0 * 0.10098, 0.0001)
  expect margin_across(first, second, usual_width).is_near(1.41421 * 0.10098, 0.0001)
}
