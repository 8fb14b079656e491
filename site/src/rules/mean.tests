import ./tally { percent_of }

test "a longer week counts for more, and more answers don't" {
  ann = Term { week: 2400, part: 1, whole: 2 }
  expect mean_percent([ann, Term { week: 1200, part: 0, whole: each(1, 1_000_000) }]) == 33
}

test "shares aren't rounded before their mean is" {
  // Rounded first, 0.5% and 0.4% would be 1 and 0, whose mean would round up.
  expect mean_percent([5, 4].map(part => Term { week: 60, part, whole: 1000 })) == 0
}

test "an exact half goes up and a hair less goes down, with fifty people and no common denominator" {
  // Each pair's shares add up to 29%, so the mean is 14.5%.
  var terms = List<Term>()
  for pair in 0..25 {
    scale = 12_000_001 + 2 * pair
    terms.push(Term { week: 2400 + pair, part: pair + 1, whole: 100 * scale })
    terms.push(Term { week: 2400 + pair, part: 29 * scale - pair - 1, whole: 100 * scale })
  }

  expect mean_percent(terms) == 15
  terms[0].part -= 1
  expect mean_percent(terms) == 14
}

test "one person's mean is their own share" (week: u16, named: u32, other: u32) {
  whole = Int(named) + other + 1
  expect mean_percent([Term { week: Int(week) + 1, part: named, whole }])
    == percent_of(named, whole)
}
