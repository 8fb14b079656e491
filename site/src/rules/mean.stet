// The weighted mean of several people's shares. Their fractions have no small common denominator,
// and floats would round some halves the wrong way, so it's worked out in big integers.
import big { Integer }
import ./tally { Percent, is_nearest }

// One person's fraction, which counts in proportion to `week`.
pub data Term { week: Int, part: Int, whole: Int }

pub fn Term.is_sound(self) -> Bool { @week > 0 and @whole > 0 and 0 <= @part <= @whole }

pub spec fn Term.has(self, week: Int, part: Int, whole: Int) -> Bool {
  @week == week and @part == part and @whole == whole
}

// Rounds to the nearest, and a half goes up.
pub fn mean_percent(terms: [Term]) -> Percent {
  require not terms.is_empty()
  require every term in terms { term.is_sound() }

  claim is_mean_of(result, terms)

  var top = Integer.from_int(0), bottom = Integer.from_int(1)
  for done, term in terms {
    invariant top.value() == numerator(terms[..done])
    invariant bottom.value() == denominator(terms[..done])

    top = top.mul_int(term.whole).add(bottom.mul_int(term.week * term.part))
    bottom = bottom.mul_int(term.whole)
  }

  whole = bottom.mul_int(terms.sum(term => term.week))
  division = top.mul_int(200).add(whole).div_rem_floor(whole.mul_int(2))
  division?.quotient.to_int() else panic("a mean of shares is a share")
}

pub spec fn is_mean_of(percent: Int, terms: [Term]) -> Bool {
  (every term in terms { term.is_sound() })
    and is_nearest(percent, numerator(terms), denominator(terms) * terms.sum(term => term.week))
}

// These two are the sum of `week * part / whole` over the terms, as one fraction.
spec fn numerator(terms: [Term]) -> Int {
  last = terms.last() else return 0
  rest = terms[..terms.size - 1]
  numerator(rest) * last.whole + denominator(rest) * (last.week * last.part)
}

spec fn denominator(terms: [Term]) -> Int {
  claim if every term in terms { term.is_sound() } { result > 0 }

  last = terms.last() else return 1
  denominator(terms[..terms.size - 1]) * last.whole
}

// It's the same week and the same fraction, from however many answers.
pub spec fn Term.is_like(self, other: Term) -> Bool {
  @week == other.week and @part * other.whole == other.part * @whole
}

pub proof fn like_terms_have_one_mean(before: [Term], after: [Term], first: Int, second: Int) {
  require before.size == after.size
  require every i in 0..before.size { before[i].is_like(after[i]) }
  require is_mean_of(first, before), is_mean_of(second, after)

  claim first == second

  like_terms_have_one_sum(before, after)
  prove before.sum(term => term.week) == after.sum(term => term.week)
  equal_fractions_round_alike(
    first,
    second,
    numerator(before),
    denominator(before),
    numerator(after),
    denominator(after),
    before.sum(term => term.week),
  )
}

proof fn like_terms_have_one_sum(before: [Term], after: [Term]) {
  require before.size == after.size
  require every i in 0..before.size { before[i].is_like(after[i]) }

  claim numerator(before) * denominator(after) == numerator(after) * denominator(before)

  if before.size > 0 {
    like_terms_have_one_sum(before[..before.size - 1], after[..after.size - 1])
  }
}

proof fn equal_fractions_round_alike(
  first: Int,
  second: Int,
  top: Int,
  bottom: Int,
  other_top: Int,
  other_bottom: Int,
  weeks: Int,
) {
  require bottom > 0, other_bottom > 0, top * other_bottom == other_top * bottom
  require is_nearest(first, top, bottom * weeks),
    is_nearest(second, other_top, other_bottom * weeks)

  claim first == second
}
