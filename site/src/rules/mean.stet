// The weighted mean of several people's shares. Their fractions have no small common denominator,
// and floats would round some halves the wrong way, so it's worked out in big integers.
import big { Integer }
import ./tally { Percent, is_nearest }

// One person's fraction, which counts in proportion to `week`.
pub data Term { week: Int, part: Int, whole: Int }
  where week > 0 and 0 <= part <= whole and whole > 0

// Rounds to the nearest, and a half goes up.
pub fn mean_percent(terms: [Term]) -> Percent {
  require not terms.is_empty()

  claim is_mean_of(result, terms)

  var top = Integer.from_int(0), bottom = Integer.from_int(1)
  for done, term in terms {
    invariant top.value() == numerator(terms[..done])
    invariant bottom.value() == denominator(terms[..done])

    top = top.mul_int(term.whole).add(bottom.mul_int(term.week * term.part))
    bottom = bottom.mul_int(term.whole)
  }

  whole = bottom.mul_int(terms.sum(term => term.week))
  division = top.mul_int(200).add(whole).div_rem_floor(whole.mul_int(2))
  division?.quotient.to_int() else panic("a mean of shares is a share")
}

pub spec fn is_mean_of(percent: Int, terms: [Term]) -> Bool {
  is_nearest(percent, numerator(terms), denominator(terms) * terms.sum(term => term.week))
}

// These two are the sum of `week * part / whole` over the terms, as one fraction.
spec fn numerator(terms: [Term]) -> Int {
  last = terms.last() else return 0
  rest = terms[..terms.size - 1]
  numerator(rest) * last.whole + denominator(rest) * (last.week * last.part)
}

spec fn denominator(terms: [Term]) -> Int {
  claim result > 0

  last = terms.last() else return 1
  denominator(terms[..terms.size - 1]) * last.whole
}
