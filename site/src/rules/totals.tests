import time
import ./notation { DrawnDay, day_by_day, letters_of, march_1, one_day }

const hour = 60 * parts_per_minute

fn totals_of(days: [Text]) -> Totals { Totals.of(day_by_day(days), march_1.year_month(), 3) }

test "a month's totals weigh each answer by its day, and leave out other months" {
  april = one_day("2222", date: time.Date { ..march_1, month: 4 })
  expect Totals.of(day_by_day(["0011x-00", "01"]) + april, march_1.year_month(), 3) == Totals {
    month: march_1.year_month(),
    weights: [8 * hour, 6 * hour, 0],
    squares: [20 * hour * hour, 18 * hour * hour, 0],
    missed_weight: hour,
    answered: 9,
    late: 0,
    missed: 1,
  }
}

type DrawnMonth = List<DrawnDay> where it.size <= 31

test "any real month's totals are possible, if it has an answer" (month: DrawnMonth) {
  days = month.map(day => letters_of(day))
  answered_days = days.count(day => day.has('0') or day.has('1'))
  expect totals_of(days).is_possible(3, answered_days) == (answered_days > 0)
}

test "the fullest and the emptiest months are possible" {
  expect totals_of(List.filled(31, "012012012012")).is_possible(3, 7)
  for (count, weight) in [(31, heaviest), (1, lightest)] {
    (weights, squares) = ([count * weight, 0, 0], [count * weight * weight, 0, 0])
    expect Totals { ..totals_of(["0"]), weights, squares, answered: count }.is_possible(3, 1)
  }
}

test "totals that no month could have are impossible" {
  real = totals_of(["00112x-0", "00112x-0"])
  expect real.is_possible(3, 2) and not real.is_possible(4, 2) and not real.is_possible(3, 15)
  (weights, squares) = (real.weights, real.squares)
  for forged in [
    Totals { ..real, answered: 11 },
    Totals { ..real, answered: 371 },
    Totals { ..real, answered: 20, late: -1 },
    Totals { ..real, missed: 0 },
    Totals { ..real, missed_weight: 0 },
    Totals { ..real, missed: 40, missed_weight: 31 * heaviest },
    Totals { ..real, weights: [0, 0, 0], squares: [0, 0, 0] },
    Totals { ..real, weights: [weights[0], weights[1], -weights[2]] },
    Totals { ..real, weights: [weights[0], weights[1], 0] },
    Totals { ..real, weights: List.filled(3, Int.max_value()) },
    Totals { ..real, squares: squares[..2] },
    Totals { ..real, squares: [squares[0], squares[1], 0] },
    Totals { ..real, squares: squares.map(sum => sum / 2) },
    Totals { ..real, squares: squares.map(sum => sum * 3) },
  ] {
    expect not forged.is_possible(3, 2)
  }
}

test "no totals make the check itself fail" (totals: Totals, least_days: Int) {
  _ = totals.is_possible(totals.weights.size, least_days)
}
