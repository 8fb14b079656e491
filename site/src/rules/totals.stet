// One person's month as sums. They're enough for its shares and margins, and keep no day or time.
import time { YearMonth }
import ./asked { Asked, Response, in_month }
import ./day { max_prompts, parts_per_minute }
import ./tally { time_missed, time_on, weight_of }

// The least and the most time that one prompt can stand for.
const lightest = parts_per_minute / max_prompts
const heaviest = 25 * 60 * parts_per_minute

// The lists have an entry for each activity: its answers' weights added up, and their squares.
pub data Totals {
  month: YearMonth,
  weights: List<Int>,
  squares: List<Int>,
  missed_weight: Int,
  answered: Int,
  late: Int,
  missed: Int,
}

pub fn Totals.of(all: [Asked], month: YearMonth, activities: Size) -> Totals {
  spec prompts = in_month(all, month)
  claim result.month == month and result.weights.size == activities
  claim every id in 0..activities { result.weights[id] == time_on(prompts, id) }
  claim result.squares.size == activities and every id in 0..activities {
    result.squares[id]
      == prompts.sum(asked => if asked.activity() == id { asked.weight * asked.weight } else { 0 })
  }

  claim result.missed_weight == time_missed(prompts)
  claim result.answered == Response.of(prompts).answered
  claim result.late == Response.of(prompts).late
  claim result.missed == Response.of(prompts).missed

  found = in_month(all, month)
  response = Response.of(found)
  Totals {
    month,
    weights: List.filled_by(activities, id => weight_of(found, asked => asked.activity() == id)),
    squares: List.filled_by(activities, id => {
      found.sum(asked => if asked.activity() == id { Int(asked.weight) * asked.weight } else { 0 })
    }),
    missed_weight: weight_of(found, asked => asked.status is :missed),
    answered: response.answered,
    late: response.late,
    missed: response.missed,
  }
}

// Whether a month could have these totals, with an activity named on at least `least_days` days.
// They may come from anywhere, so each number is bounded before it's used.
pub fn Totals.is_possible(self, activities: Size, least_days: Int) -> Bool {
  claim never panics

  days = @month.last_day().day
  (most_prompts, most_weight) = (days * max_prompts, days * heaviest)
  @weights.size == activities
    and @squares.size == activities
    and [@answered, @late, @missed].all(count => 0 <= count <= most_prompts)
    and least_days <= @answered + @late <= most_prompts - @missed
    and @missed * lightest <= @missed_weight <= @missed * heaviest
    and @weights.all(weight => 0 <= weight <= most_weight)
    and 0 < @weights.sum(weight => i128(weight)) <= most_weight - @missed_weight
    and @has_answers_for_its_sums()
}

// Weights are spread over the fewest answers when they're all equal, so an activity's two sums say
// how many it must have had. Otherwise a file could narrow the team's margins with made-up squares.
fn Totals.has_answers_for_its_sums(self) -> Bool {
  var left = i128(@answered) + @late
  for id, weight in @weights {
    (sum, squares) = (i128(weight), i128(@squares.get(id) else return false))
    if not sum * lightest <= squares <= sum * min(sum, heaviest) { return false }
    if squares > 0 { left -= (sum * sum + squares - 1) / squares }
    if left < 0 { return false }
  }

  true
}
