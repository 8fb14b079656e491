// How fast answers can be expected to come in.
import ./asked { Asked, without_days_off }
import ./schedule { Schedule }

pub data Pace { answers_a_day: F64, minutes_each: F64 }

// Takes it that as many of a working day's prompts will be missed, or find the person away from
// work, as have so far. One that's still waiting could go any way, so it says nothing yet.
pub fn Pace.of(schedule: Schedule, all: [Asked]) -> Pace {
  named = all.count(asked => asked.activity() is not none)
  decided = without_days_off(all).count(asked => asked.status is not :waiting)
  answer_rate = if named == 0 { 1.0 } else { F64(named) / F64(decided) }
  Pace {
    answers_a_day: F64(schedule.prompts) * answer_rate,
    minutes_each: F64(schedule.minutes_a_day()) / F64(schedule.prompts),
  }
}
