// How fast answers can be expected to come in.
import ./asked { Asked, Response }
import ./schedule { Schedule }

pub data Pace { answers_a_day: F64, minutes_each: F64 }

// Takes it that as many prompts will be missed as have been so far.
pub fn Pace.of(schedule: Schedule, all: [Asked]) -> Pace {
  named = all.count(asked => asked.activity() is not none)
  answer_rate = if named == 0 { 1.0 } else { F64(named) / F64(named + Response.of(all).missed) }
  Pace {
    answers_a_day: F64(schedule.prompts) * answer_rate,
    minutes_each: F64(schedule.minutes_a_day()) / F64(schedule.prompts),
  }
}
