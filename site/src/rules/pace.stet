// How fast answers can be expected to come in.
import ./asked { Asked, is_day_off, without_days_off }
import ./day { Minutes, PromptCount }
import ./schedule { Schedule }

// Of every `out_of` prompts, `named` are expected to name an activity. Only this file can make one,
// so every forecast has a pace that some diary gave.
pub type Pace { prompts: PromptCount, minutes_a_day: Minutes, named: Size, out_of: Size }
  // No forecast counts on more answers than there will be prompts, or on none.
  claim 1 <= @named <= @out_of

// Takes it that as many of a working day's prompts will be missed, or find the person away from
// work, as have so far. One that's still waiting could go any way, so it says nothing yet.
pub fn Pace.of(schedule: Schedule, all: [Asked]) -> Pace {
  spec answers = all.count(asked => asked.activity() is not none)
  spec missed = all.count(asked => asked.status is :missed)
  spec away = all.count(asked => asked.is_away() and not is_day_off(all, asked.date))
  claim result.prompts == schedule.prompts and result.minutes_a_day == schedule.minutes_a_day()
  claim if answers == 0 {
    result.named == result.out_of
  } else {
    result.named == answers and result.out_of == answers + missed + away
  }

  named = all.count(asked => asked.activity() is not none)
  decided = without_days_off(all).count(asked => asked.status is not :waiting)
  prove decided
    == all.count(asked => not is_day_off(all, asked.date) and asked.status is not :waiting)
  proof decided_prompts_add_up(all, all)
  Pace {
    prompts: schedule.prompts,
    minutes_a_day: schedule.minutes_a_day(),
    named: max(named, 1),
    out_of: if named == 0 { 1 } else { decided },
  }
}

pub fn Pace.answers_a_day(self) -> F64 {
  claim (result * F64(@out_of) - F64(@prompts) * F64(@named)).abs() <= 1e-12 * F64(@out_of)

  F64(@prompts) * (F64(@named) / F64(@out_of))
}

// How much working time each answer to come will stand for.
pub fn Pace.minutes_each(self) -> F64 {
  claim (result * F64(@prompts) - F64(@minutes_a_day)).abs() <= 1e-9

  F64(@minutes_a_day) / F64(@prompts)
}

proof fn decided_prompts_add_up(all: [Asked], part: [Asked]) {
  require every asked in part { asked.is_away() or not is_day_off(all, asked.date) }

  claim part.count(asked => not is_day_off(all, asked.date) and asked.status is not :waiting)
    == part.count(asked => asked.activity() is not none)
      + part.count(asked => asked.status is :missed)
      + part.count(asked => asked.is_away() and not is_day_off(all, asked.date))

  if part.size > 0 { decided_prompts_add_up(all, part[1..]) }
}
