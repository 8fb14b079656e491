// The prompts that have come so far, as one flat list. Every count and estimate starts from here,
// and this file is given the drawn days and nothing else, so a volunteered note can't get in.
import time { Date, YearMonth }
import ./day { Day, parts_per_minute }
import ./prompt { ActivityId, Prompt, Status }

// Only this file can make one, or alter it. `index` is the prompt's place in its day.
pub type Asked {
  pub readonly date: Date,
  pub readonly index: Size,
  pub readonly prompt: Prompt,
  pub readonly weight: Size,
  pub readonly status: Status,
}
  claim @weight > 0
  // Its status agrees with its answer, so none is both answered and missed.
  claim match delay_of(@prompt) {
    some(delay) => @status == if delay <= 5m { :answered } else { :late }
    none => @status is :waiting | :missed
  }

spec fn delay_of(prompt: Prompt) -> Duration? {
  if prompt.answer is some(given) { given.at - prompt.at } else { none }
}

// Tells a prompt from every other, whatever becomes of it. It takes all three parts, since two
// prompts can share a moment, and a restored diary can have another moment in the same place.
pub data PromptKey { date: Date, index: Size, at: Moment }

pub fn Asked.key(self) -> PromptKey { PromptKey { date: @date, index: @index, at: @prompt.at } }

// The activity that the answer named, if there was one.
pub fn Asked.activity(self) -> ActivityId? {
  claim every id: ActivityId { (result == id) == (@prompt.answer?.reply == :doing(id)) }

  if @prompt.answer?.reply is some(:doing(id)) { id } else { none }
}

pub fn Asked.is_away(self) -> Bool {
  claim result == (@prompt.answer is not none and @activity() is none)

  @prompt.answer?.reply is some(:not_at_work)
}

pub fn Asked.minutes(self) -> F64 { F64(@weight) / F64(parts_per_minute) }

fn asked_on(date: Date, day: Day, now: Moment) -> List<Asked> {
  claim result.size == day.prompts.count(prompt => has_come(prompt, now))
  claim every asked in result { is_from(asked, day, now) and asked.date == date }
  claim lists_all(result, date, day, now)

  var found = List<Asked>()
  for index, prompt in day.prompts {
    status = prompt.status(now)
    if status is not :upcoming {
      found.push(Asked { date, index, prompt, weight: day.weight(), status })
    }
  }

  found
}

// The earliest comes first.
pub fn asked_by(days: Map<Date, Day>, now: Moment) -> List<Asked> {
  claim result.size == days.values().sum(day => day.prompts.count(prompt => has_come(prompt, now)))
  claim every asked in result {
    days.get(asked.date) is some(day) and is_from(asked, day, now)
  }

  claim every date, day in days { lists_all(result, date, day, now) }
  claim every i in 1..result.size { result[i - 1].prompt.at <= result[i].prompt.at }

  var found = List<Asked>()
  for date, day in days { found.append(asked_on(date, day, now)) }
  found.sort_by(asked => asked.prompt.at)
  found
}

// A prompt with an answer has come, even if the clock has been put back since.
spec fn has_come(prompt: Prompt, now: Moment) -> Bool {
  prompt.at <= now or prompt.answer is not none
}

spec fn lists_all(all: [Asked], date: Date, day: Day, now: Moment) -> Bool {
  every index, prompt in day.prompts {
    not has_come(prompt, now) or any asked in all { asked.date == date and asked.index == index }
  }
}

spec fn is_from(asked: Asked, day: Day, now: Moment) -> Bool {
  day.prompts.get(asked.index) == asked.prompt
    and asked.weight == day.weight()
    and asked.status == asked.prompt.status(now)
    and asked.status is not :upcoming
}

// Every prompt that has come on that date was answered "Not at work".
pub spec fn is_day_off(all: [Asked], date: Date) -> Bool {
  every asked in all { asked.date != date or asked.is_away() }
}

// What the list would be if the days off had been paused.
pub fn without_days_off(all: [Asked]) -> List<Asked> {
  claim result == all.filter(asked => not is_day_off(all, asked.date))

  var worked = Set<Date>()
  for at, asked in all {
    invariant every date: Date { worked.has(date) == not is_day_off(all[..at], date) }

    if not asked.is_away() { worked.add(asked.date) }
  }

  all.filter(asked => worked.has(asked.date))
}

pub fn in_month(all: [Asked], month: YearMonth) -> List<Asked> {
  claim result
    == all.filter(asked => asked.date.year == month.year and asked.date.month == month.month)

  all.filter(asked => asked.date.year_month() == month)
}

pub fn after_month(all: [Asked], month: YearMonth) -> List<Asked> {
  claim result
    == all.filter(asked => (asked.date.year, asked.date.month) > (month.year, month.month))

  all.filter(asked => asked.date > month.last_day())
}

// The months that have had a prompt, with the earliest first.
pub fn months_of(all: [Asked]) -> List<YearMonth> {
  claim every month: YearMonth {
    result.has(month) == any asked in all { asked.date.year_month() == month }
  }

  var months = List<YearMonth>()
  for asked in all {
    if not months.has(asked.date.year_month()) { months.push(asked.date.year_month()) }
  }

  months
}

pub data Response { answered: Size, late: Size, missed: Size, waiting: Size }

pub fn Response.of(all: [Asked]) -> Response {
  claim result.answered == all.count(asked => delay_of(asked.prompt) is some(delay) and delay <= 5m)
  claim result.late == all.count(asked => delay_of(asked.prompt) is some(delay) and delay > 5m)
  claim result.missed == all.count(asked => asked.status is :missed)
  claim result.waiting == all.count(asked => asked.status is :waiting)
  claim result.total() == all.size

  // No prompt without an answer is passed off as one that had one.
  claim result.missed + result.waiting == all.count(asked => asked.prompt.answer is none)

  Response {
    answered: all.count(asked => asked.status is :answered),
    late: all.count(asked => asked.status is :late),
    missed: all.count(asked => asked.status is :missed),
    waiting: all.count(asked => asked.status is :waiting),
  }
}

pub fn Response.total(self) -> Int { @answered + @late + @missed + @waiting }
