// A made-up statistician's autumn, for looking around before there's anything of one's own. It's
// kept by the same rules as a real diary, on a clock of its own.
import random { Rng }
import time { Date, YearMonth }
import ./asked { asked_by }
import ./diary { Diary }
import ./example_team { example_team }
import ./prompt { Reply }
import ./put_off { PutOff }
import ./question { Question }
import ./schedule { Schedule, moment_on, office_hours }
import ./team { Team }

const seed = 11
const first_day = Date { year: 2026, month: 9, day: 1 }
const last_day = Date { year: 2026, month: 11, day: 26 }
const sick_day = Date { year: 2026, month: 9, day: 17 }

pub data Example { diary: Diary, now: Moment, team: Team }

// It opens on the last afternoon, with a prompt waiting.
pub fn Example.new() -> Example {
  var diary = Diary(seed, office_hours, moment_on(first_day, 0))
  var rng = random.new(seed)
  for date in first_day.through(last_day) {
    diary.set_schedule(Schedule { ..office_hours, prompts: prompts_on(date) }, moment_on(date, 0))
    diary.catch_up(moment_on(date, 9))
    work(edit diary, date, edit rng)
  }

  diary.volunteer(3, "The board meeting overran again", moment_on(last_day.with_day(19), 16))
  diary.volunteer(2, "First draft of the bulletin is done", moment_on(last_day, 11))
  diary.keep_question(Question { activity: 0, test: :outweighs(2) })
  diary.keep_question(Question { activity: 3, test: :known_within(3) })
  diary.keep_question(Question {
    activity: 2,
    test: :changed_since(YearMonth { year: 2026, month: 10 }),
  })

  var example = Example { diary, now: moment_on(last_day, 14), team: example_team() }
  var put_off = PutOff()
  example.skip_to_next_prompt(edit put_off)
  example
}

// It stops early for a prompt that was put off, if that would be missed without ever being seen.
pub fn Example.skip_to_next_prompt(edit self, edit put_off: PutOff) {
  var ahead = copy @diary
  if ahead.next_prompt(@now) is none and ahead.next_start(@now) is some(start) {
    ahead.catch_up(start)
  }

  next = ahead.next_prompt(@now) else @now
  if put_off.first_return_missed_by(next) is some(back) {
    @now = back
  } else {
    @diary = ahead
    @now = next
  }

  _ = put_off.bring_back(asked_by(@diary.days, @now), @now)
}

// She sampled more heavily while the survey returns were coming in.
fn prompts_on(date: Date) -> Int {
  if date.month == 9 { 5 } else if date.month == 10 and 5 <= date.day <= 16 { 12 } else { 8 }
}

// Answers most of a day's prompts, and some of them late.
fn work(edit diary: Diary, date: Date, edit rng: Rng) {
  day = copy diary.days.get(date) else return
  for index, prompt in day.prompts {
    if prompt.at > moment_on(last_day, 14) or (rng.chance(0.04) and date != sick_day) { continue }
    hour = 9 + (prompt.at - day.start) / 1h
    id = rng.weighted(mix(date, hour)) else panic("every mix has some weight")
    reply: Reply = if date == sick_day { :not_at_work } else { :doing(Size(id)) }
    delay = if date == sick_day {
      24h
    } else if rng.chance(if id == 3 { 0.4 } else { 0.06 }) {
      25m
    } else {
      40s
    }

    diary.answer(date, index, reply, prompt.at + delay) catch _ { panic("the example was refused") }
  }
}

// How likely each of the usual activities is. October went on cleaning the survey's data, and
// November on writing it up.
fn mix(date: Date, hour: Int) -> [F64; 8] {
  (analysis, cleaning, writing) = match date.month {
    9 => (32.0, 12.0, 6.0)
    10 => (16.0, 48.0, 3.0)
    else => (22.0, 8.0, 38.0)
  }

  meetings = if hour is 10 | 14 { 48.0 } else { 11.0 }
  email = if hour is 9 | 16 { 36.0 } else { 8.0 }
  lunch = if hour == 12 { 90.0 } else { 2.0 }
  [analysis, cleaning, writing, meetings, email, 7.0, lunch, 3.0]
}
