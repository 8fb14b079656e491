// Everything that the page keeps.
import codec
import json { Json }
import random
import sha256 { sha256 }
import time { Date }
import ./activities { Activities }
import ./day { Day, Minutes, PromptCount, has_same_moments }
import ./prompt { ActivityId, Answer, Prompt, Reply }
import ./question { Question }
import ./schedule { Schedule, Shift, date_at }

// A diary that hasn't been opened for longer than this many days only makes up the latest of them.
const longest_gap = 366

// A new number here would make every diary a stranger to the team that has its file.
const fingerprint_rounds = 200_000

// Something that a person chose to write down. It never enters an estimate.
pub data Note { key id: Int, at: Moment, activity: ActivityId, text: Text }

// The prompt can't take this answer, as when it has closed or was answered in another tab.
pub data Refused {}

pub type Diary {
  // Each date's moments follow from this, so two tabs agree, and a reload can't draw them again.
  seed: u32,
  pub readonly schedule: Schedule,

  // No working time before this is still to be drawn. It's in the future during leave.
  pub readonly since: Moment,
  pub readonly activities: Activities,
  pub readonly days: Map<Date, Day> = Map(),
  pub readonly notes: List<Note> = [],
  pub readonly questions: List<Question> = [],
}
  // No prompt ever leaves the record, however it went.
  claim every method { keeps_moments(old @days, @days) }
  // Only answering a prompt, or taking that back, changes a day that has been drawn.
  claim every method except [answer, withdraw] { keeps_days(old @days, @days) }
  // Only catching up adds a day.
  claim every method except [catch_up, draw] { @days.size == old @days.size }
  // Nothing but new hours or time off changes which days are still to be drawn.
  claim every method except [set_schedule, resume_at] {
    @since == old @since and @schedule == old @schedule
  }
  // A note stays as it was written until it's removed.
  claim every method except [remove_note] {
    every note in old @notes { @notes.has(note) }
  }
  claim every _, day in @days { day.names_only_first(@activities.all.size) }
  claim every note in @notes { note.activity < @activities.all.size }
  claim every question in @questions { question.names_only_first(@activities.all.size) }

pub Diary is Json

spec fn keeps_moments(before: Map<Date, Day>, after: Map<Date, Day>) -> Bool {
  every date, day in before {
    after.get(date) is some(kept) and has_same_moments(day, kept)
  }
}

spec fn keeps_days(before: Map<Date, Day>, after: Map<Date, Day>) -> Bool {
  every date, day in before { after.get(date) == day }
}

spec fn keeps_other_prompts(before: Diary, after: Diary, date: Date, index: Size) -> Bool {
  every other, day in before.days {
    every position, prompt in day.prompts {
      (other == date and position == index) or after.prompt_at(other, position) == prompt
    }
  }
}

spec fn Diary.prompt_at(self, date: Date, index: Size) -> Prompt? {
  (try @days.get(date)).prompts.get(index)
}

pub fn Diary.new(seed: u32, take schedule: Schedule, now: Moment) -> Diary {
  claim result.days.is_empty() and result.since == now

  Diary { seed, schedule, since: now, activities: Activities.usual() }
}

// Tells this diary from others, and is the same in every backup of it, however old. Only the seed
// is that lasting, but it gives away every prompt's time. So it's hashed many times over, which
// makes it costly to try all of the seeds.
pub fn Diary.fingerprint(self) -> Text {
  var digest = sha256("Random Moment diary {@seed}")
  for _ in 0..fingerprint_rounds { digest = sha256(digest) }
  codec.hex(digest[..8])
}

// The working days that have begun and haven't been drawn. That includes those on which the page
// was closed, since their prompts have to be counted as missed.
pub fn Diary.shifts_due(self, now: Moment) -> List<Shift> {
  @due_among(date_at(max(@since, now - 24h * longest_gap)).through(date_at(now)), now)
}

// A shift's hours depend on the device's time zone, so the claims are about the ones that it gave.
fn Diary.due_among(self, dates: [Date], now: Moment) -> List<Shift> {
  claim every date in dates { @days.has(date) or Schedule.shift_on(_, date) called }
  claim every Schedule.shift_on(_, _) returned found {
    if found is some(shift) and @is_due(shift, now) { result.has(shift) }
  }

  claim every shift in result {
    @is_due(shift, now)
      and any Schedule.shift_on(schedule, _) returned found {
        schedule == @schedule and found == shift
      }
  }

  var due = List<Shift>()
  for date in dates {
    if @days.has(date) { continue }
    shift = @schedule.shift_on(date) else continue
    if max(shift.start, @since) > now or shift.end - @since < 1m { continue }

    // Further west, a shift that was over before `since` can seem to end after it.
    if not @days.any((later, day) => later > date and day.start <= now) { due.push(shift) }
  }

  due
}

spec fn Diary.is_due(self, shift: Shift, now: Moment) -> Bool {
  shift.start <= now
    and @since <= now
    and shift.end - @since >= 1m
    and every date, day in @days { date <= shift.date or now < day.start }
}

pub fn Diary.catch_up(edit self, now: Moment) {
  // Every prompt that this adds is new and unanswered.
  claim every date, day in @days {
    (old @days).get(date) == day or every prompt in day.prompts { prompt.answer is none }
  }

  // The past stays as it was, wherever the device is now: no day goes in before one that has begun.
  claim every date, _ in @days {
    (old @days).has(date) or every other, day in old @days { other < date or now < day.start }
  }

  // Each shift that's due gets its day, and there's no other new day.
  claim any Diary.shifts_due(diary, moment) returned shifts {
    identical(diary, old self) and moment == now and has_drawn(old self, self, shifts)
  }

  due = @shifts_due(now)
  for done, shift in due {
    invariant has_drawn(old self, self, due[..done])

    @draw(shift)
  }
}

spec fn has_drawn(before: Diary, after: Diary, due: [Shift]) -> Bool {
  (every shift in due {
    after.days.has(shift.date) or not 1 <= before.minutes_left(shift) <= 25 * 60
  })
    and every date, day in after.days {
      before.days.has(date)
        or any shift in due { shift.date == date and before.is_day_for(shift, day) }
    }
}

spec fn Diary.minutes_left(self, shift: Shift) -> Int {
  (shift.end - max(shift.start, @since)) / 1m
}

// It runs to the end of the shift, and has its share of the prompts, rounded up.
spec fn Diary.is_day_for(self, shift: Shift, day: Day) -> Bool {
  whole_day = (shift.end - shift.start) / 1m
  count = day.prompts.size
  day.is_unanswered()
    and day.minutes == @minutes_left(shift)
    and day.start + 1m * day.minutes == shift.end
    and (count - 1) * whole_day < @schedule.prompts * day.minutes <= count * whole_day
}

// If the diary began partway through the shift, what's left gets its share of the day's prompts.
fn Diary.draw(edit self, shift: Shift) {
  claim identical(self, Diary { ..old self, days: @days })
  claim has_drawn(old self, self, [shift])

  if @days.has(shift.date) { return }
  minutes = Minutes.of((shift.end - max(shift.start, @since)) / 1m) else return
  whole_day = max(minutes, (shift.end - shift.start) / 1m)
  count: PromptCount = (@schedule.prompts * minutes).ceil_div(whole_day)
  var rng = random.stream(@seed, shift.date.day_number())
  @days[shift.date] = Day.draw(shift.end - 1m * minutes, minutes, count, edit rng)
}

// When the next working day that will have prompts begins.
pub fn Diary.next_start(self, now: Moment) -> Moment? {
  first = date_at(max(@since, now))
  first.through(try first.plus_days(7))
    .filter_map(date => @schedule.shift_on(date))
    .first_where(shift => shift.start > now and not @days.has(shift.date))
    .map(shift => shift.start)
}

// The page needs this to wake up on time, and never shows it.
pub fn Diary.next_prompt(self, now: Moment) -> Moment? {
  @days.values().flat_map(day => day.prompts.map(prompt => prompt.at)).filter(at => at > now).min()
}

pub fn Diary.answer(edit self, date: Date, index: Size, reply: Reply, now: Moment) {
  spec is_known = reply is not :doing(id) or id < old @activities.all.size
  spec is_open = (old self).prompt_at(date, index) is some(prompt) and prompt.accepts(reply, now)
  claim succeeds == (is_known and is_open)
  claim if succeeds { @prompt_at(date, index)?.answer == Answer { reply, at: now } }
  claim keeps_other_prompts(old self, self, date, index)
  claim every other, day in old @days { other == date or @days.get(other) == day }
  claim if fails { keeps_days(old @days, @days) }

  // An answer that has been given is never written over, as by a tab that hasn't heard of it.
  claim if (old self).prompt_at(date, index)?.answer is some(given) {
    @prompt_at(date, index)?.answer == given
  }

  if reply is :doing(id) and id >= @activities.all.size { fail Refused {} }
  if edit @days.get(date) is some(day) and day.give(index, reply, now) { return }
  fail Refused {}
}

pub fn Diary.withdraw(edit self, date: Date, index: Size, now: Moment) {
  claim keeps_other_prompts(old self, self, date, index)
  claim if (old self).prompt_at(date, index) is some(prompt) {
    @prompt_at(date, index)?.answer == if prompt.can_withdraw(now) { none } else { prompt.answer }
  }

  if edit @days.get(date) is some(day) { day.withdraw(index, now) }
}

pub fn Diary.volunteer(edit self, activity: ActivityId, text: Str, now: Moment) {
  claim identical(@days, old @days)

  if activity >= @activities.all.size { return }
  id = (@notes.last()?.id else 0) + 1
  @notes.push(Note { id, at: now, activity, text })
}

// An id can be used again, so a tab that's out of date has to name the whole note.
pub fn Diary.remove_note(edit self, shown: Note) {
  claim identical(@days, old @days)
  claim every note in old @notes { @notes.has(note) == (note != shown) }

  @notes.retain(note => note != shown)
}

pub fn Diary.keep_question(edit self, take question: Question) {
  if question.names_only_first(@activities.all.size) and not @questions.has(question) {
    @questions.push(question)
  }
}

pub fn Diary.drop_question(edit self, question: Question) {
  @questions.retain(other => other != question)
}

// A day that has been drawn stays as it is.
pub fn Diary.set_schedule(edit self, take schedule: Schedule, now: Moment) {
  @schedule = schedule
  @since = max(@since, now)
}

// Nothing more is drawn until `moment`.
pub fn Diary.resume_at(edit self, moment: Moment) { @since = moment }

pub fn Diary.add_activity(edit self, name: Str, now: Moment) { @activities.add(name, now) }

pub fn Diary.rename_activity(edit self, id: ActivityId, name: Str) { @activities.rename(id, name) }

pub fn Diary.set_offered(edit self, id: ActivityId, is_offered: Bool, now: Moment) {
  @activities.set_offered(id, is_offered, now)
}
