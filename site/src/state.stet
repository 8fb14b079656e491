// The diary and the team that are open, the time, and every way to change them.
import time { Date }
import ./own
import ./rules/asked { Asked, asked_by }
import ./rules/diary { Diary, Note }
import ./rules/example { Example }
import ./rules/prompt { ActivityId, Reply }
import ./rules/put_off { PutOff }
import ./rules/question { Question }
import ./rules/schedule { Schedule, date_at, moment_on }
import ./rules/team { Team }

// While this is open, the screens show and change it, and the saved diary keeps time behind it.
var example: Example? = none

pub live diary = if @example is some(open) { some(open.diary) } else { own.diary }
pub live now = @example?.now else own.now
pub live is_example = @example is not none
pub live today = date_at(@now)

pub live all_asked = if @example is some(open) {
  asked_by(open.diary.days, open.now)
} else {
  own.all_asked
}

pub live team = if @example is some(open) { open.team } else { own.team }
pub live is_team_unreadable = not @is_example and own.is_team_unreadable
pub live has_team_save_failed = not @is_example and own.has_team_save_failed

fn change<E>(make_change: pure fn(edit Diary, Moment) fails E) {
  if edit @example is some(open) { return make_change(edit open.diary, open.now) }
  own.change(make_change)
}

// The change is pure, and is given the team alone, so it can't reach the diary.
pub fn change_team<R: Owned>(make_change: pure fn(edit Team) -> R) -> R {
  if edit @example is some(open) { return make_change(edit open.team) }
  own.change_team(make_change)
}

pub fn open_example() { @example = Example() }

pub fn close_example() { @example = none }

pub fn skip_example_ahead(edit put_off: PutOff) {
  if edit @example is some(open) { open.skip_to_next_prompt(edit put_off) }
}

pub fn answer(asked: Asked, reply: Reply) {
  change((edit open, moment) => open.answer(asked.date, asked.index, reply, moment))
}

pub fn withdraw(asked: Asked) {
  change((edit open, moment) => open.withdraw(asked.date, asked.index, moment))
}

// A prompt that has been answered meanwhile keeps its answer.
pub fn mark_away(missed: [Asked]) {
  change((edit open, moment) => {
    for asked in missed {
      open.answer(asked.date, asked.index, :not_at_work, moment) catch _ { continue }
    }
  })
}

pub fn volunteer(activity: ActivityId, text: Str) {
  change((edit open, moment) => open.volunteer(activity, text, moment))
}

pub fn remove_note(note: Note) { change((edit open, _) => open.remove_note(note)) }

pub fn keep_question(question: Question) { change((edit open, _) => open.keep_question(question)) }

pub fn drop_question(question: Question) { change((edit open, _) => open.drop_question(question)) }

pub fn set_schedule(schedule: Schedule) {
  change((edit open, moment) => open.set_schedule(schedule, moment))
}

pub fn pause_until(date: Date) { change((edit open, _) => open.resume_at(moment_on(date, 0))) }

pub fn resume() { change((edit open, moment) => open.resume_at(moment)) }

pub fn add_activity(name: Str) {
  change((edit open, moment) => open.add_activity(name, moment))
}

pub fn rename_activity(id: ActivityId, name: Str) {
  change((edit open, _) => open.rename_activity(id, name))
}

pub fn set_offered(id: ActivityId, is_offered: Bool) {
  change((edit open, moment) => open.set_offered(id, is_offered, moment))
}
