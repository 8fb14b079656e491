// Every change that someone can make to the diary that's on show.
import time { Date }
import ./rules/asked { Asked }
import ./rules/diary { Note }
import ./rules/prompt { ActivityId, Reply }
import ./rules/question { Question }
import ./rules/schedule { Schedule, moment_on }
import ./state

pub fn answer(asked: Asked, reply: Reply) {
  state.change((edit open, moment) => open.answer(asked.date, asked.index, reply, moment))
}

pub fn withdraw(asked: Asked) {
  state.change((edit open, moment) => open.withdraw(asked.date, asked.index, moment))
}

// A prompt that has been answered meanwhile keeps its answer.
pub fn mark_away(missed: [Asked]) {
  state.change((edit open, moment) => {
    for asked in missed {
      open.answer(asked.date, asked.index, :not_at_work, moment) catch _ { continue }
    }
  })
}

pub fn volunteer(activity: ActivityId, text: Str) {
  state.change((edit open, moment) => open.volunteer(activity, text, moment))
}

pub fn remove_note(note: Note) { state.change((edit open, _) => open.remove_note(note)) }

pub fn keep_question(question: Question) {
  state.change((edit open, _) => open.keep_question(question))
}

pub fn drop_question(question: Question) {
  state.change((edit open, _) => open.drop_question(question))
}

pub fn set_schedule(schedule: Schedule) {
  state.change((edit open, moment) => open.set_schedule(schedule, moment))
}

pub fn pause_until(date: Date) {
  state.change((edit open, _) => open.resume_at(moment_on(date, 0)))
}

pub fn resume() { state.change((edit open, moment) => open.resume_at(moment)) }

pub fn add_activity(name: Str) {
  state.change((edit open, moment) => open.add_activity(name, moment))
}

pub fn rename_activity(id: ActivityId, name: Str) {
  state.change((edit open, _) => open.rename_activity(id, name))
}

pub fn set_offered(id: ActivityId, is_offered: Bool) {
  state.change((edit open, moment) => open.set_offered(id, is_offered, moment))
}
