// The diary and the team that are open, the time, and every way to change them.
import time { Date }
import ./alerts
import ./own
import ./rules/asked { Asked, asked_by }
import ./rules/diary { Diary, Note }
import ./rules/example { Example }
import ./rules/prompt { ActivityId, Reply }
import ./rules/put_off { PutOff }
import ./rules/question { Question }
import ./rules/schedule { Schedule, date_at, moment_on }
import ./rules/team { Team }

const tick_length = 30s

// While this is open, the screens show and change it, and the saved diary keeps time behind it.
var example: Example? = none

// It isn't saved, so a reload or another tab shows every prompt.
pub var own_put_off = PutOff()

pub live diary = if @example is some(open) { some(open.diary) } else { own.diary }
pub live now = @example?.now else own.now
pub live is_example = @example is not none
pub live today = date_at(@now)

pub live all_asked = if @example is some(open) {
  asked_by(open.diary.days, open.now)
} else {
  own.all_asked
}

pub live put_off = if @example is some(open) { open.put_off } else { @own_put_off }

pub live team = if @example is some(open) { open.team } else { own.team }
pub live is_team_unreadable = not @is_example and own.is_team_unreadable
pub live has_team_save_failed = not @is_example and own.has_team_save_failed

task keep_time {
  restart on own.diary

  loop {
    catch_up()
    next_tick = own.now + tick_length
    next_prompt = own.diary?.next_prompt(own.now) else next_tick
    next_return = @own_put_off.next_return() else next_tick
    await sleep(min(min(next_prompt, next_return), next_tick) - own.now)
  }
}

// A browser holds back the timers of a tab that's hidden or asleep.
task catch_up_on_return {
  loop {
    await Window.wait_for(["focus", "visibilitychange"])
    catch_up()
  }
}

fn catch_up() {
  asked_before = own.all_asked.size
  own.read_clock()
  own.retry_saves()
  own.draw_due_days()

  // A tab that was frozen may not have heard of an answer, and mustn't call for that prompt.
  is_return_due = @own_put_off.next_return() is some(due) and due <= own.now
  if is_return_due or own.all_asked.size != asked_before { own.read_diary_again() }
  for asked in @own_put_off.bring_back(own.all_asked, own.now) { alerts.call_again(asked) }
}

fn change<E>(make_change: pure fn(edit Diary, Moment) fails E) {
  if edit @example is some(open) { return make_change(edit open.diary, open.now) }
  own.change(make_change)
}

// The change is pure, and is given the team alone, so it can't reach the diary.
pub fn change_team<R: Owned>(make_change: pure fn(edit Team) -> R) -> R {
  if edit @example is some(open) { return make_change(edit open.team) }
  own.change_team(make_change)
}

// Returns false if it's too late for that.
pub fn ask_later(asked: Asked) -> Bool {
  claim never uses Storage.set

  if edit @example is some(open) { return open.put_off.add(asked, open.now) }
  own.read_clock()
  @own_put_off.add(asked, own.now)
}

pub fn ask_now(asked: Asked) {
  if edit @example is some(open) { open.put_off.cancel(asked) } else { ask_own_now(asked) }
}

pub fn ask_own_now(asked: Asked) { @own_put_off.cancel(asked) }

pub fn open_example() { @example = Example() }

pub fn close_example() { @example = none }

pub fn skip_example_ahead() {
  if edit @example is some(open) { open.skip_to_next_prompt() }
}

pub fn answer(asked: Asked, reply: Reply) {
  change((edit open, moment) => open.answer(asked.date, asked.index, reply, moment))
}

pub fn withdraw(asked: Asked) {
  change((edit open, moment) => open.withdraw(asked.date, asked.index, moment))
}

// A prompt that has been answered meanwhile keeps its answer.
pub fn mark_away(missed: [Asked]) {
  change((edit open, moment) => {
    for asked in missed {
      open.answer(asked.date, asked.index, :not_at_work, moment) catch _ { continue }
    }
  })
}

pub fn volunteer(activity: ActivityId, text: Str) {
  change((edit open, moment) => open.volunteer(activity, text, moment))
}

pub fn remove_note(note: Note) { change((edit open, _) => open.remove_note(note)) }

pub fn keep_question(question: Question) { change((edit open, _) => open.keep_question(question)) }

pub fn drop_question(question: Question) { change((edit open, _) => open.drop_question(question)) }

pub fn set_schedule(schedule: Schedule) {
  change((edit open, moment) => open.set_schedule(schedule, moment))
}

pub fn pause_until(date: Date) { change((edit open, _) => open.resume_at(moment_on(date, 0))) }

pub fn resume() { change((edit open, moment) => open.resume_at(moment)) }

pub fn add_activity(name: Str) {
  change((edit open, moment) => open.add_activity(name, moment))
}

pub fn rename_activity(id: ActivityId, name: Str) {
  change((edit open, _) => open.rename_activity(id, name))
}

pub fn set_offered(id: ActivityId, is_offered: Bool) {
  change((edit open, moment) => open.set_offered(id, is_offered, moment))
}
