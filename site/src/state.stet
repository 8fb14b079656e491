// The diary and the team that are open, the time, and every way to change them.
import storage
import time { Date }
import widgets/toasts
import ./alerts
import ./device_clock { DeviceClock }
import ./rules/asked { Asked, asked_by }
import ./rules/diary { Diary, Note }
import ./rules/example { Example }
import ./rules/prompt { ActivityId, Reply }
import ./rules/put_off { PutOff }
import ./rules/question { Question }
import ./rules/schedule { Schedule, date_at, moment_on }
import ./rules/team { Team }
import ./saving { saver }

const tick_length = 30s

live saved = storage.slot<Diary?>("diary", none, shows_notice: false)
live saved_team = storage.slot("team", Team(), shows_notice: false)

live diary_saver =
  saver<Diary?>(@saved, "diary", none, on.loss: report_loss("diary", "answers, notes and settings"))

live team_saver = saver(@saved_team, "team", Team(), on.loss: report_loss("team", "files"))

pub var real_now = DeviceClock.now()

// While this is open, the screens show and change it, and the saved diary keeps time behind it.
var example: Example? = none

// It isn't saved, so a reload or another tab shows every prompt.
pub var own_put_off = PutOff()

pub live own_diary = @saved.value
pub live diary = if @example is some(open) { some(open.diary) } else { @own_diary }
pub live now = @example?.now else @real_now
pub live is_example = @example is not none
pub live today = date_at(@now)
pub live own_asked = if @own_diary is some(own) { asked_by(own.days, @real_now) } else { [] }

pub live all_asked = if @example is some(open) {
  asked_by(open.diary.days, open.now)
} else {
  @own_asked
}

pub live put_off = if @example is some(open) { open.put_off } else { @own_put_off }

pub live is_unreadable = @saved.is_unreadable
pub live has_save_failed = @saved.has_failed

pub live team = if @example is some(open) { open.team } else { @saved_team.value }
pub live is_team_unreadable = not @is_example and @saved_team.is_unreadable
pub live has_team_save_failed = not @is_example and @saved_team.has_failed

// It's a function so that app.stet's claim can require a call of it.
pub fn is_saved() -> Bool { not @has_save_failed }

// It stays until it's dismissed, since this tab may be out of sight.
fn report_loss(whole: Str, parts: Str) {
  toasts.show(
    "What this tab couldn't save was lost, since another tab has changed the {whole} meanwhile. Check your latest {parts}.",
    kind: :error,
    duration: 0s,
  )
}

task keep_time {
  restart on @saved.value

  loop {
    catch_up()
    next_tick = @real_now + tick_length
    next_prompt = @saved.value?.next_prompt(@real_now) else next_tick
    next_return = @own_put_off.next_return() else next_tick
    await sleep(min(min(next_prompt, next_return), next_tick) - @real_now)
  }
}

// A browser holds back the timers of a tab that's hidden or asleep.
task catch_up_on_return {
  loop {
    await Window.wait_for(["focus", "visibilitychange"])
    catch_up()
  }
}

fn catch_up() {
  moment = DeviceClock.now()
  asked_before = @own_asked.size
  @real_now = moment
  @diary_saver.retry()
  @team_saver.retry()
  if @saved.value is some(own) and not own.shifts_due(moment).is_empty() {
    @diary_saver.refresh(it => if edit it is some(latest) { latest.catch_up(moment) })
  }

  // A tab that was frozen may not have heard of an answer, and mustn't call for that prompt.
  is_return_due = @own_put_off.next_return() is some(due) and due <= moment
  if is_return_due or @own_asked.size != asked_before { @saved.read_again() }
  for asked in @own_put_off.bring_back(@own_asked, moment) { alerts.call_again(asked) }
}

// The days that are due are drawn first, so that a change can't reach back over them. They're those
// of the newest saved diary, which this tab may not have heard of.
fn change<E>(make_change: pure fn(edit Diary, Moment) fails E) {
  if edit @example is some(open) { return make_change(edit open.diary, open.now) }
  moment = DeviceClock.now()
  @real_now = moment
  @diary_saver.change(it => if edit it is some(latest) {
    latest.catch_up(moment)
    make_change(edit latest, moment)
  })
}

// The change is pure, and is given the team alone, so it can't reach the diary.
pub fn change_team<R: Owned>(make_change: pure fn(edit Team) -> R) -> R {
  if edit @example is some(open) { return make_change(edit open.team) }
  @team_saver.change(it => make_change(edit it))
}

// Returns false if it's too late for that.
pub fn ask_later(asked: Asked) -> Bool {
  claim never uses Storage.set

  if edit @example is some(open) { return open.put_off.add(asked, open.now) }
  @real_now = DeviceClock.now()
  @own_put_off.add(asked, @real_now)
}

pub fn ask_now(asked: Asked) {
  if edit @example is some(open) { open.put_off.cancel(asked) } else { ask_own_now(asked) }
}

pub fn ask_own_now(asked: Asked) { @own_put_off.cancel(asked) }

pub fn open_example() { @example = Example() }

pub fn close_example() { @example = none }

pub fn skip_example_ahead() {
  if edit @example is some(open) { open.skip_to_next_prompt() }
}

pub fn start(schedule: Schedule) {
  _ = adopt(Diary(u32(Random.below(1 << 32)), schedule, DeviceClock.now()))
}

// Returns false if there's a diary already, which is kept. Another tab may have just started it.
pub fn adopt(first: Diary) -> Bool {
  @diary_saver.change(it => {
    if it is not none { return false }
    it = copy first
    true
  })
}

pub fn overwrite(replacement: Diary?) { @diary_saver.set(replacement) }

pub fn answer(asked: Asked, reply: Reply) {
  change((edit open, moment) => open.answer(asked.date, asked.index, reply, moment))
}

pub fn withdraw(asked: Asked) {
  change((edit open, moment) => open.withdraw(asked.date, asked.index, moment))
}

// A prompt that has been answered meanwhile keeps its answer.
pub fn mark_away(missed: [Asked]) {
  change((edit open, moment) => {
    for asked in missed {
      open.answer(asked.date, asked.index, :not_at_work, moment) catch _ { continue }
    }
  })
}

pub fn volunteer(activity: ActivityId, text: Str) {
  change((edit open, moment) => open.volunteer(activity, text, moment))
}

pub fn remove_note(note: Note) { change((edit open, _) => open.remove_note(note)) }

pub fn keep_question(question: Question) { change((edit open, _) => open.keep_question(question)) }

pub fn drop_question(question: Question) { change((edit open, _) => open.drop_question(question)) }

pub fn set_schedule(schedule: Schedule) {
  change((edit open, moment) => open.set_schedule(schedule, moment))
}

pub fn pause_until(date: Date) { change((edit open, _) => open.resume_at(moment_on(date, 0))) }

pub fn resume() { change((edit open, moment) => open.resume_at(moment)) }

pub fn add_activity(name: Str) {
  change((edit open, moment) => open.add_activity(name, moment))
}

pub fn rename_activity(id: ActivityId, name: Str) {
  change((edit open, _) => open.rename_activity(id, name))
}

pub fn set_offered(id: ActivityId, is_offered: Bool) {
  change((edit open, moment) => open.set_offered(id, is_offered, moment))
}
