// One's own diary and team, as this browser keeps them, and the device's time. They go on behind
// the example. Nothing else writes either of them to storage.
import storage
import widgets/toasts
import ./device_clock { DeviceClock }
import ./rules/asked { asked_by }
import ./rules/diary { Diary }
import ./rules/schedule { Schedule }
import ./rules/team { Team }
import ./saving { saver }

const diary_key = "diary"
const no_diary: Diary? = none

live diary_slot = storage.slot(diary_key, no_diary, shows_notice: false)

live diary_saver = saver(
  @diary_slot,
  diary_key,
  no_diary,
  on.loss: report_loss("diary", "answers, notes and settings"),
)

const team_key = "team"
const no_team = Team()

live team_slot = storage.slot(team_key, no_team, shows_notice: false)
live team_saver = saver(@team_slot, team_key, no_team, on.loss: report_loss("team", "files"))

// The time when the page last read the clock.
pub var now = DeviceClock.now()

pub live diary = @diary_slot.value
pub live all_asked = if @diary is some(found) { asked_by(found.days, @now) } else { [] }
pub live is_unreadable = @diary_slot.is_unreadable
pub live has_save_failed = @diary_slot.has_failed

pub live team = @team_slot.value
pub live is_team_unreadable = @team_slot.is_unreadable
pub live has_team_save_failed = @team_slot.has_failed

// It's a function so that app.stet's claim can require a call of it.
pub fn is_saved() -> Bool { not @has_save_failed }

// It stays until it's dismissed, since this tab may be out of sight.
fn report_loss(whole: Str, parts: Str) {
  toasts.show(
    "What this tab couldn't save was lost, since another tab has changed the {whole} meanwhile. Check your latest {parts}.",
    kind: :error,
    duration: 0s,
  )
}

pub fn read_clock() { @now = DeviceClock.now() }

// A tab that was frozen may not have heard of another's changes.
pub fn read_diary_again() { @diary_slot.read_again() }

pub fn retry_saves() {
  @diary_saver.retry()
  @team_saver.retry()
}

pub fn draw_due_days() {
  moment = @now
  if @diary is some(found) and not found.shifts_due(moment).is_empty() {
    @diary_saver.save_routine_change(it => if edit it is some(latest) { latest.catch_up(moment) })
  }
}

// The days that are due are drawn first, so that a change can't reach back over them. They're those
// of the newest saved diary, which this tab may not have heard of.
pub fn change<E>(make_change: pure fn(edit Diary, Moment) fails E) {
  read_clock()
  moment = @now
  @diary_saver.change(it => if edit it is some(latest) {
    latest.catch_up(moment)
    make_change(edit latest, moment)
  })
}

pub fn change_team<R: Owned>(make_change: pure fn(edit Team) -> R) -> R {
  @team_saver.change(it => make_change(edit it))
}

pub fn start(schedule: Schedule) {
  _ = adopt(Diary(u32(Random.below(1 << 32)), schedule, DeviceClock.now()))
}

// Returns false if there's a diary already, which is kept. Another tab may have just started it.
pub fn adopt(first: Diary) -> Bool {
  @diary_saver.change(it => {
    if it is not none { return false }
    it = copy first
    true
  })
}

pub fn overwrite(replacement: Diary?) { @diary_saver.set(replacement) }
