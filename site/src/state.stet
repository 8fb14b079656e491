// What the screens show and change. That's the example while it's open, and otherwise one's own.
import ./own
import ./rules/asked { Asked, asked_by }
import ./rules/diary { Diary }
import ./rules/example { Example }
import ./rules/put_off { PutOff }
import ./rules/schedule { date_at }
import ./rules/team { Team }

data Shown {
  diary: Diary?,
  now: Moment,
  all_asked: List<Asked>,
  team: Team,
  is_team_unreadable: Bool = false,
  has_team_save_failed: Bool = false,
}

var example: Example? = none

live shown = if @example is some(open) {
  Shown {
    diary: open.diary,
    now: open.now,
    all_asked: asked_by(open.diary.days, open.now),
    team: open.team,
  }
} else {
  Shown {
    diary: own.diary,
    now: own.now,
    all_asked: own.all_asked,
    team: own.team,
    is_team_unreadable: own.is_team_unreadable,
    has_team_save_failed: own.has_team_save_failed,
  }
}

pub live is_example = @example is not none

// Each is a value of its own, so that a view that doesn't read the time isn't drawn at every tick.
pub live diary = @shown.diary
pub live now = @shown.now
pub live today = date_at(@now)
pub live all_asked = @shown.all_asked
pub live team = @shown.team
pub live is_team_unreadable = @shown.is_team_unreadable
pub live has_team_save_failed = @shown.has_team_save_failed

pub fn change<E>(make_change: pure fn(edit Diary, Moment) fails E) {
  if edit @example is some(open) { return make_change(edit open.diary, open.now) }
  own.change(make_change)
}

// The change is pure, and is given the team alone, so it can't reach the diary.
pub fn change_team<R: Owned>(make_change: pure fn(edit Team) -> R) -> R {
  if edit @example is some(open) { return make_change(edit open.team) }
  own.change_team(make_change)
}

pub fn open_example() { @example = Example() }

pub fn close_example() { @example = none }

pub fn skip_example_ahead(edit put_off: PutOff) {
  if edit @example is some(open) { open.skip_to_next_prompt(edit put_off) }
}
