// Gets a slot going again after a save has failed. Left to itself, it holds on to the change, stops
// following other tabs, and never saves again once one of them has.
import json { Json }
import storage

// Every write to `slot` has to go through this. `on.loss` runs when a change that couldn't be saved
// has given way to another tab's.
//
// Give it the two constants that the slot was made from. A slot doesn't tell its key or default,
// and if it were made here, `stet check` couldn't see the key, and so couldn't guard what's saved.
pub helper saver<T: Json + Equal + Copy + Owned>(
  slot: storage.slot<T>,
  key: Str,
  default: T,
  on.loss,
) {
  // Whether the slot holds an unsaved change that the person made.
  var holds_work = false

  // The saved text that the slot's unsaved value would replace.
  var stored_at_failure: Text? = none

  pub fn change<R: Owned, E>(make_change: pure fn(edit T) -> R fails E) -> R {
    outcome = save_routine_change(make_change)
    @holds_work = slot.has_failed
    outcome
  }

  // This is for a change that any tab would make by itself, and that's no loss if it isn't saved.
  pub fn save_routine_change<R: Owned, E>(make_change: pure fn(edit T) -> R fails E) -> R {
    follow_other_tabs()
    had_failed = slot.has_failed
    outcome = slot.change(make_change)
    if not had_failed { note_failure() }
    if not slot.has_failed { @holds_work = false }
    outcome
  }

  pub fn set(value: T) {
    slot.set(value)
    note_failure()
    @holds_work = slot.has_failed
  }

  // The sooner a change is saved once there's room, the less likely it is to be lost.
  pub fn retry() {
    follow_other_tabs()
    if @holds_work {
      save_routine_change(_ => {})
    }
  }

  fn note_failure() {
    if slot.has_failed { @stored_at_failure = Storage.get(:local, key) }
  }

  // The slot only lets go of its own value if it's set, so this saves the other tab's as it is.
  fn follow_other_tabs() {
    if not slot.has_failed { return }
    stored = Storage.get(:local, key)
    if stored == @stored_at_failure { return }
    theirs = if stored is some(text) { json.try_decode<T>(text) else return } else { default }
    if @holds_work and theirs != slot.value { on.loss() }
    @holds_work = false
    slot.set(theirs)
    note_failure()
  }
}
