// A diary that asks what you're doing at random moments, and estimates where your week goes.
import router
import site
import widgets/dialog
import widgets/shortcuts
import widgets/toasts
import ./answering
import ./chime
import ./device_clock { DeviceClock, SystemClock }
import ./own
import ./rules/diary { Diary }
import ./rules/prompt { Reply }
import ./screens/frame { Frame, Screen }
import ./screens/welcome { Welcome }
import ./speaker { BrowserSpeaker, Speaker }
import ./state
import ./timekeeping  // Its tasks start with the page.

const config = site.Config { base: "./" }

with DeviceClock = SystemClock {}
with Speaker = BrowserSpeaker {}

// A saved diary is only replaced or erased after a yes.
claim before own.overwrite(_) { dialog.confirm returned true }

// Nothing goes around that, or around the diary's own methods, to write to the browser's storage.
claim never uses Storage.set except [
  own.overwrite,
  own.adopt,
  own.change,
  own.draw_due_days,
  own.retry_saves,
  own.change_team,
  chime.set,
]

// Nobody is told that a change went well unless it was saved.
claim before toasts.show(_, kind, _) { kind is not :success or own.is_saved() returned true }

view Page() {
  var listener = shortcuts.Listener()

  // The screen is in the query string, so that the page works from any folder of plain files.
  live screen = Screen.from_name(router.query("screen") else "") else Screen.today
  live commands = if state.diary is some(open) and answering.current is not none {
    reply_keys(open)
  } else {
    []
  }

  // A key that's held down would go on to answer the prompts that are waiting behind this one.
  fn press(key: KeyEvent) {
    if not key.repeat and @listener.press(key, @commands) is some(reply) {
      answering.respond(:reply(reply))
    }
  }

  <div on.keydown={press(event)}>
    if own.has_save_failed {
      <p class="alert danger unsaved" role="alert">
        "This browser couldn't save your latest change. Its storage may be full or turned off, so download a backup from Settings."
      </p>
    }
    if state.diary is some(open) {
      <Frame diary={open} screen={@screen}/>
    } else {
      <Welcome/>
    }
    <toasts.ToastList/>
    <dialog.ConfirmDialog/>
  </div>
}

fn reply_keys(open: Diary) -> List<shortcuts.Command<Reply>> {
  var commands = List<shortcuts.Command<Reply>>()
  commands.push(shortcuts.Command { id: :not_at_work, label: "Not at work", keys: "0" })
  for position, activity in open.activities.offered() {
    commands.push(shortcuts.Command {
      id: :doing(activity.id),
      label: activity.name,
      keys: "{position + 1}",
    })
  }

  commands
}
