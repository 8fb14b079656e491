// Which prompt is on show, and what a tap on it does.
import locale
import widgets/toasts
import ./rules/asked { Asked }
import ./rules/prompt { Reply }
import ./state

// The moments that someone has said they can't remember. Their prompts will close as missed.
var set_aside = Set<Moment>()

pub live waiting = state.all_asked.filter(needs_answer)

// The newest comes first, since it may still be answered on time.
pub live current = @waiting.last()

// An earlier prompt may take this one's place, and the pause keeps a double tap off it.
pub action reply(given: Reply?) {
  skip if running

  asked = @current else return
  if given is some(chosen) { record(asked, chosen) } else { @set_aside.add(asked.prompt.at) }
  await sleep(600ms)
}

fn record(asked: Asked, given: Reply) {
  time = locale.moment_time(asked.prompt.at)
  state.answer(asked, given) catch _ {
    toasts.show("The prompt from {time} has closed.", kind: :warning)
    return
  }

  if state.is_saved() {
    toasts.show("Noted for {time}.", kind: :success, duration: 3s)
  }
}

pub fn needs_answer(asked: Asked) -> Bool { asked.status is :waiting and not is_set_aside(asked) }

pub fn is_set_aside(asked: Asked) -> Bool {
  asked.status is :waiting and @set_aside.has(asked.prompt.at)
}

pub fn take_up(asked: Asked) { @set_aside.swap_remove(asked.prompt.at) }
