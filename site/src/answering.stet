// Which prompt is on show, and what a tap on it does.
import locale
import widgets/toasts
import ./rules/asked { Asked }
import ./rules/prompt { Reply }
import ./state

// The prompts that someone has said they can't remember. They'll close as missed.
var set_aside = Set<Text>()

pub live waiting =
  state.all_asked.filter(asked => { asked.status is :waiting and not @set_aside.has(asked.id()) })

// The newest comes first, since it may still be answered on time.
pub live current = @waiting.last()

// An earlier prompt may take this one's place, and the pause keeps a double tap off it.
pub action reply(given: Reply?) {
  skip if running

  asked = @current else return
  if given is some(chosen) { record(asked, chosen) } else { @set_aside.add(asked.id()) }
  await sleep(600ms)
}

fn record(asked: Asked, given: Reply) {
  time = locale.moment_time(asked.prompt.at)
  state.answer(asked, given) catch _ {
    toasts.show("The prompt from {time} has closed.", kind: :warning)
    return
  }

  toasts.show("Noted for {time}.", kind: :success, duration: 3s)
}
