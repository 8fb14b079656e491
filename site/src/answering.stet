// Which prompt is on show, and what a tap on it does.
import locale
import widgets/toasts
import ./own
import ./rules/asked { Asked }
import ./rules/prompt { Reply }
import ./rules/put_off { PutOff }
import ./state

pub type Tap = reply(Reply) | cant_remember | ask_later

// The moments that someone has said they can't remember. Their prompts will close as missed. This
// goes by the moment and not by a prompt's key, since two prompts at one moment ask the same thing.
var set_aside = Set<Moment>()

pub live waiting = state.all_asked.filter(asked => needs_answer(asked, state.put_off))

// The newest comes first, since it may still be answered on time.
pub live current = @waiting.last()

// An earlier prompt may take this one's place, and the pause keeps a double tap off it.
pub action respond(tap: Tap) {
  skip if running

  asked = @current else return
  match tap {
    :reply(given) => record(asked, given)
    :cant_remember => @set_aside.add(asked.prompt.at)
    :ask_later => ask_later(asked)
  }

  await sleep(600ms)
}

fn record(asked: Asked, given: Reply) {
  time = locale.moment_time(asked.prompt.at)
  state.answer(asked, given) catch _ {
    toasts.show("The prompt from {time} has closed.", kind: :warning)
    return
  }

  if own.is_saved() {
    toasts.show("Noted for {time}.", kind: :success, duration: 3s)
  }
}

fn ask_later(asked: Asked) {
  if not state.ask_later(asked) {
    time = locale.moment_time(asked.prompt.at)
    toasts.show("It's too late to put off the prompt from {time}.", kind: :warning)
  }
}

pub fn needs_answer(asked: Asked, put_off: PutOff) -> Bool {
  asked.status is :waiting
    and not @set_aside.has(asked.prompt.at)
    and put_off.back_at(asked) is none
}

pub fn can_take_up(asked: Asked) -> Bool {
  asked.status is :waiting and not needs_answer(asked, state.put_off)
}

pub fn take_up(asked: Asked) {
  @set_aside.swap_remove(asked.prompt.at)
  state.ask_now(asked)
}

// For a prompt of one's own that has just come. A fast clock may have shown it once already.
pub fn start_afresh(asked: Asked) {
  @set_aside.swap_remove(asked.prompt.at)
  state.ask_own_now(asked)
}
