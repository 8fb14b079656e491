// Which prompts need an answer, and what a tap on the card does. A prompt whose status is :waiting
// needs one unless it has been set aside, by "Can't remember" or by being put off. Both of those
// are kept here, and neither is saved, so a reload or another tab shows every prompt.
import locale
import widgets/toasts
import ./commands
import ./own
import ./rules/asked { Asked }
import ./rules/prompt { Reply }
import ./rules/put_off { PutOff }
import ./state

pub type Tap = reply(Reply) | cant_remember | ask_later

// The moments that someone has said they can't remember. Their prompts will close as missed. This
// goes by the moment and not by a prompt's key, since two prompts at one moment ask the same thing.
var forgotten = Set<Moment>()

// The example has its own, since it goes by its own clock.
var own_put_off = PutOff()
var example_put_off = PutOff()

// These three are for the diary that's on show.
pub live put_off = if state.is_example { @example_put_off } else { @own_put_off }
pub live needing_answer = state.all_asked.filter(asked => needs_answer(asked, @put_off))

// The newest is on the card, since it may still be answered on time.
pub live current = @needing_answer.last()

// These two are for one's own diary, even while the example is on show.
pub live own_needing_answer = own.all_asked.filter(asked => needs_answer(asked, @own_put_off))
pub live own_next_return = @own_put_off.next_return()

fn needs_answer(asked: Asked, put_off: PutOff) -> Bool {
  asked.status is :waiting
    and not @forgotten.has(asked.prompt.at)
    and put_off.back_at(asked) is none
}

pub fn is_set_aside(asked: Asked) -> Bool {
  asked.status is :waiting and not needs_answer(asked, @put_off)
}

// An earlier prompt may take this one's place, and the pause keeps a double tap off it.
pub action respond(tap: Tap) {
  skip if running

  asked = @current else return
  match tap {
    :reply(given) => record(asked, given)
    :cant_remember => @forgotten.add(asked.prompt.at)
    :ask_later => ask_later(asked)
  }

  await sleep(600ms)
}

fn record(asked: Asked, given: Reply) {
  time = locale.moment_time(asked.prompt.at)
  commands.answer(asked, given) catch _ {
    toasts.show("The prompt from {time} has closed.", kind: :warning)
    return
  }

  if own.is_saved() {
    toasts.show("Noted for {time}.", kind: :success, duration: 3s)
  }
}

fn ask_later(asked: Asked) {
  claim never uses Storage.set

  is_put_off = if state.is_example {
    @example_put_off.add(asked, state.now)
  } else {
    own.read_clock()
    @own_put_off.add(asked, own.now)
  }

  if not is_put_off {
    time = locale.moment_time(asked.prompt.at)
    toasts.show("It's too late to put off the prompt from {time}.", kind: :warning)
  }
}

// The prompt needs an answer again, whichever way it was set aside.
pub fn take_up(asked: Asked, is_in_example: Bool = false) {
  @forgotten.swap_remove(asked.prompt.at)
  if is_in_example { @example_put_off.cancel(asked) } else { @own_put_off.cancel(asked) }
}

// Returns the prompts of one's own that were put off until now.
pub fn bring_back() -> List<Asked> { @own_put_off.bring_back(own.all_asked, own.now) }

// Only this moves the example's clock, so it's what brings the example's prompts back.
pub fn skip_example_ahead() { state.skip_example_ahead(edit @example_put_off) }

task forget_closed_example {
  run while not state.is_example

  @example_put_off = PutOff()
}
