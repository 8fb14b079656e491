// Gets someone's attention when their own diary has a prompt, since its tab is seldom in front.
import browser
import locale
import storage
import ./answering
import ./device_clock { DeviceClock }
import ./own
import ./parts/wording { prompt_text }
import ./rules/asked { Asked }
import ./rules/calls { Calls }
import ./speaker { Sound, Speaker }
import ./state

pub type Permission = not_asked | granted | blocked | unsupported

live chime = storage.slot("chime", true)

pub var permission = current_permission()

var calls = Calls(DeviceClock.now())

pub live is_chime_on = @chime.value

live needs_sound = @is_chime_on and own.diary is not none
var latest_sound = Sound.ready

// It's only anything but ready if there's a chime to miss.
pub live sound = if @needs_sound { @latest_sound } else { Sound.ready }

// The person's own prompts that need an answer, even while the example is on show.
live waiting = own.all_asked.filter(asked => answering.needs_answer(asked, state.own_put_off))

pub live calling = @waiting.last()?.prompt.at

task announce {
  restart on own.now, own.all_asked

  for asked in @calls.take_due(own.all_asked, own.now) {
    answering.start_afresh(asked)
    call(asked)
  }
}

// The notification lasts while its prompt needs an answer, until another takes over the title.
action call(asked: Asked) {
  overlap if running

  if @is_chime_on { Speaker.play() }
  notification = notify(asked.prompt.at, "prompt-{asked.id()}-{asked.prompt.at.ms()}") else return
  newest = @calling
  _ = await race(
    () => await focus_on_click(notification),
    () => await until @calling != newest or not @waiting.has(asked),
  )
  notification.close()
}

// Each prompt that comes back has a notification of its own, so that it takes no other's place.
pub action call_again(back: Asked) {
  overlap if running

  if @is_chime_on { Speaker.play() }

  // Another tab may still show the first notification, and one with its tag would come silently.
  notification = notify(back.prompt.at, "again-{back.id()}-{DeviceClock.now().ms()}") else return
  _ = await race(() => await focus_on_click(notification), () => await until not @waiting.has(back))
  notification.close()
}

fn focus_on_click(notification: Notification) {
  _ = await notification.next_click()
  window.focus()
}

// Someone may change their mind in the browser's own settings.
task follow_permission {
  loop {
    await Window.wait_for(["focus"])
    @permission = current_permission()
  }
}

fn notify(at: Moment, tag: Str) -> Notification? {
  if current_permission() is not :granted { return none }

  // A phone's browser refuses this. The tag keeps two open tabs from showing one each.
  Notification(
    prompt_text(at, own.now),
    body: "Chance picked {locale.moment_time(at)}.",
    require_interaction: true,
    tag: tag,
  ) catch _ {
    return none
  }
}

pub action ask_permission() {
  skip if running

  _ = await Notification.request_permission() catch _ { return }
  @permission = current_permission()
}

fn current_permission() -> Permission {
  if not window.supports("Notification") { return :unsupported }
  match Notification.permission {
    :granted => :granted
    :denied => :blocked
    else => :not_asked
  }
}

pub fn set_chime(is_on: Bool) {
  @chime.set(is_on)
  if is_on { play_sample() }
}

action play_sample() {
  restart if running

  _ = await Speaker.wake()
  Speaker.play()
}

task follow_sound {
  run while @needs_sound

  loop {
    @latest_sound = Speaker.sound()
    if await Speaker.wait_for_change() is :steady { return }
  }
}

// This waits for the end of a click, or the notice would go and move a button from under it.
task wake_on_click {
  run while @sound is :held_back

  loop {
    await Window.wait_for(["click", "keydown"])
    wake_speaker()
  }
}

action wake_speaker() {
  restart if running

  _ = await Speaker.wake()
  @latest_sound = Speaker.sound()
}
