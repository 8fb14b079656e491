// The switch for the chime, and getting the browser to let it play.
import storage
import ./own
import ./speaker { Sound, Speaker }

live switch = storage.slot("chime", true)
var latest_sound = Sound.ready

pub live is_on = @switch.value
live needs_sound = @is_on and own.diary is not none

// It's only anything but ready if there's a chime to miss.
pub live sound = if @needs_sound { @latest_sound } else { Sound.ready }

pub fn play_if_on() {
  if @is_on { Speaker.play() }
}

pub fn set(is_on: Bool) {
  @switch.set(is_on)
  if is_on { play_sample() }
}

action play_sample() {
  restart if running

  _ = await Speaker.wake()
  Speaker.play()
}

task follow_sound {
  run while @needs_sound

  loop {
    @latest_sound = Speaker.sound()
    if await Speaker.wait_for_change() is :steady { return }
  }
}

// This waits for the end of a click, or the notice would go and move a button from under it.
task wake_on_click {
  run while @sound is :held_back

  loop {
    await Window.wait_for(["click", "keydown"])
    wake_speaker()
  }
}

action wake_speaker() {
  restart if running

  _ = await Speaker.wake()
  @latest_sound = Speaker.sound()
}
