// The sound of the chime. It's behind a port so that a test can listen.
import browser

// A browser holds sound back until the page has had a click or a key press.
pub type Sound = ready | held_back | unsupported

pub port Speaker {
  sound() -> Sound

  // Asks for sound, and waits until it's ready. That may be never, unless there has been a click.
  wake() within forever -> done

  // Waits until `sound` may have changed, unless it can't do so by itself.
  wait_for_change() within forever -> changed | steady

  play()
}

pub data BrowserSpeaker {}

pub BrowserSpeaker is Speaker {
  fn sound(self) -> Sound {
    audio = open_audio() else return :unsupported
    if audio.state is :running { :ready } else { :held_back }
  }

  fn wake(self) -> Speaker.wake {
    if open_audio() is some(audio) {
      await audio.resume() catch _ { return :done }
    }

    :done
  }

  fn wait_for_change(self) -> Speaker.wait_for_change {
    audio = open_audio() else return :steady
    _ = await audio.next_statechange()
    :changed
  }

  // Notes that were held back would sound at the next click, which may be the prompt's answer.
  fn play(self) {
    if open_audio() is some(audio) and audio.state is :running {
      play_note(audio, 659.25, 0.0)
      play_note(audio, 880.0, 0.16)
    }
  }
}

// Every chime uses this one, since some browsers want a click for each that's made.
var opened: AudioContext? = none

fn open_audio() -> AudioContext? {
  if @opened is none and window.supports("AudioContext") { @opened = AudioContext() }
  @opened
}

fn play_note(audio: AudioContext, frequency: F64, delay: F64) {
  start = audio.current_time + delay
  tone = OscillatorNode(audio, frequency: frequency, type: :sine)
  volume = GainNode(audio)
  volume.gain.set_value_at_time(0.18, start)
  volume.gain.exponential_ramp_to_value_at_time(0.001, start + 1.1)
  tone.connect(volume)
  volume.connect(audio.destination)
  tone.start(start)
  tone.stop(start + 1.1)
}
