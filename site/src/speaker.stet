// The sound of the chime. It's behind a port so that a test can listen.
import browser

pub port Speaker {
  play()
}

pub data BrowserSpeaker {}

pub BrowserSpeaker is Speaker {
  fn play(self) { ring() }
}

// A prompt may come just as another comes back, and each has its chime.
action ring() {
  overlap if running

  if not window.supports("AudioContext") { return }
  audio = AudioContext()
  play_note(audio, 659.25, 0.0)
  play_note(audio, 880.0, 0.16)
  await sleep(2s)
  await audio.close() catch _ { return }
}

fn play_note(audio: AudioContext, frequency: F64, delay: F64) {
  start = audio.current_time + delay
  tone = OscillatorNode(audio, frequency: frequency, type: :sine)
  volume = GainNode(audio)
  volume.gain.set_value_at_time(0.18, start)
  volume.gain.exponential_ramp_to_value_at_time(0.001, start + 1.1)
  tone.connect(volume)
  volume.connect(audio.destination)
  tone.start(start)
  tone.stop(start + 1.1)
}
