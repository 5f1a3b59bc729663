// Plays notes through the browser's Web Audio.
import browser
import storage
import ./rules/tunes { Note }

// A browser allows sound only after a click or a key press, so call `wake` from one.
pub port Speaker {
  wake()
  play(note: Note)
}

live muted = storage.slot("muted", false)

pub live is_muted = @muted.value

pub fn toggle_mute() { @muted.set(not @is_muted) }

pub fn play(notes: [Note]) {
  if @is_muted { return }
  for note in notes { Speaker.play(note) }
}

var audio: AudioContext? = none

pub data WebAudio {}

pub WebAudio is Speaker {
  fn wake(self) {
    if sound.audio is none and window.supports("AudioContext") { sound.audio = AudioContext() }
  }

  fn play(self, note: Note) {
    if sound.audio is some(context) { play_note(context, note) }
  }
}

fn play_note(context: AudioContext, note: Note) {
  start = context.current_time + note.delay
  end = start + note.length
  tone = match note.voice {
    :soft => OscillatorNode(context, type: :triangle)
    :hollow => OscillatorNode(context, type: :square)
    :harsh => OscillatorNode(context, type: :sawtooth)
  }

  tone.frequency.set_value_at_time(note.from, start)
  tone.frequency.exponential_ramp_to_value_at_time(note.to, end)
  volume = GainNode(context)
  volume.gain.set_value_at_time(note.volume, start)
  volume.gain.exponential_ramp_to_value_at_time(0.001, end)
  tone.connect(volume)
  volume.connect(context.destination)
  tone.start(start)
  tone.stop(end)
}
