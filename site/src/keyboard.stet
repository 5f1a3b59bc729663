// The keys: those that are held to ride, and the shortcuts that are pressed once.
import widgets/shortcuts { Command }
import ./controls { control_for }
import ./game
import ./sound

pub type Shortcut = pause | restart | mute

pub live commands: List<Command<Shortcut>> = if game.phase == :title {
  []
} else {
  [
    Command { id: :pause, label: "Pause", keys: "p" },
    Command { id: :restart, label: "Start the day again", keys: "r" },
    Command { id: :mute, label: "Sound on or off", keys: "m" },
  ]
}

var listener = shortcuts.Listener()

pub fn press(event: KeyEvent) {
  if event.ctrl or event.meta or event.alt { return }

  if control_for(event.code) is some(control) {
    // A Space that's meant as a burst mustn't press a button, even if it comes just too late, or is
    // still held when the result appears.
    if game.is_playing or game.phase == :over or event.repeat { event.prevent_default() }
    game.hold(event.code, control)
  } else if event.key == "Escape" and event.repeat {
    // A repeat would close the dialog that the first press has just opened.
    event.prevent_default()
  } else if event.key == "Escape" and game.is_playing {
    event.prevent_default()
    game.pause()
  } else if not event.repeat and @listener.press(event, @commands) is some(shortcut) {
    run_shortcut(shortcut)
  }
}

fn run_shortcut(shortcut: Shortcut) {
  match shortcut {
    :pause => if game.phase == :paused { game.resume() } else { game.pause() }
    :restart => game.start(game.day)
    :mute => sound.toggle_mute()
  }
}
