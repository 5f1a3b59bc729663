import ./controls
import ./game
import ./keyboard
import ./panels/dashboard { Dashboard }
import ./panels/dialogs { Paused, Result }
import ./panels/title { Title }
import ./records
import ./scene/stage { Stage }
import ./sound { Speaker, WebAudio }
import ./touch

with Speaker = WebAudio {}

// Nothing is saved but a ride's entry in the logbook and the mute button, so nothing wipes a star.
claim never uses Storage.set except [records.enter, sound.toggle_mute]

view Page() {
  <main
    class="light"
    on.keydown={keyboard.press(event)}
    on.keyup={controls.release(event.code)}
    on.touchstart={touch.land(event.handle)}
    on.pointercancel={touch.forget_all()}
  >
    <Stage/>
    if game.phase != :title { <Dashboard/> }
    match game.phase {
      :title => <Title/>
      :paused => <Paused/>
      :result => <Result/>
      else => {}
    }
  </main>
}
