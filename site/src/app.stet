import ./controls
import ./game
import ./keyboard
import ./panels/dashboard { Dashboard }
import ./panels/dialogs { Paused, Result }
import ./panels/title { Title }
import ./scene/stage { Stage }
import ./sound { Speaker, WebAudio }

with Speaker = WebAudio {}

view Page() {
  <main class="light" on.keydown={keyboard.press(event)} on.keyup={controls.release(event.code)}>
    <Stage/>
    if game.phase != :title { <Dashboard/> }
    match game.phase {
      :title => <Title/>
      :paused => <Paused/>
      :result => <Result/>
      else => {}
    }
  </main>
}
