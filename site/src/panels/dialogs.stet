// The dialogs that interrupt a ride and end it. A key never leaves a dialog, so each passes it on.
import widgets/dialog { AlertDialog, Dialog }
import widgets/shortcuts
import ../game
import ../keyboard
import ../rules/ending { ending_of }
import ./help { Help }

pub view Paused() {
  <Dialog
    class="ticket"
    aria-label="Paused"
    on.close={game.resume()}
    on.keydown={keyboard.press(event)}
  >
    <h2>"Paused"</h2>
    <p>"For once, the train will wait."</p>
    <Help/>
    <shortcuts.Sheet commands={keyboard.commands}/>
    <div class="row">
      <button class="primary" autofocus on.click={game.resume()}>"Ride on"</button>
      <button on.click={game.start(game.day)}>"Start again"</button>
      <button on.click={game.show_title()}>"Timetable"</button>
    </div>
  </Dialog>
}

pub view Result() {
  live ending = ending_of(game.ride)

  <AlertDialog
    class="ticket result"
    aria-label="Result"
    on.close={game.show_title()}
    on.keydown={keyboard.press(event)}
  >
    <h2>{@ending.headline}</h2>
    <p>{@ending.story}</p>
    <div class="row">
      <button class="primary" autofocus on.click={game.start(game.day)}>"Ride again"</button>
      <button on.click={game.show_title()}>"Timetable"</button>
    </div>
  </AlertDialog>
}
