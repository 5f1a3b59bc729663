// The dialogs that interrupt a ride and end it. A key never leaves a dialog, so each passes it on.
import widgets/dialog { AlertDialog, Dialog }
import widgets/shortcuts
import ../game
import ../keyboard
import ../records
import ../rules/ending { ending_of }
import ../rules/logbook { catch_of }
import ../touch { Button }
import ./help { Help }
import ./stars { Goals }

pub view Paused() {
  <Dialog
    class="ticket"
    aria-label="Paused"
    on.close={game.resume()}
    on.keydown={keyboard.press(event)}
  >
    <h2>"Paused"</h2>
    <p>"For once, the train will wait."</p>
    <Help/>
    <shortcuts.Sheet commands={keyboard.commands}/>
    <div class="row">
      <Button class="primary" autofocus on.press={game.resume()}>"Ride on"</Button>
      <Button on.press={game.start(game.day)}>"Start again"</Button>
      <Button on.press={game.show_title()}>"Timetable"</Button>
    </div>
  </Dialog>
}

pub view Result() {
  live ending = ending_of(game.ride)
  live caught = catch_of(game.ride)

  <AlertDialog
    class="ticket result"
    aria-label="Result"
    on.close={game.show_title()}
    on.keydown={keyboard.press(event)}
  >
    <h2>{@ending.headline}</h2>
    <p>{@ending.story}</p>
    if @caught is some(caught) {
      <Goals day={game.day} caught={caught}/>
      <p class="times">{records.logbook.times_text(game.day, caught)}</p>
    }
    <div class="row">
      if @caught is not none and game.day.next() is some(next) {
        <Button class="primary" autofocus on.press={game.start(next)}>"On to {next.label}"</Button>
        <Button on.press={game.start(game.day)}>"Ride again"</Button>
      } else {
        <Button class="primary" autofocus on.press={game.start(game.day)}>"Ride again"</Button>
      }
      <Button on.press={game.show_title()}>"Timetable"</Button>
    </div>
  </AlertDialog>
}
