// All that's shown over the picture during a ride.
import icons { Icon }
import ../game
import ../rules/advice { advice_for }
import ../rules/clock { seconds_text, ticks_per_second }
import ../sound
import ../touch { Button }
import ./gauges { Gauges }
import ./minimap { Minimap }
import ./pad { PedalPad, SteeringPad }

pub view Dashboard() {
  <div class="dashboard">
    <Departures/>
    <div class="corner">
      <Minimap/>
      <div class="buttons">
        <Button class="icon" aria-label="Pause" on.press={game.pause()}>
          <Icon name={icons.pause}/>
        </Button>
        <Button
          class="icon"
          aria-label="Mute"
          aria-pressed={sound.is_muted}
          on.press={sound.toggle_mute()}
        >
          <Icon name={if sound.is_muted { icons.volume_x } else { icons.volume_2 }}/>
        </Button>
      </div>
    </div>
    if game.phase is :ready | :riding | :paused {
      <div class="bottom">
        <Coach/>
        <Gauges/>
        <SteeringPad/>
        <PedalPad/>
      </div>
    }
  </div>
}

view Departures() {
  live seconds = seconds_text(game.ride.ticks_left)
  live is_urgent = game.ride.ticks_left < 10 * ticks_per_second

  <section class="departures" aria-label="Departures">
    <h1>"{game.day.label}: {game.day.title}"</h1>
    <p>"Doors close in"</p>
    <p class="clock" class.urgent={@is_urgent} role="timer">{@seconds}</p>
  </section>
}

view Coach() {
  live route = game.day.route()
  live text = if game.phase == :ready {
    "Pedal when you're ready. The clock is waiting for you."
  } else {
    advice_for(game.ride, @route).text
  }

  <p class="coach" role="status">{@text}</p>
}
