// The state of the bicycle: each latch's hold against the next jolt, its width, and the rider's
// legs.
import ../game
import ../rules/forecast { Forecast, forecast_for, is_about_to_go }
import ../rules/latch { Latch, LatchKind }

pub view Gauges() {
  live forecast = forecast_for(game.ride)
  live latches = game.ride.latches

  <section class="gauges" aria-label="The bicycle">
    for kind in LatchKind.all {
      <Hold kind={kind} latch={@latches.get(kind)} forecast={@forecast}/>
    }
    <NextJolt forecast={@forecast}/>
    <Fit/>
    <Legs/>
  </section>
}

// The bar is the latch's hold, and the needle is the next jolt.
view Hold(kind: LatchKind, latch: Latch, forecast: Forecast) {
  is_beaten = is_about_to_go(latch, forecast)

  <div class="gauge hold {kind.name} {latch.state().name}" class.beaten={is_beaten}>
    <span>{kind.label}</span>
    <b>
      if not latch.is_open() { "{latch.hold()}" }
    </b>
    <div class="bar">
      <i style.width="{latch.hold()}%"></i>
      if not latch.is_open() { <u style.left="{forecast.jolt()}%"></u> }
    </div>
    <small>
      if is_beaten { "about to go!" } else { {latch.state().name} }
    </small>
  </div>
}

view NextJolt(forecast: Forecast) {
  (label, note) = match forecast {
    :coming(bump) => ("{bump.name} jolt", "at this speed")
    :clear(_) => ("Curb jolt", "at this speed")
    :bounce(_) => ("Bounce", "let go to jolt")
    :wheel_up => ("Jolt", "front wheel is up")
  }

  <div class="gauge bump">
    <span>{label}</span>
    <b>{forecast.jolt()}</b>
    <div class="bar"><i style.width="{forecast.jolt()}%"></i></div>
    <small>{note}</small>
  </div>
}

view Fit() {
  live width = game.ride.motion.bike.width(game.ride.motion.course).round()
  live door = game.town.door.width
  live fits = @width <= @door

  <div class="gauge fit {if @fits { "tight" } else { "open" }}">
    <span>"Width"</span>
    <b>{@width.to_fixed(0)}</b>
    <div class="bar">
      <i style.width="{min(@width / 2.0, 100.0)}%"></i>
      <u style.left="{@door / 2.0}%"></u>
    </div>
    <small>"door is {@door.to_fixed(0)}"</small>
  </div>
}

view Legs() {
  live percent = (game.ride.legs.charge() * 100.0).round()
  live word = match game.ride.legs {
    :fresh => "ready"
    :bursting(_) => "go go go"
    :winded(_) => "winded"
  }

  <div class="gauge legs">
    <span>"Burst"</span>
    <div class="bar"><i style.width="{@percent}%"></i></div>
    <small>{@word}</small>
  </div>
}
