// The whole picture, from the camera's point of view.
import ../game
import ../rules/ending { is_train_leaving }
import ../rules/latch { hardest_jolt }
import ../rules/vector { point }
import ./bicycle { Bicycle }
import ./fixtures { Fixtures }
import ./flourishes { Callouts, Confetti, Pigeons, TireTracks }
import ./ground { Streets }
import ./svg { translate }
import ./train { Tracks, Train }

var window_size = Window.size()

task watch_window {
  loop {
    await Window.wait_for(["resize"])
    @window_size = Window.size()
  }
}

live window = point(F64(@window_size.0), F64(@window_size.1))

live camera = if game.phase == :title {
  game.camera.beside_title(@window)
} else {
  game.camera.above_dashboard(@window, game.ride.motion.bike.hinge)
}

live in_sight = @camera.sight(@window)

live is_leaving = is_train_leaving(game.ride)
live is_ideal = game.ride.is_ideal()

pub view Stage() {
  live center = @camera.center
  live zoom = 1000.0 / @camera.span

  <svg class="stage" viewBox="-500 -500 1000 1000" role="img" aria-label="The town, from above">
    <g transform="scale({@zoom}) translate({-@center.x} {-@center.y})">
      <Scenery/>
      if not @is_leaving { <TireTracks/> }
      if game.is_playing { <Heading/> }
      if game.is_playing and game.ride.wind_up.is_winding() { <Ring/> }
      <Commuter/>
      <Pigeons/>
      if @is_ideal { <Confetti place={point(game.town.door.x, -140.0)}/> }
      <Callouts/>
    </g>
  </svg>
}

view Scenery() {
  live route = game.day.route()

  <Streets town={game.town} route={@route}/>
  <Tracks door={game.town.door}/>
  <Fixtures town={game.town} in_sight={@in_sight}/>
  <g class="train" class.leaving={@is_leaving}>
    if @in_sight.top < 0.0 { <Train door={game.town.door} is_shut={@is_leaving}/> }
  </g>
}

view Commuter() {
  <g class="bicycle" class.leaving={game.ride.outcome() == :boarded}>
    <Bicycle bike={game.ride.motion.bike} latches={game.ride.latches}/>
  </g>
}

// A crabbing bicycle doesn't point where it's going, so an arrow on the ground does.
view Heading() {
  live motion = game.ride.motion

  <path
    class="heading"
    transform="{translate(@motion.bike.hinge)} rotate({@motion.course.to_degrees().to_fixed(1)})"
    d="M 185 -15 l 16 15 l -16 15 M 225 -11 l 12 11 l -12 11"
  />
}

// It fills clockwise from the top. It's inside the bicycle's reach, which the camera keeps in view.
view Ring() {
  live strength = game.ride.wind_up.strength()

  <g class="ring" transform="{translate(game.ride.motion.bike.hinge)} rotate(-90)">
    <circle class="ring-track" r="132"/>
    <circle
      class="ring-fill"
      r="132"
      pathLength={hardest_jolt}
      stroke-dasharray="{@strength} {hardest_jolt}"
    />
  </g>
}
