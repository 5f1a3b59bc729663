// A small map of the day's route.
import ../game
import ../rules/days { Day }
import ../rules/town { Town }
import ../scene/svg { Area, through }

pub view Minimap() {
  live bounds = game.town.bounds()

  <svg
    class="minimap"
    viewBox="-100 -360 {@bounds.width() + 200.0} {@bounds.height() + 460.0}"
    role="img"
    aria-label="A map of the way to the train"
  >
    <Plan town={game.town} day={game.day}/>
    <Marker/>
  </svg>
}

view Plan(town: Frozen<Town>, day: Day) {
  for i, plot in town.plots(100, tile => not tile.is_wall()) key i {
    <Area class="open-ground" bounds={plot.grown(4.0)}/>
  }
  <path class="train" d="M 0 -130 H {town.bounds().right}"/>
  <path class="route" d={through(day.route().points)}/>
}

view Marker() {
  live place = game.ride.motion.bike.hinge

  <circle class="marker" cx={@place.x.round()} cy={@place.y.round()} r="150"/>
}
