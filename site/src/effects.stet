// The marks that a ride leaves on the picture. None of them affects the ride.
import ./rules/ending { ending_of }
import ./rules/events { Event }
import ./rules/ride { Ride }
import ./rules/route { Route }
import ./rules/vector { Vector, point }

const callout_ticks = 130
const track_length = 36
const ticks_per_track_point = 5
const startling_distance = 380.0

pub type Tone = thud | boing | bang | pop | snap | cheer

pub data Callout { key id: Int, place: Vector, text: Text, tone: Tone, born: Int }
pub data Flock { place: Vector, has_flown: Bool = false }

pub var callouts = List<Callout>()
pub var flocks = List<Flock>()

// Where the front and the rear wheel have lately been.
pub var tracks = List<(Vector, Vector)>()

var ticks = 0
var callouts_made = 0

pub fn reset(route: Route) {
  @callouts = []
  @tracks = []
  @flocks = []
  for leg in 0..=route.last_leg() {
    (from, to) = (route.points[leg], route.points[leg + 1])
    if (to - from).length() > 800.0 { @flocks.push(Flock { place: from.toward(to, 0.58) }) }
  }
}

// Moves everything on by a tick.
pub fn follow(ride: Ride, events: [Event]) {
  bike = ride.motion.bike
  @ticks += 1
  if @ticks % ticks_per_track_point == 0 {
    @tracks.push((bike.front_axle(), bike.rear_axle()))
    if @tracks.size > track_length { _ = @tracks.remove(0) }
  }

  startled = @flocks.find_where(flock => {
    not flock.has_flown and (flock.place - bike.hinge).length() < startling_distance
  })

  if startled is some(index) { @flocks[index].has_flown = true }

  if @callouts.first() is some(oldest) and @ticks - oldest.born > callout_ticks {
    _ = @callouts.remove(0)
  }

  call_out(ride, events)
}

// The words go beside the bicycle's path, so that they hide neither it nor the way ahead.
fn call_out(ride: Ride, events: [Event]) {
  is_upright = ride.motion.course.sin().abs() > 0.7
  first_line =
    ride.motion.bike.hinge + (if is_upright { point(-250.0, 0.0) } else { point(0.0, -110.0) })
  for line, (text, tone) in events.filter_map(event => words_for(event, ride)) {
    place = first_line + point(0.0, -62.0 * F64(line))
    @callouts.push(Callout { id: @callouts_made, place, text, tone, born: @ticks })
    @callouts_made += 1
  }
}

fn words_for(event: Event, ride: Ride) -> (Text, Tone)? {
  match event {
    :bump(jolt) => ("{jolt}", :thud)
    :bounce(jolt) => ("Boing! {jolt}", :boing)
    :crash(jolt) => ("Bonk! {jolt}", :bang)
    :opened(kind) => ("{kind.label} open!", :pop)
    :relatched => ("Click!", :snap)
    :boarded => (if ending_of(ride) == :ideal { "Perfect!" } else { "Aboard!" }, :cheer)
    :burst | :missed => none
  }
}
