// The game in progress, and the loop that moves it on.
import ./controls { Control }
import ./effects
import ./records
import ./rules/camera { Camera, pace }
import ./rules/clock { tick, ticks_per_second }
import ./rules/days { Day }
import ./rules/events { events_between }
import ./rules/pilot { Pilot }
import ./rules/tunes { notes_for, rattles }
import ./sound { Speaker }

// The clock waits while the rider is `ready`. When a ride is `over`, there's a moment to watch the
// doors close before the `result` is shown.
pub type Phase = title | ready | riding | paused | over | result

const ticks_before_result = ticks_per_second
const ticks_between_demos = 5 * ticks_per_second

pub var phase = Phase.title
pub var day = Day.monday
pub var ride = Day.monday.ride()
pub var camera = Camera.on(@ride)

// The town has a var of its own, so that its drawing isn't looked at again on every frame.
pub var town = @ride.town

var pilot = Pilot { route: Day.monday.route() }
var ticks_since_end = 0

pub live is_playing = @phase is :ready | :riding

fn set_out(new_day: Day, new_phase: Phase) {
  @day = new_day
  @phase = new_phase
  @ride = new_day.ride()
  @town = @ride.town
  @camera = Camera.on(@ride)
  @pilot = Pilot { route: new_day.route() }
  @ticks_since_end = 0
  controls.release_all()
  effects.reset(new_day.route())
}

pub fn start(new_day: Day) {
  Speaker.wake()
  set_out(new_day, :ready)
}

pub fn show_title() { set_out(:monday, :title) }

pub fn hold(source: Str, control: Control) {
  if not @is_playing { return }
  controls.hold(source, control)
  @phase = :riding
}

// A touch that the browser cancels wasn't let go, so it mustn't bounce.
pub fn cancel(source: Str) {
  if controls.held_by(source) == :bounce { @ride.drop_wind_up() }
  controls.release(source)
}

pub fn pause() {
  controls.release_all()
  @ride.drop_wind_up()
  if @is_playing { @phase = :paused }
}

// The clock stays stopped until the player touches a control again.
pub fn resume() {
  if @phase == :paused { @phase = :ready }
}

task put_out_pigeons { effects.reset(@day.route()) }

// A key that's let go in another window is never reported.
task pause_when_away {
  loop {
    await Window.wait_for(["blur"])
    if @phase == :riding { pause() }
  }
}

task play {
  run while @phase is :title | :riding | :over

  var last_frame = await Window.next_frame(), unspent = 0.0
  loop {
    now = await Window.next_frame()

    // A hidden tab gets no frames, so a long gap counts as a short one.
    unspent += min(now - last_frame, 100.0) / 1000.0 * pace(@ride)
    last_frame = now
    while unspent >= tick {
      unspent -= tick
      advance()
    }
  }
}

fn advance() {
  before = copy @ride
  @ride.step(
    if @phase == :title {
      @pilot.controls(@ride)
    } else {
      controls.take_controls(@ride.wind_up.is_winding())
    }
  )
  events = events_between(before, @ride)
  effects.follow(@ride, events)
  @camera.follow(@ride, tick)
  if @phase == :riding {
    sound.play(events.flat_map(event => notes_for(event, @ride)) + rattles(@ride))
  }

  if @ride.outcome() == :riding { return }
  if @phase == :riding { finish() }
  linger()
}

fn finish() {
  @phase = :over
  records.enter(@day, @ride)
}

fn linger() {
  @ticks_since_end += 1
  if @phase == :over and @ticks_since_end >= ticks_before_result { @phase = :result }
  if @phase == :title and @ticks_since_end >= ticks_between_demos { show_title() }
}
