// The game in progress, and the loop that moves it on.
import ./rules/camera { Camera }
import ./rules/days { Day }
import ./rules/handling { tick }
import ./rules/pilot { Pilot }

pub var day = Day.monday
pub var ride = Day.monday.ride()
pub var camera = Camera.on(@ride)

// The town has a var of its own, so that its drawing isn't looked at again on every frame.
pub var town = @ride.town

var pilot = Pilot { route: Day.monday.route() }

task play {
  var last_frame = await Window.next_frame(), unspent = 0.0
  loop {
    now = await Window.next_frame()

    // A hidden tab gets no frames, so a long gap counts as a short one.
    seconds = min(now - last_frame, 100.0) / 1000.0
    last_frame = now
    unspent += seconds
    while unspent >= tick {
      unspent -= tick
      @ride.step(@pilot.controls(@ride))
    }

    @camera.follow(@ride, seconds)
  }
}
