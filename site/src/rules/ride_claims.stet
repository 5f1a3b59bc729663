// What's proved of every tick of a ride that's still going, a subject at a time. The page never
// runs this. A ride that has ended doesn't change at all, as `Ride.step` itself claims.
part of ride

fn stepped(before: Ride, controls: Controls) -> Ride {
  var after = before
  after.step(controls)
  after
}

// The ground under the front wheel.
spec fn Ride.ground(self) -> Ground { @town.ground_at(@motion.bike.front_axle()) }

pub proof fn latches_in_a_tick(before: Ride, controls: Controls) {
  require before.outcome() == :riding

  spec after = stepped(before, controls)
  spec was = before.latches
  spec now = after.latches

  // The stem and the seat feel the jolt and nothing else. So by the claims of `Latch.after`, they
  // give fair warning and never shut again.
  claim now.stem == was.stem.after(after.jolt)
  claim now.seat == was.seat.after(after.jolt)

  // So does the frame while it's shut, and it's fair even in the tick that shuts it.
  claim if not was.frame.is_open() { now.frame == was.frame.after(after.jolt) }
  claim is_fair(was.frame, after.jolt, now.frame)

  // It shuts only in a burst.
  claim if was.frame.is_open() { now.frame.is_open() or after.legs.is_bursting() }

  // A burst that has got it straight shuts it, so loosely that it rattles at once.
  claim if was.frame.is_open() {
    now.frame.is_rattling() == (after.legs.is_bursting() and after.motion.bike.bend == 0.0)
  }
}

pub proof fn jolts_in_a_tick(before: Ride, controls: Controls) {
  require before.outcome() == :riding

  spec after = stepped(before, controls)
  spec from = before.ground()
  spec to = after.ground()
  spec bump = jolt_of(after.motion.speed, tiles.roughness(from, to))

  // Nothing jolts but a bounce, a crash, a curb, a cobble or the yellow strip.
  claim if after.jolt != after.bounce { after.has_crashed or is_bump(from, to) }

  // Rolling onto one of those gives its whole jolt, forward or backward, unless it's luggage.
  claim if from != to and not after.has_crashed and not after.motion.bike.is_tucking() {
    after.jolt == max(bump, after.bounce)
  }

  // No bump jolts harder than the speed makes it, even from one cobble to the next.
  claim if after.jolt != after.bounce and not after.has_crashed { after.jolt == bump }

  // While the front wheel is up, only a crash jolts.
  claim if after.motion.bike.is_front_wheel_up() and not after.has_crashed { after.jolt == 0 }

  // A slow bump is no crash, and a crash leaves too little speed for another.
  claim if after.has_crashed { before.motion.speed >= 400.0 and after.motion.speed <= 180.0 }
}

pub proof fn bounces_in_a_tick(before: Ride, controls: Controls) {
  require before.outcome() == :riding

  spec after = stepped(before, controls)

  // A bounce moves nothing and is no crash, and a wind-up takes away only the pedals.
  spec is_burst = before.legs.after(controls.burst).is_bursting()
  spec is_barred =
    is_burst or before.motion.bike.is_front_wheel_up() or before.wind_up is :waiting(_)
  spec is_pedaled = controls.pedal and (is_barred or not controls.bounce)
  spec landed = before.move(Controls { ..controls, pedal: is_pedaled }, is_burst)
  claim identical(after.motion, landed.motion)
    and after.has_crashed == (landed.impact >= crash_speed)
    and after.jolt == max(before.jolt_from(landed), after.bounce)

  // No bounce comes unasked, while the key is held, or twice from one wind-up.
  claim if after.bounce > 0 {
    before.wind_up.is_winding() and not controls.bounce and not after.wind_up.is_winding()
  }
}

pub proof fn folds_in_a_tick(before: Ride, controls: Controls) {
  require before.outcome() == :riding

  spec after = stepped(before, controls)

  // A crash spoils the fold, and it stays spoiled for as long as every latch is open.
  claim if after.has_crashed { after.slide is none }
  claim if before.slide is none and before.latches.are_all_open() { after.slide is none }

  // Otherwise the slide begins as the last latch lets go, and is judged then, by the speed that the
  // tick began with. It keeps that verdict, and counts every tick until a latch is shut.
  claim if not after.has_crashed and after.latches.are_all_open() {
    if before.latches.are_all_open() {
      after.slide == before.slide.map(slide => Slide { ..slide, ticks: slide.ticks + 1 })
    } else {
      after.slide
        == Slide { ticks: 0, is_from_crawl: after.bounce > 0 and before.motion.speed < 300.0 }
    }
  }
}
