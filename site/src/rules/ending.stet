// How a ride ended, in the words that the page uses for it.
import ./carriage { has_entered }
import ./ride { Ride }

pub table Ending | headline: Str              | story: Str {
  ideal          | "A perfect fold"           | "It was a bicycle right up until it had to be luggage."
  early          | "The bicycle folded early" | "You made it, pushing your luggage. Next time, open the last latch on the yellow strip, at speed."
  bumped         | "Bundled aboard"           | "Folded and on the train, but with a bang. Line up with the door before the yellow strip."
  unfolded       | "Aboard, somehow"          | "That isn't luggage, but it fit the door. Fold it right up to do it in style."
  stuck          | "Stuck in the door"        | "All of it has to get through. The guard is writing something down."
  missed         | "Missed it"                | "The train has gone, and the bicycle doesn't seem sorry."
}

pub fn ending_of(ride: Ride) -> Ending {
  claim (result is :stuck | :missed) == (ride.outcome() != :boarded)
  claim (result == :ideal) == ride.is_ideal()

  // Luggage has no slide if it has crashed since the last latch let go, however long ago that was.
  claim (result == :bumped)
    == (ride.outcome() == :boarded and ride.motion.bike.is_folded() and ride.slide is none)

  // Otherwise a bounce from a crawl has folded it early, however soon it was aboard.
  claim if ride.outcome() == :boarded and ride.motion.bike.is_folded() {
    if ride.slide is some(slide) and slide.is_from_crawl { result == :early }
  }

  bike = ride.motion.bike
  if ride.outcome() != :boarded {
    return if has_entered(bike) { :stuck } else { :missed }
  }

  if ride.is_ideal() { return :ideal }
  if not bike.is_folded() { return :unfolded }
  if ride.slide is none { :bumped } else { :early }
}

pub fn is_train_leaving(ride: Ride) -> Bool {
  claim if ride.outcome() == :boarded { result }
  claim if ride.ticks_left == 0 and not has_entered(ride.motion.bike) { result }

  // It never leaves before time without the rider, or with a bicycle sticking out of it.
  claim if result and ride.outcome() != :boarded {
    ride.ticks_left == 0 and not has_entered(ride.motion.bike)
  }

  ride.outcome() != :riding and ending_of(ride) != :stuck
}
