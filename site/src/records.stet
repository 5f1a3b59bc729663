// The logbook, as this browser keeps it.
import storage
import ./rules/days { Day }
import ./rules/logbook { Logbook, catch_of }
import ./rules/ride { Ride }

live saved = storage.slot("logbook", Logbook {})

pub live logbook = @saved.value

pub fn enter(day: Day, ride: Ride) {
  caught = catch_of(ride) else return
  @saved.change(it => it.enter(day, caught))
}
