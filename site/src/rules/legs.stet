// The rider's legs, which are good for one burst of pedaling and then need a rest.

const burst_ticks = 90
const rest_ticks = 170

pub type Legs = fresh | bursting(ticks_left: u8) | winded(ticks_left: u8)

pub fn Legs.is_bursting(self) -> Bool { self is :bursting(_) }

// The legs one tick later.
pub fn Legs.after(self, wants_burst: Bool) -> Legs {
  match self {
    :fresh => if wants_burst { :bursting(burst_ticks) } else { :fresh }
    :bursting(left) => if left > 1 { :bursting(left - 1) } else { :winded(rest_ticks) }
    :winded(left) => if left > 1 { :winded(left - 1) } else { :fresh }
  }
}

// A latch that flies open throws the rider's feet off the pedals.
pub fn Legs.startled(self) -> Legs {
  if @is_bursting() { :winded(rest_ticks) } else { self }
}

// How much of a burst is in the legs, from 0 to 1.
pub fn Legs.charge(self) -> F64 {
  match self {
    :fresh => 1.0
    :bursting(left) => F64(left) / F64(burst_ticks)
    :winded(left) => 1.0 - F64(left) / F64(rest_ticks)
  }
}
