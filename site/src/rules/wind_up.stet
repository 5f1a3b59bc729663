// The rider's wind-up for a bounce, which grows while a key is held and jolts when it's let go.
import ./latch { Jolt, hardest_jolt }

const ticks_per_strength = 2
const longest_wind_up: Int = ticks_per_strength * hardest_jolt
const wait_after_bounce = 60

pub type Wound = Int where 1 <= it <= longest_wind_up
pub type Wait = Int where 1 <= it <= wait_after_bounce

pub type WindUp = ready | winding(ticks: Wound) | waiting(ticks_left: Wait)

pub fn WindUp.is_winding(self) -> Bool { self is :winding(_) }

pub fn WindUp.strength(self) -> Jolt {
  claim result == (if self is :winding(ticks) { ticks / 2 } else { 0 })

  if self is :winding(ticks) { ticks / ticks_per_strength } else { 0 }
}

// Whether the coming tick is spent winding up.
pub fn WindUp.will_wind(self, is_held: Bool, can_bounce: Bool) -> Bool {
  claim result == @after(is_held, can_bounce).0.is_winding()

  is_held and can_bounce and self is not :waiting(_)
}

// The wind-up one tick later, and the strength of that tick's bounce, which is 0 if it has none.
pub fn WindUp.after(self, is_held: Bool, can_bounce: Bool) -> (WindUp, Jolt) {
  match self {
    :waiting(left) if left > 1 => (:waiting(left - 1), 0)
    :ready if can_bounce and is_held => (:winding(1), 0)
    :winding(ticks) if can_bounce and is_held => (:winding(min(ticks + 1, longest_wind_up)), 0)
    :winding(_) if can_bounce and @strength() > 0 => (:waiting(wait_after_bounce), @strength())
    else => (:ready, 0)
  }
}
