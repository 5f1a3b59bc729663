// What the player is holding down.
import ./rules/handling { Controls }

pub type Control = pedal | brake | left | right | burst

// Keys are known by their place on the keyboard, so that WASD works in any layout.
pub table control_for(code: Str) -> Control? {
  "ArrowUp" or "KeyW"    => :pedal
  "ArrowDown" or "KeyS"  => :brake
  "ArrowLeft" or "KeyA"  => :left
  "ArrowRight" or "KeyD" => :right
  "Space"                => :burst
  else                   => none
}

// Each key is listed separately, since two of them can hold the same control.
var held = Map<Text, Control>()

// A tap that begins and ends between two frames still counts as a burst.
var is_burst_tapped = false

pub fn hold(source: Str, control: Control) {
  @held[source] = control
  if control == :burst { @is_burst_tapped = true }
}

pub fn release(source: Str) { _ = @held.swap_remove(source) }

pub fn release_all() {
  @held = Map()
  @is_burst_tapped = false
}

pub fn is_held(control: Control) -> Bool { @held.any((_, other) => other == control) }

// The controls for the next tick.
pub fn take_controls() -> Controls {
  steer = (if is_held(:right) { 1.0 } else { 0.0 }) - (if is_held(:left) { 1.0 } else { 0.0 })
  burst = is_held(:burst) or @is_burst_tapped
  @is_burst_tapped = false
  Controls { steer, pedal: is_held(:pedal), brake: is_held(:brake), burst }
}
