// What the player is holding down.
import ./rules/handling { Controls }

pub type Control = pedal | brake | left | right | burst | bounce

// Keys are known by their place on the keyboard, so that WASD works in any layout.
pub table control_for(code: Str) -> Control? {
  "ArrowUp" or "KeyW"    => :pedal
  "ArrowDown" or "KeyS"  => :brake
  "ArrowLeft" or "KeyA"  => :left
  "ArrowRight" or "KeyD" => :right
  "Space"                => :burst
  "KeyX" or "KeyJ"       => :bounce
  else                   => none
}

// Each key is listed separately, since two of them can hold the same control.
var held = Map<Text, Control>()

// A tap that begins and ends between two frames still counts as a burst.
var is_burst_tapped = false

// A wind-up that's let go still bounces, even if the key is down again by the next frame.
var is_bounce_let_go = false

pub fn hold(source: Str, control: Control) {
  @held[source] = control
  if control == :burst { @is_burst_tapped = true }
}

pub fn release(source: Str) {
  control = @held.swap_remove(source)
  if control == :bounce and not is_held(:bounce) { @is_bounce_let_go = true }
}

pub fn release_all() {
  @held = Map()
  @is_burst_tapped = false
  @is_bounce_let_go = false
}

pub fn held_by(source: Str) -> Control? { @held.get(source) }

pub fn is_held(control: Control) -> Bool { @held.any((_, other) => other == control) }

// The controls for the next tick.
pub fn take_controls(is_winding: Bool) -> Controls {
  steer = (if is_held(:right) { 1.0 } else { 0.0 }) - (if is_held(:left) { 1.0 } else { 0.0 })
  burst = is_held(:burst) or @is_burst_tapped
  bounce = is_held(:bounce) and not (is_winding and @is_bounce_let_go)
  @is_burst_tapped = false
  @is_bounce_let_go = false
  Controls { steer, pedal: is_held(:pedal), brake: is_held(:brake), burst, bounce }
}
