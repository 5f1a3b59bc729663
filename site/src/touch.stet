// A browser makes no click of a tap that shares the screen with another finger, so this finds those
// taps. It goes by touch events, since only those can rule out a click as well.
import browser
import ./rules/vector { Vector, point }

// In pixels. A finger that's lifted further than this from where it landed has slid, not tapped.
const longest_tap = 20.0

// Where each finger landed.
var landings = Map<Int, Vector>()

// Whether a second finger has landed since the screen was last clear.
var is_shared = false

// Use this in place of a plain <button>, which can't be pressed while a thumb is on Pedal.
pub view Button(on.press, children: view(), ...button) {
  <button
    ...
    on.click={on.press()}
    on.touchend={
      if ends_shared_tap(event.handle) {
        event.prevent_default()  // If some browser would click after all, it mustn't now.
        on.press()
      }
    }
  >
    children()
  </button>
}

pub fn land(handle: EventHandle) {
  event = touch_event(handle) else return
  @is_shared = event.touches.size > 1
  if not @is_shared { forget_all() }
  for finger in event.changed_touches { @landings[finger.identifier] = place_of(finger) }
}

// Fingers that the browser has taken for a scroll or a pinch aren't taps.
pub fn forget_all() { @landings.clear() }

// The event lists every finger that was lifted at that moment, wherever it was.
fn ends_shared_tap(handle: EventHandle) -> Bool {
  event = touch_event(handle) else return false
  @is_shared and event.changed_touches.any(finger => {
    event.target == finger.target
      and @landings.get(finger.identifier) is some(landing)
      and (place_of(finger) - landing).length() <= longest_tap
  })
}

fn touch_event(handle: EventHandle) -> TouchEvent? { browser.event_of(handle)?.as<TouchEvent>() }

fn place_of(finger: Touch) -> Vector { point(finger.screen_x, finger.screen_y) }
