// Buttons for thumbs, which only show on a touch screen.
import icons { Icon }
import ../controls { Control }
import ../game

pub view SteeringPad() {
  <div class="pad steering">
    <Thumb control={:left} label="Steer left"><Icon name={icons.arrow_left}/></Thumb>
    <Thumb control={:right} label="Steer right"><Icon name={icons.arrow_right}/></Thumb>
  </div>
}

pub view PedalPad() {
  <div class="pad pedals">
    <Thumb control={:bounce} label="Bounce">"Bounce"</Thumb>
    <Thumb control={:brake} label="Brake">"Brake"</Thumb>
    <Thumb control={:burst} label="Burst">"Burst"</Thumb>
    <Thumb control={:pedal} label="Pedal">"Pedal"</Thumb>
  </div>
}

// With on.pointermove, the button hears the finger lift even after it has slid off.
view Thumb(control: Control, label: Str, children: view()) {
  <button
    class="plain thumb {control.name}"
    class.held={controls.is_held(control)}
    aria-label={label}
    tabindex="-1"
    on.pointerdown={game.hold("finger {event.id}", control)}
    on.pointermove={}
    on.pointerup={controls.release("finger {event.id}")}
    on.pointercancel={game.cancel("finger {event.id}")}
    on.contextmenu={event.prevent_default()}
  >
    children()
  </button>
}
