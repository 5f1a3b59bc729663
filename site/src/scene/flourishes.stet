// Tire tracks, pigeons, comic-strip words and confetti.
import ../effects
import ../rules/vector { Vector }
import ./svg { through, translate }

pub view TireTracks() {
  <path class="track" d={through(effects.tracks.map(axles => axles.0))}/>
  <path class="track" d={through(effects.tracks.map(axles => axles.1))}/>
}

pub view Pigeons() {
  for i, flock in effects.flocks key i {
    <g class="flock" class.flown={flock.has_flown} transform={translate(flock.place)}>
      for bird in 0..4 {
        <g transform="rotate({bird * 83 + i * 50}) translate({20 + bird * 6} 0)">
          <g class="pigeon">
            <path class="wings" d="M 4 0 l -12 -26 l -8 22 v 8 l 8 22 Z"/>
            <path class="breast" d="M 10 0 q -4 -9 -14 -7 l -15 4 v 6 l 15 4 q 10 2 14 -7"/>
            <circle class="nape" cx="10" r="5"/>
          </g>
        </g>
      }
    </g>
  }
}

pub view Callouts() {
  for callout in effects.callouts {
    <g transform={translate(callout.place)}>
      <text class="callout {callout.tone.name}">{callout.text}</text>
    </g>
  }
}

pub view Confetti(place: Vector) {
  <g class="confetti" transform={translate(place)}>
    for i in 0..36 {
      <g transform="rotate({i * 47}) scale({0.6 + F64(i % 5) * 0.2})">
        <rect class="scrap scrap-{i % 3}" x="-9" y="-6" width="18" height="12"/>
      </g>
    }
  </g>
}
