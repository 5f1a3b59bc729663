// The railway, and the train with its roof cut away.
import ../rules/carriage { Door, depth, lobby_width, wall }
import ../rules/geometry { Bounds }
import ./svg { Area, Footprint }

// How far the train and the tracks are drawn on each side of the door.
const extent = 8000.0

pub view Tracks(door: Door) {
  span = Bounds { left: door.x - extent, top: -2 * depth, right: door.x + extent, bottom: 0.0 }

  <defs>
    <pattern id="track" width="70" height={depth} patternUnits="userSpaceOnUse">
      <rect width="71" height={depth + 1.0} fill="#8b8390"/>
      <rect x="20" y="70" width="30" height="240" rx="4" fill="#65535a"/>
      <path d="M 0 110 h 71 M 0 270 h 71" stroke="#dfe2ea" stroke-width="12"/>
    </pattern>
  </defs>
  <Area fill="url(#grass)" bounds={Bounds { ..span, top: -3000.0 }}/>
  <Area fill="url(#track)" bounds={span}/>
  <Area fill="url(#leaves)" bounds={Bounds { ..span, top: span.top - 120.0, bottom: span.top }}/>
}

pub view Train(door: Door, is_shut: Bool) {
  lobby = door.lobby()

  <Area
    class="floor"
    bounds={Bounds { left: lobby.left, top: -depth, right: lobby.right, bottom: 0.0 }}
  />
  <Area class="mat" bounds={lobby.grown(-44.0)} rx="18"/>
  <text class="notice" x={door.x} y={lobby.top + 100.0}>"LUGGAGE"</text>
  <g class="leaves" class.shut={is_shut} transform="translate({door.x} {-wall / 2.0})">
    <rect
      class="left"
      x={-door.width / 2.0 - 88.0}
      y="-12"
      width="80"
      height="24"
      style.--slide="{door.width / 2.0 + 8.0}px"
    />
    <rect
      class="right"
      x={door.width / 2.0 + 8.0}
      y="-12"
      width="80"
      height="24"
      style.--slide="{-door.width / 2.0 - 8.0}px"
    />
  </g>
  for i, solid in door.solids() key i { <Footprint class="body" solid={solid}/> }
  for side in [-1, 1] {
    <g transform="translate({door.x} 0) scale({side} 1)"><HalfTrain door={door}/></g>
  }
}

// The train to the right of the door, which is mirrored for the left.
view HalfTrain(door: Door) {
  start = lobby_width / 2.0 + 24.0

  <rect class="body" x={start - 24.0} y={-depth} width={extent} height={wall}/>
  <rect
    class="floor"
    x={start}
    y={wall - depth - 10.0}
    width="1010"
    height={depth - 2 * wall + 20.0}
  />
  for bay in 0..6 {
    for row in 0..2 {
      <g transform="translate({start + 40.0 + F64(bay) * 165.0} {-334 + row * 188})">
        <rect class="seat" width="100" height="100" rx="14"/>
        <rect class="backrest" x="78" width="26" height="100" rx="10"/>
        if (bay * 2 + row) % 3 != 1 { <Passenger look={(bay + row * 2) % 4}/> }
      </g>
    }
  }
  for coach in 0..3 {
    <rect
      class="roof"
      x={start + 1040.0 + F64(coach) * 1900.0}
      y={30.0 - depth}
      width="1840"
      height={depth - 60.0}
      rx="30"
    />
  }
  <path
    class="windows"
    d="M {start + 30.0} -17 H {extent} M {start + 30.0} {17.0 - depth} H {extent}"
  />
  <circle class="beacon" cx={door.width / 2.0 + wall / 2.0} cy={-wall / 2.0} r="12"/>
}

view Passenger(look: Int) {
  <rect class="paper" x="2" y="22" width="26" height="56"/>
  <rect class="coat coat-{look}" x="42" y="18" width="32" height="64" rx="16"/>
  <circle class="hair" cx="54" cy="50" r="16"/>
}
