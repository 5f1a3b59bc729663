// Everything that stands in the town. Each is drawn as its solid, with details inside that.
import math { pi }
import ../rules/geometry { Bounds, Solid, around }
import ../rules/town { Fixture, Town }
import ../rules/vector { direction }
import ./svg { Area, Footprint, translate, variety }

// Only what's in sight is drawn, since the browser paints all of it again on every frame.
pub view Fixtures(town: Frozen<Town>, in_sight: Bounds) {
  fixtures = town.fixtures.filter(fixture => fixture.solid.bounds().meets(in_sight))

  <path class="shadows" d={shadows(fixtures)}/>
  for fixture in fixtures {
    <Footprint class="solid {fixture.tile.name}" solid={fixture.solid}/>
  }
  for fixture in fixtures {
    core = fixture.solid.core
    match fixture.tile {
      :house if is_garden(town.value, core) => <Garden core={core}/>
      :house => <Roof core={core}/>
      :car => <Car solid={fixture.solid}/>
      :stall => <Awning core={core}/>
      :tree | :park_tree => <Tree core={core}/>
      :hedge => <Area class="leaves" bounds={core}/>
      :water => <Area class="ripples" bounds={core.grown(0.5)}/>
      :bench => <Area class="slats" bounds={core}/>
      else => {}
    }
  }
  <defs>
    <pattern id="leaves" width="60" height="60" patternUnits="userSpaceOnUse">
      <circle cx="15" cy="15" r="14" fill="#4f8f57"/>
      <circle cx="45" cy="44" r="15" fill="#5b9b5e"/>
    </pattern>
    <pattern id="ripples" width="240" height="120" patternUnits="userSpaceOnUse">
      <rect width="241" height="121" fill="#5fa9c2"/>
      <path
        d="M 20 30 q 15 12 30 0 q 15 12 30 0 M 140 88 q 15 12 30 0 q 15 12 30 0"
        fill="none"
        stroke="#a3d6e2"
        stroke-width="4"
      />
    </pattern>
    <pattern id="shingles" width="48" height="60" patternUnits="userSpaceOnUse">
      <path
        d="M 0 1 h 48 M 0 31 h 48 M 12 1 v 30 M 36 31 v 30"
        stroke="#2b2350"
        stroke-opacity="0.09"
        stroke-width="3"
      />
    </pattern>
    <pattern id="stripes" width="48" height="48" patternUnits="userSpaceOnUse">
      <rect x="12" width="24" height="49" fill="#fff7e3"/>
    </pattern>
  </defs>
}

// The morning sun is low in the top left. One path keeps overlapping shadows from darkening.
fn shadows(fixtures: [Fixture]) -> Text {
  var path = ""
  for fixture in fixtures {
    if fixture.tile == :water { continue }
    (core, r) = (fixture.solid.core, fixture.solid.radius)
    fall = if fixture.tile is :house | :tree | :park_tree { 26.0 } else { 9.0 }
    arc = "a {r} {r} 0 0 1"
    path.add("M {core.left + fall} {core.top + fall - r} h {core.width()} {arc} {r} {r} ")
    path.add("v {core.height()} {arc} {-r} {r} h {-core.width()} {arc} {-r} {-r} ")
    path.add("v {-core.height()} {arc} {r} {-r} Z ")
  }

  path
}

// A roof is drawn with its ridge running across, and then turned to suit its house.
view Roof(core: Bounds) {
  center = core.center()
  is_turned = core.height() + F64(variety(center, 2)) > core.width()
  (across, down) = if is_turned {
    (core.height(), core.width())
  } else {
    (core.width(), core.height())
  }

  (x, y) = (across / 2.0, down / 2.0)
  hip = if variety(center, 3) == 0 { min(y, x / 2.0) } else { 0.0 }

  <g transform="{translate(center)}{if is_turned { " rotate(-90)" } else { "" }}">
    <rect class="roof roof-{variety(center, 5)}" x={-x} y={-y} width={across} height={down}/>
    <rect fill="url(#shingles)" x={-x} y={-y} width={across} height={down}/>
    <path class="shade" d="M {-x} {y} L {hip - x} 0 H {x - hip} L {x} {y} Z"/>
    <path class="sunlit" d="M {-x} {-y} L {hip - x} 0 H {x - hip} L {x} {-y} Z"/>
    <path class="ridge" d="M {hip - x} 0 H {x - hip}"/>
    if down > 200.0 and across > 200.0 {
      offset = x * 0.15 * F64(variety(center, 7) - 3)
      <rect class="skylight" x={-offset - 24.0} y={y / 2.0 - 26.0} width="48" height="56" rx="3"/>
      <rect class="chimney" x={offset - 28.0} y="-17" width="56" height="34" rx="3"/>
      <path class="flues" d="M {offset - 12.0} 0 h 0 m 24 0 h 0"/>
    }
  </g>
}

// Some of the plots that nobody can ride up to are gardens, as a rest from all the roofs.
fn is_garden(town: Town, core: Bounds) -> Bool {
  min(core.width(), core.height()) > 300.0
    and variety(core.center(), 11) < 6
    and town.is_backland(core)
}

view Garden(core: Bounds) {
  center = core.center()

  <Area class="lawn" bounds={core.grown(-12.0)}/>
  <g transform="{translate(center)} rotate({90 * variety(center, 4)})">
    match variety(center, 3) {
      0 => <rect class="pond" x="-20" y="10" width="150" height="110" rx="55"/>
      1 => <path class="beds" d="M -20 30 h 150 M -20 74 h 150 M -20 118 h 150"/>
      else => {
        <circle class="paint-0" cx="70" cy="70" r="60"/>
        <circle class="parasol" cx="70" cy="70" r="30"/>
      }
    }
  </g>
  for i in 0..=variety(center, 2) {
    corner = direction(F64(variety(center, 4) + i) * pi / 2.0 + 1.25 * pi) * 135.0
    <Tree core={around(center + corner, 0.0)}/>
  }
}

view Car(solid: Solid) {
  live turn = if solid.core.width() > solid.core.height() { 0 } else { 90 }

  <Footprint
    class="paint-{variety(solid.core.center(), 4)}"
    solid={Solid { ..solid, radius: solid.radius - 4.0 }}
  />
  <g transform="{translate(solid.core.center())} rotate({@turn})">
    <rect class="glass" x="-122" y="-44" width="206" height="88" rx="26"/>
    <rect
      class="paint-{variety(solid.core.center(), 4)}"
      x="-90"
      y="-38"
      width="126"
      height="76"
      rx="12"
    />
    <rect class="sunlit" x="-90" y="-38" width="126" height="76" rx="12"/>
    <path class="lamps" d="M 160 -34 l 4 12 M 160 34 l 4 -12"/>
  </g>
}

view Awning(core: Bounds) {
  <Area class="paint-{variety(core.center(), 4)}" bounds={core.grown(7.0)} rx="7"/>
  <Area fill="url(#stripes)" bounds={core.grown(7.0)}/>
  <Area class="shade" bounds={Bounds { ..core.grown(7.0), top: core.center().y }}/>
}

view Tree(core: Bounds) {
  <g class="crown-{variety(core.center(), 3)}" transform={translate(core.center())}>
    <circle r="54"/>
    <circle class="sunlit" cx="-10" cy="-11" r="36"/>
    <circle class="sunlit" cx="-18" cy="-20" r="17"/>
    <circle class="sunlit" cx="24" cy="18" r="13"/>
  </g>
}
