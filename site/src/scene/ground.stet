// What's underfoot: paving, roads and their curbs, lawns, the platform and the dots.
import ../rules/route { Route }
import ../rules/tiles { Ground, Tile }
import ../rules/town { Town, center_of, tile_size }
import ../rules/vector { point }
import ./svg { Area, through }

pub view Streets(town: Frozen<Town>, route: Route) {
  <Textures/>
  <Area fill="url(#pavement)" bounds={town.bounds()}/>
  for ground in [Ground.road, :cobbles, :grass, :platform, :strip] {
    for i, plot in town.plots(100, tile => tile.ground == ground) key i {
      <Area class="ground-{ground.name}" bounds={plot.grown(0.5)}/>
    }
  }
  for side in [-1, 1] {
    <text class="warning" x={town.door.x + F64(side) * 420.0} y="78">"MIND THE GAP"</text>
  }
  <path class="lanes" d={lane_marks(town.value)}/>
  <path class="gutters" d={curbs(town.value)}/>
  <path class="curbs" d={curbs(town.value)}/>
  <path class="dots" d={through(route.points)}/>
}

view Textures() {
  <defs>
    <pattern id="pavement" width="120" height="120" patternUnits="userSpaceOnUse">
      <rect width="121" height="121" fill="#eadcc1"/>
      <rect width="60" height="60" fill="#e6d6b8"/>
      <path
        d="M 0 1 H 120 M 0 61 H 120 M 1 0 V 120 M 61 0 V 120"
        stroke="#d9c7a6"
        stroke-width="2"
      />
    </pattern>
    <pattern id="cobbles" width="60" height="48" patternUnits="userSpaceOnUse">
      <rect width="61" height="49" fill="#97877a"/>
      <path
        d="M 12 12 h 6 M -3 36 h 6 M 57 36 h 6"
        stroke="#bfae9c"
        stroke-width="20"
        stroke-linecap="round"
      />
      <path d="M 42 12 h 6 M 27 36 h 6" stroke="#b09f90" stroke-width="20" stroke-linecap="round"/>
    </pattern>
    <pattern id="grass" width="120" height="120" patternUnits="userSpaceOnUse">
      <rect width="121" height="121" fill="#9cc46f"/>
      <rect width="60" height="121" fill="#a5cb78"/>
      <path
        d="M 24 40 l -4 -9 m 4 9 l 5 -10 M 88 98 l -4 -9 m 4 9 l 5 -10"
        stroke="#7fab58"
        stroke-width="3"
      />
    </pattern>
    <pattern id="platform" width="240" height="120" patternUnits="userSpaceOnUse">
      <rect width="241" height="121" fill="#dbd8d2"/>
      <path d="M 0 1 H 240 M 1 0 V 120" stroke="#c8c4bf" stroke-width="3"/>
    </pattern>
    <pattern id="strip" width="30" height="30" patternUnits="userSpaceOnUse">
      <rect width="31" height="31" fill="#f3bd2c"/>
      <circle cx="16.5" cy="17" r="8" fill="#c98f12"/>
      <circle cx="15" cy="15" r="7.5" fill="#ffdb66"/>
    </pattern>
  </defs>
}

fn lane_marks(town: Town) -> Text {
  var path = ""
  for (tile, half) in [(Tile.lane, point(28.0, 0.0)), (Tile.avenue, point(0.0, 28.0))] {
    for plot in town.plots(1, other => other == tile) {
      path.add(through([plot.center() - half, plot.center() + half]))
    }
  }

  path
}

// A curb is drawn wherever a road meets other ground, which is where it jolts.
fn curbs(town: Town) -> Text {
  var path = ""
  for row in 0..town.row_count() {
    for column in 0..town.column_count() {
      if town.tile(column, row).ground != :road { continue }
      for (right, down) in [(1, 0), (-1, 0), (0, 1), (0, -1)] {
        if town.tile(column + right, row + down).ground == :road { continue }
        middle = center_of(column, row).toward(center_of(column + right, row + down), 0.5)
        half = point(F64(down), F64(right)) * (tile_size / 2.0)
        path.add(through([middle - half, middle + half]))
      }
    }
  }

  path
}
