// The bicycle and its rider. The outline of each part is the very capsule that collides, and all
// the paint goes inside it.
import ../rules/bike { Bike, PartKind }
import ../rules/handling { Latches }
import ../rules/latch { Latch, LatchKind }
import ../rules/vector { Vector }
import ./svg { through, translate }

const outline = 2.0
const sparks = "M 0 -34 v -18 M 22 -28 l 11 -14 M -22 -28 l -11 -14 M 0 34 v 18 M 22 28 l 11 14 M -22 28 l -11 14"

pub view Bicycle(bike: Bike, latches: Latches) {
  parts = bike.parts()
  lines = parts.map(part => through([part.capsule.from, part.capsule.to]))

  <path class="shadow" transform="translate(9 10)" d={lines.join(" ")}/>
  for i, part in parts key i {
    <Piece kind={part.kind} line={lines[i]} radius={part.capsule.radius}/>
  }
  if parts.first_where(part => part.kind == :head) is some(head) {
    <Hat place={head.capsule.from.toward(head.capsule.to, 0.5)}/>
  }
  for kind in LatchKind.all {
    <Lamp kind={kind} place={lamp_place(bike, kind)} latch={latches.get(kind)}/>
  }
}

view Piece(kind: PartKind, line: Str, radius: F64) {
  <path class="part" d={line} stroke-width={2.0 * radius} stroke-linecap="round"/>
  <path
    class="paint {kind.name}"
    d={line}
    stroke-width={2.0 * (radius - outline)}
    stroke-linecap="round"
  />
  if kind is :wheel | :bag {
    <path class="trim {kind.name}" d={line} stroke-width={1.2 * radius}/>
  }
}

view Hat(place: Vector) {
  <g transform={translate(place)}>
    <circle class="crown" r="9.5"/>
    <circle class="shine" cx="-3" cy="-3" r="2.5"/>
  </g>
}

fn lamp_place(bike: Bike, kind: LatchKind) -> Vector {
  match kind {
    :frame => bike.hinge
    :stem => bike.stem_top()
    :seat => bike.seat_post()
  }
}

view Lamp(kind: LatchKind, place: Vector, latch: Latch) {
  <g class="latch {kind.name} {latch.state().name}" transform={translate(place)}>
    <circle class="lamp" r="5.5"/>
    if latch.is_rattling() {
      <g class="rattle">
        <path class="sparks-edge" d={sparks}/>
        <path class="sparks" d={sparks}/>
      </g>
    }
  </g>
}
