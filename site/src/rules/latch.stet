// A latch, and what a jolt does to it. Jolts and holds are measured on the same scale.

pub const hardest_jolt = 40

// A latch rattles for at least this many ticks before it opens, which is half a second.
pub const fair_warning = 60

pub type Jolt = Int where 0 <= it <= hardest_jolt
pub type Hold = Int where 1 <= it <= 100
pub type Warning = Int where 0 <= it <= fair_warning

// The bicycle's three latches, in the order that they're shown and called out.
pub table LatchKind | label: Str {
  frame             | "Frame"
  stem              | "Stem"
  seat              | "Seat"
}

// `rattled` counts the ticks for which a latch has rattled, until that amounts to fair warning.
pub type Latch = open | shut(hold: Hold, rattled: Warning)

pub fn shut_with(hold: Hold) -> Latch { :shut(hold, 0) }

pub fn Latch.is_open(self) -> Bool { self is :open }

pub fn Latch.hold(self) -> Int {
  if self is :shut(hold, _) { hold } else { 0 }
}

pub fn Latch.rattled(self) -> Int {
  if self is :shut(_, rattled) { rattled } else { 0 }
}

// A latch rattles as soon as there's a jolt that could beat it.
pub fn Latch.is_rattling(self) -> Bool { self is :shut(hold, _) and hold < hardest_jolt }

// What a rider sees. A rattling latch is still shut.
pub type State = tight | rattling | open

pub fn Latch.state(self) -> State {
  claim (result == :open) == (self is :open)
  claim if self is :shut(hold, _) {
    (result == :rattling) == (any jolt: Jolt { jolt > hold })
  }

  if @is_open() { :open } else if @is_rattling() { :rattling } else { :tight }
}

// The latch one tick later. In a tick when nothing is hit, the jolt is 0.
pub fn Latch.after(self, jolt: Jolt) -> Latch {
  claim is_fair(self, jolt, result)
  claim result.is_open() == (@is_open() or (jolt > @hold() and @rattled() == fair_warning))
  claim if not result.is_open() { result.hold() == max(@hold() - jolt / 2, 1) }
  claim if @is_rattling() and not result.is_open() {
    result.rattled() == min(@rattled() + 1, fair_warning)
  }

  :shut(hold, rattled) = self else return :open
  if jolt > hold and rattled == fair_warning { return :open }
  :shut(max(hold - jolt / 2, 1), if @is_rattling() { min(rattled + 1, fair_warning) } else { 0 })
}

// What a rider can count on from one tick to the next. A latch opens only when a jolt beats its
// hold, and only after fair warning, which can't be given faster than time passes or in silence.
pub spec fn is_fair(before: Latch, jolt: Int, after: Latch) -> Bool {
  if after.is_open() {
    before.is_open()
      or (jolt > before.hold() and before.is_rattling() and before.rattled() >= fair_warning)
  } else {
    after.rattled() <= (if before.is_rattling() { before.rattled() + 1 } else { 0 })
  }
}
