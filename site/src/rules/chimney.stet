// A chimney is a stack of mineral rings, each hinged on the one below. A ring bends under whatever
// leans above it, and a thin one bends more, so a tall thin chimney buckles unless it's balanced.
import ./side { Side }
import ./spring
import ./ticks
import ./vector { Vector }
import ./venue { Venue }

pub const ring_length = 12.0

// A ring that's this wide stops a crack.
pub const stout_width = 46.0

// This is wider than any ring that a blast lays down, and thinner than any from a fair share.
const sound_width = 25.0

const thickening_per_second = 2.6
const cementing_per_second = 30.0

// A ring of the ordinary width weighs 1, and these describe its hinge.
const ordinary_width = 30.0
const ordinary_stiffness = 12500.0
const springiness = 6.0
const hardening = 1.9
const damping = 5.0
const breaking_bend = 0.085

// Even the limpest noodle breaks where it has drooped this near to level.
const breaking_lean = 1.5

// How much stiffer a chimney gets for each rock in its footing.
const firmness_per_rock = 0.012

// `bend` is the angle of the ring's hinge, and `swing` is how fast that changes. `ripple` tilts
// this ring alone, and puts no strain on it.
pub data Ring { width: F64, length: F64, bend: F64 = 0.0, swing: F64 = 0.0, ripple: F64 = 0.0 }

// Only a noodle is thin enough for a falling neighbor to break.
pub fn Ring.is_noodle(self) -> Bool { @width < sound_width }

// The bottom of a ring, or the top of the chimney.
pub data Joint { at: Vector, tilt: F64 }

// What pushes a chimney to the right. `twist` acts at its top, and `drag` on every ring.
pub data Load { twist: F64 = 0.0, drag: F64 = 0.0, top_weight: F64 = 0.0 }

pub type Chimney {
  pub readonly side: Side,
  pub readonly vent_x: Int,
  pub readonly rings: List<Ring>,
  footing: F64 = 0.0,
}
  claim @rings.size >= 1

pub fn Chimney.new(side: Side, venue: Venue) -> Chimney {
  Chimney {
    side,
    vent_x: venue.vent_x(side),
    rings: List.filled_by(3, i => Ring { width: skirt_width(0.0, i), length: ring_length }),
  }
}

// The more water comes through, the thinner is the ring that it lays down.
table width_for(flow: Int) -> F64 {
  1    => ordinary_width
  2    => 20.0
  else => 16.0
}

// A vent with the spring to itself rises more than twice as fast as one that shares it.
fn rise_per_second(flow: Int) -> F64 {
  F64(flow) * (if spring.is_blast(flow) { 24.0 } else { 19.0 })
}

// How wide a footing makes the ring at `index`.
fn skirt_width(footing: F64, index: Int) -> F64 {
  height = 70.0 + 26.0 * footing.sqrt()
  share = max(0.0, 1.0 - F64(index) * ring_length / height)
  (96.0 + 22.0 * footing.sqrt()) * share * share
}

// Whether this has the same rings as `earlier`, each just as long as it was.
pub spec fn Chimney.is_as_long_as(self, earlier: Chimney) -> Bool {
  @rings.size == earlier.rings.size
    and every i in 0..@rings.size { identical(@rings[i].length, earlier.rings[i].length) }
}

// Grows for a tick. `lump`, from -1 to 1, makes a new ring a little thinner or thicker.
pub fn Chimney.feed(edit self, flow: Int, lump: F64) {
  claim if flow == 0 { @is_as_long_as(old self) }

  if flow == 0 {
    @thicken()
    return
  }

  edit top = @rings[@rings.size - 1]
  length = top.length + rise_per_second(flow) * ticks.seconds
  top.length = min(length, ring_length)
  if length > ring_length {
    @rings.push(Ring { width: width_for(flow) * (1.0 + 0.08 * lump), length: length - ring_length })
  }
}

// The limit tapers with height, so no amount of sitting makes a chimney stout all the way up.
fn Chimney.thicken(edit self) {
  for i in 0..@rings.size {
    @rings[i].widen(max(34.0, 66.0 - 1.3 * F64(i)), thickening_per_second)
  }
}

// Spreads the chimney's foot, for a tick, toward the width that its rubble supports.
pub fn Chimney.cement(edit self, footing: F64) {
  @footing = footing
  for i in 0..@rings.size {
    @rings[i].widen(skirt_width(footing, i), cementing_per_second)
  }
}

fn Ring.widen(edit self, limit: F64, per_second: F64) {
  if @width < limit { @width = min(limit, @width + per_second * ticks.seconds) }
}

// The bottom of each ring, and then the top of the chimney.
pub fn Chimney.spine(self) -> List<Joint> {
  var at = Vector(F64(@vent_x), 0.0), lean = 0.0, ripple = 0.0
  var joints = List<Joint>()
  for ring in @rings {
    // A ring that's still growing counts in part, so that the top never jumps.
    grown = ring.length / ring_length
    lean += ring.bend * grown
    ripple += (ring.ripple - ripple) * grown
    joints.push(Joint { at, tilt: lean + ripple })

    // A ripple only moves a ring sideways. If it took up height, a chimney would rise as it calmed.
    at += Vector((lean + ripple).sin(), lean.cos()) * ring.length
  }

  joints.push(Joint { at, tilt: lean + ripple })
  joints
}

pub fn Chimney.top(self) -> Joint { @spine()[@rings.size] }

// A chimney hardens as it grows, though not as fast as its load does. So it needs balancing early,
// and gets harder to balance by degrees.
fn Chimney.hardness(self) -> F64 { (F64(max(@rings.size, 10) + 4) / 24.0).pow(hardening) }

// Swings each hinge, for a tick, toward the bend at which it would bear what's above it.
pub fn Chimney.sway(edit self, load: Load) {
  joints = @spine()
  firmness = @hardness() * (1.0 + firmness_per_rock * @footing)
  var twist = load.twist, weight = load.top_weight, drag = 0.0
  for i in reverse 0..@rings.size {
    edit ring = @rings[i]
    girth = ring.width / ordinary_width
    span = joints[i + 1].at - joints[i].at
    weight += min(girth, 1.2)
    drag += load.drag
    twist += weight * span.x + drag * span.y

    resting_bend = twist / (ordinary_stiffness * firmness * girth * girth * min(girth, 1.0))
    ring.swing += (springiness * (resting_bend - ring.bend) - damping * ring.swing) * ticks.seconds
    ring.bend += ring.swing * ticks.seconds
  }
}

// A blast sends a wave up the thin rings, as it does along a loose garden hose.
pub fn Chimney.wriggle(edit self, flow: Int, time: F64) {
  vigor = if spring.is_blast(flow) { 0.55 } else { 0.15 * F64(flow) }
  for i in 0..@rings.size {
    edit ring = @rings[i]
    thinness = min(1.0, (20.0 / ring.width).powi(3))
    wave = vigor * thinness * (0.55 * F64(i) - 7.0 * time).sin()
    ring.ripple += (wave - ring.ripple) * 8.0 * ticks.seconds
  }
}

// How near the ring is to snapping, which it does at 1. A noodle bends further before it goes.
pub fn Chimney.strain(self, ring: Ring) -> F64 {
  ring.bend.abs() * @hardness() * (ring.width / ordinary_width).pow(1.4) / breaking_bend
}

// The ring that has been bent too far, if any. The bottom ring is bedrock, and never goes.
pub fn Chimney.failing_ring(self) -> Int? {
  claim if result is some(index) { 1 <= index < @rings.size }

  var lean = 0.0
  for i in 1..@rings.size {
    lean += @rings[i].bend
    if @strain(@rings[i]) >= 1.0 or lean.abs() > breaking_lean { return i }
  }

  none
}

// How many rings are left after a break at `index`. The crack runs down until a stout ring stops
// it.
pub fn Chimney.stump_size(self, index: Int) -> Int {
  require 1 <= index < @rings.size
  claim 1 <= result <= index

  (@rings[..index].find_last_where(ring => ring.width >= stout_width) else 0) + 1
}

pub fn Chimney.cut_to(edit self, size: Int) {
  require size >= 1

  @rings.truncate(size)
  for edit ring in @rings { ring = Ring { width: ring.width, length: ring.length } }
}

// Sets every hinge swinging, to the right if `force` is positive. Thick rings hardly feel it.
pub fn Chimney.jolt(edit self, force: F64) {
  for edit ring in @rings {
    ring.swing += force * min(1.0, (ordinary_width / ring.width).powi(2))
  }
}
