// One player's crab and chimney, and the accidents that befall them together.
import random { Rng }
import ./chimney { Chimney, Load }
import ./crab { Crab, Order }
import ./debris { Debris }
import ./event { Event }
import ./side { Side }
import ./venue { Venue }

const crab_weight = 6.0

// The twist of a crab at the rim. It leans out on its claws, so this is more than its weight gives.
const crab_twist = 450.0
const current_drag = 0.2
const crash_force = 0.1

// The rising smoke draws water toward the middle, so chimneys tend to fall on each other.
const updraft = 0.2

pub data Climber { chimney: Chimney, crab: Crab }

pub fn Climber.new(side: Side, venue: Venue) -> Climber {
  Climber { chimney: Chimney(side, venue), crab: Crab() }
}

pub fn Climber.height(self) -> F64 { @chimney.top().at.y }

// How far the top of the chimney is to the right of its vent.
pub fn Climber.lean(self) -> F64 { @chimney.top().at.x - F64(@chimney.vent_x) }

pub fn Climber.shuffle(edit self, order: Order, is_seated: Bool) {
  @crab.advance(order.shuffle, is_seated, @chimney.top())
}

pub fn Climber.sway(edit self, current: F64) {
  claim identical(@crab, old @crab) and @chimney.is_as_long_as(old @chimney)

  if @crab.is_clinging() and @chimney.failing_ring() is not none { return }
  drag = (current - updraft * @chimney.side.outward) * current_drag
  riding = Load { drag, twist: @crab.offset * crab_twist, top_weight: crab_weight }
  @chimney.sway(if @crab.is_riding() and not @crab.has_left { riding } else { Load { drag } })
}

// Snaps the chimney if it has bent too far.
pub fn Climber.bear_strain(
  edit self,
  edit debris: Debris,
  edit rng: Rng,
  edit events: List<Event>,
) {
  claim @crab.is_same_or_just_thrown(old @crab)
  claim if @crab.is_riding() and not @crab.has_left { @chimney.is_as_long_as(old @chimney) }

  if @crab.is_clinging() { return }
  ring = @chimney.failing_ring() else return
  _ = @crab.throw(:tumble, @chimney.top())
  @collapse(ring, edit debris, edit rng, edit events)
}

// Anything that falls from the neighbor knocks the crab off. A whole trunk also jolts the chimney,
// and breaks the ring that it hits if that's a noodle.
pub fn Climber.take_blows(edit self, edit debris: Debris, edit rng: Rng, edit events: List<Event>) {
  claim @crab.is_same_or_just_thrown(old @crab)
  claim if @crab.is_riding() and not @crab.has_left { @chimney.is_as_long_as(old @chimney) }

  // A chimney with no noodle in it loses nothing to a blow.
  claim if old @chimney.rings.all(ring => ring.width >= 25.0) {
    @chimney.is_as_long_as(old @chimney)
  }

  (side, top) = (@chimney.side, @chimney.top())
  struck = debris.crash_into(@chimney, edit rng)
  if struck is none and not debris.is_pelting(side.rival(), @crab.perch(top)) { return }
  if @crab.throw(:clobbered, top) { events.push(:clobbered(side, top.at)) }

  ring = struck else return
  @chimney.jolt(crash_force * side.outward)
  if ring > 0 and @chimney.rings[ring].is_noodle() and not @crab.is_clinging() {
    @collapse(ring, edit debris, edit rng, edit events)
  }
}

fn Climber.collapse(
  edit self,
  ring: Int,
  edit debris: Debris,
  edit rng: Rng,
  edit events: List<Event>,
) {
  claim identical(@crab, old @crab)

  events.push(:snapped(@chimney.side, @chimney.spine()[ring].at))
  debris.fell(edit @chimney, ring, edit rng)
}
