// Broken chimney, from the moment that it snaps until it lands and becomes rubble.
import random { Rng }
import ./chimney { Chimney, Joint }
import ./seabed { Rubble, Seabed, place }
import ./side { Side }
import ./ticks
import ./vector { Vector }

const gravity = 520.0
const water_drag = 1.1

// A trunk starts to topple at this many radians a second, and gains this many each second.
const first_spin = 0.7
const toppling = 2.2

// How near a rock has to come to the middle of a chimney, or of a crab, to hit it.
const hit_range = 28.0

pub data Rock {
  side: Side,
  at: Vector,
  tilt: F64,
  width: F64,
  velocity: Vector = Vector {},
  spin: F64 = 0.0,
}

// The part of a chimney above its break, which topples in one piece until it hits something.
pub data Trunk { side: Side, pivot: Vector, spin: F64, rocks: List<Rock> }

pub data Debris { rocks: List<Rock> = [], trunks: List<Trunk> = [] }

// Breaks the chimney at a ring. What's above topples, and the rest crumbles down to the stump.
pub fn Debris.fell(edit self, edit chimney: Chimney, index: Int, edit rng: Rng) {
  joints = chimney.spine()
  stump = chimney.stump_size(index)
  pivot = joints[index].at
  var trunk = Trunk {
    side: chimney.side,
    pivot,
    spin: first_spin.copysign(chimney.top().at.x - pivot.x),
    rocks: [],
  }

  for i in stump..chimney.rings.size {
    rock = Rock {
      side: chimney.side,
      at: joints[i].at,
      tilt: joints[i].tilt,
      width: chimney.rings[i].width,
    }

    if i == stump {
      // The lowest ring drops straight down, so that each collapse adds to its own footing.
      @rocks.push(rock)
    } else if i <= index {
      @rocks.push(rock.scattered(edit rng))
    } else {
      trunk.rocks.push(rock)
    }
  }

  if not trunk.rocks.is_empty() { @trunks.push(trunk) }
  chimney.cut_to(stump)
}

fn Rock.scattered(self, edit rng: Rng) -> Rock {
  kick = Vector(rng.float() * 220.0 - 110.0, rng.float() * 130.0)
  Rock { ..self, velocity: @velocity + kick, spin: rng.float() * 10.0 - 5.0 }
}

// Moves everything for a tick, and returns the rubble that has landed.
pub fn Debris.fall(edit self, ground: Seabed, edit rng: Rng) -> List<Rubble> {
  for i in reverse 0..@trunks.size {
    @trunks[i].topple()
    if @trunks[i].is_down(ground) { @shatter(i, edit rng) }
  }

  for edit rock in @rocks {
    rock.velocity -= (Vector(0.0, gravity) + rock.velocity * water_drag) * ticks.seconds
    rock.at += rock.velocity * ticks.seconds
    rock.tilt += rock.spin * ticks.seconds
  }

  @take_landed(ground)
}

fn Debris.take_landed(edit self, ground: Seabed) -> List<Rubble> {
  // The rocks that have come down to the ground become rubble where they are. The rest fall on.
  spec down = old @rocks.filter(rock => rock.is_down_on(ground))
  claim result.size == down.size and every i, piece in result { down[i].lies_as(piece) }
  claim identical(@rocks, old @rocks.filter(rock => not rock.is_down_on(ground)))

  landed = @rocks.filter(rock => rock.has_landed(ground)).map(rock => rock.as_rubble(ground))
  @rocks.retain(rock => not rock.has_landed(ground))
  landed
}

fn Rock.has_landed(self, ground: Seabed) -> Bool {
  @velocity.y < 0.0 and @at.y <= ground.height_at(@at.x)
}

// The claims keep their own copy of `has_landed`, so that a slip there can't change them too.
spec fn Rock.is_down_on(self, ground: Seabed) -> Bool {
  @velocity.y < 0.0 and @at.y <= ground.height_at(@at.x)
}

// Whether `piece` lies within a unit of this rock. A rock that has sunk past the bare seabed lies
// on it. This says nothing of one that's beyond the seabed's edge, or absurdly high.
spec fn Rock.lies_as(self, piece: Rubble) -> Bool {
  piece.side == @side
    and (if @at.x.abs() <= 1200.0 { (F64(piece.x) - @at.x).abs() <= 1.0 })
    and (if 0.0 <= @at.y <= 1e6 { F64(piece.y) <= @at.y < F64(piece.y) + 1.0 })
    and (if @at.y < 0.0 { piece.y == 0 })
}

fn Rock.as_rubble(self, ground: Seabed) -> Rubble {
  claim if @is_down_on(ground) { @lies_as(result) }

  Rubble {
    side: @side,
    x: place(@at.x),
    y: @at.y.clamp(0.0, ground.height_at(@at.x)).to_int_clamped(),
    width: @width.to_int_clamped(),
    degrees: @tilt.to_degrees().to_int_clamped(),
  }
}

fn Trunk.topple(edit self) {
  @spin += toppling.copysign(@spin) * ticks.seconds
  (pivot, angle) = (@pivot, @spin * ticks.seconds)
  for edit rock in @rocks {
    at = pivot + (rock.at - pivot).turned(angle)

    // Most of a rock's speed will be spent in the crash.
    rock.velocity = (at - rock.at) * (0.3 / ticks.seconds)
    rock.at = at
    rock.tilt += angle
  }
}

// A trunk comes apart when its tip hits the ground, or drops below its broken end.
fn Trunk.is_down(self, ground: Seabed) -> Bool {
  tip = @rocks.last() else return true
  tip.at.y <= max(@pivot.y, ground.height_at(tip.at.x))
}

fn Debris.shatter(edit self, index: Int, edit rng: Rng) {
  for rock in @trunks.remove(index).rocks { @rocks.push(rock.scattered(edit rng)) }
}

// If the neighbor's trunk has hit this chimney, shatters the trunk and returns the ring that it
// hit.
pub fn Debris.crash_into(edit self, chimney: Chimney, edit rng: Rng) -> Int? {
  for i in 0..@trunks.size {
    if @trunks[i].side == chimney.side { continue }
    joint = chimney.spine().find_where(joint => @trunks[i].touches(joint)) else continue
    @shatter(i, edit rng)
    return min(joint, chimney.rings.size - 1)
  }

  none
}

fn Trunk.touches(self, joint: Joint) -> Bool { @rocks.any(rock => rock.touches(joint.at)) }

fn Rock.touches(self, point: Vector) -> Bool { (@at - point).length() < hit_range }

// Whether a loose rock from `side`'s chimney is hitting this point.
pub fn Debris.is_pelting(self, side: Side, point: Vector) -> Bool {
  @rocks.any(rock => rock.side == side and rock.touches(point))
}
