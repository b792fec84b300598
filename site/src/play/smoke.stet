// The smoke from the two vents. It's only for show, but each vent smokes in step with its flow.
import random { Rng }
import ../rules/race { Race }
import ../rules/side { Both, Side }
import ../rules/vector { Vector }

pub const lifetime = 3.6

// This many puffs come from a vent for each unit of its flow.
const puffs_per_second = 8.0
const buoyancy = 70.0

pub data Puff { side: Side, at: Vector, velocity: Vector, size: F64, age: F64 = 0.0 }

pub type Smoke {
  pub readonly puffs: List<Puff> = [],
  // The part of a puff that each vent has yet to give off.
  owed: Both<F64> = Both { pink: 0.0, blue: 0.0 },
  rng: Rng,
}

pub fn Smoke.new() -> Smoke { Smoke { rng: random.new(0) } }

pub fn Smoke.advance(edit self, seconds: F64, race: Race) {
  for edit puff in @puffs { puff.drift(seconds, race) }
  @puffs.retain(puff => puff.age < lifetime)
  for side in Side.all { @emit(side, seconds, race) }
}

fn Smoke.emit(edit self, side: Side, seconds: F64, race: Race) {
  (flow, top) = (F64(race.spring.flow.of(side)), race.climbers.of(side).chimney.top())
  @owed.of(side) += flow * puffs_per_second * seconds
  while @owed.of(side) >= 1.0 {
    @owed.of(side) -= 1.0
    velocity = Vector.along(top.tilt + 0.9 * (@rng.float() - 0.5)) * 120.0 * flow.sqrt()
    var puff = Puff { side, at: top.at, velocity, size: 0.65 + 0.7 * @rng.float() }

    // In a long frame, the earlier puffs have had time to rise.
    puff.drift(seconds * @rng.float(), race)
    @puffs.push(puff)
  }
}

// The plumes draw together as they rise, so that their inks overprint.
fn Puff.drift(edit self, seconds: F64, race: Race) {
  water = Vector(85.0 * race.current() - 0.3 * F64(race.venue.vent_x(@side)), buoyancy)
  @velocity = @velocity.toward(water, min(1.0, 1.1 * seconds))
  @at += @velocity * seconds
  @age += seconds
}
