// All that moves on the screen without affecting the race.
import ../rules/event { Event }
import ../rules/race { Race }
import ../rules/side { Side }
import ../rules/vector { Vector }
import ./heckles { Hecklers }
import ./smoke { Smoke }

pub const bang_seconds = 0.8

// A comic's sound effect, in a starburst.
pub data Bang { word: Text, side: Side, at: Vector, age: F64 = 0.0 }

pub data Effects {
  // Unlike the race's clock, this one runs through the countdown and from race to race.
  time: F64 = 0.0,
  // How far the current has carried the water to the right.
  drift: F64 = 0.0,
  smoke: Smoke = Smoke(),
  bangs: List<Bang> = [],
  hecklers: Hecklers = Hecklers(),
}

pub fn Effects.advance(edit self, seconds: F64, race: Race, events: [Event]) {
  @time += seconds
  @drift += 190.0 * race.current() * seconds
  @smoke.advance(seconds, race)
  @hecklers.watch(seconds, race, events)
  for edit bang in @bangs { bang.age += seconds }
  @bangs.retain(bang => bang.age < bang_seconds)
  @bangs.append(events.filter_map(bang_for))
}

// Clears away what's left of the last race.
pub fn Effects.clear(edit self) {
  @smoke = Smoke()
  @bangs.clear()
  @hecklers.hush()
}

fn bang_for(event: Event) -> Bang? {
  match event {
    :corked(side, at) => Bang { word: "Pop!", side, at }
    :snapped(side, at) => Bang { word: "Snap!", side, at }
    :clobbered(side, at) => Bang { word: "Bonk!", side, at }
    else => none
  }
}

// A bang knocks the inks further out of register, by up to 1, and then they settle.
pub fn Effects.jolt(self) -> F64 {
  latest = @bangs.last() else return 0.0
  (1.0 - latest.age / bang_seconds).powi(3)
}
