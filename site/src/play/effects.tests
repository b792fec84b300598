import ../rules/crab { Order }
import ../rules/side { Both }
import ../rules/ticks

const sit = Order { wants_to_sit: true }

fn effects_after(orders: Both<Order>, length: Int) -> Effects {
  var race = Race(1), effects = Effects {}
  for _ in 0..length {
    events = race.advance(orders, :pink)
    effects.advance(ticks.seconds, race, events)
  }

  effects
}

test "a sitter's smoke comes out of the other vent" {
  shared = effects_after(Both { pink: Order {}, blue: Order {} }, 122).smoke.puffs
  expect shared.size == 16 and shared.count(puff => puff.side == :blue) == 8
  diverted = effects_after(Both { pink: sit, blue: Order {} }, 122).smoke.puffs
  expect diverted.size == 16 and diverted.all(puff => puff.side == :blue)
}

test "a cork pops, and the inks settle again" {
  popped = effects_after(Both { pink: sit, blue: sit }, 180)
  expect popped.bangs.map(bang => bang.word) == ["Pop!"] and popped.jolt() == 1.0
  expect effects_after(Both { pink: sit, blue: sit }, 290).jolt() == 0.0
}

test "the streaks and the smoke go the way that a gust pushes the chimneys" {
  var race = Race(each(0..4)), effects = Effects {}
  while race.time < 10.0 {
    _ = race.advance(Both { pink: Order {}, blue: Order {} }, :pink)
  }

  // The race stands still at the height of its gust, while the smoke settles into the water's pace.
  for _ in 0..35 { effects.advance(0.1, race, []) }
  [pink, blue] = Side.all.filter_map(side => {
    effects.smoke.puffs.first_where(puff => puff.side == side)?.velocity.x
  }) else panic("both vents are open")

  expect effects.drift * race.current() > 0.0 and (pink + blue) * race.current() > 0.0

  // The plumes draw together, which is how they come to overprint.
  expect pink - blue > 50.0
}
