import ./controls { Hold, Key }

const down_arrow = Controls { holds: [Hold { key: :down }] }

test "nothing moves until the count is over" {
  var game = Game(:duel, 1)
  for count in [3, 2, 1] {
    expect game.advance(0.6, down_arrow).is_empty()
    expect game.count() == count and game.race.time == 0.0
  }

  expect game.advance(0.3, down_arrow) == [:sat(:blue)]
}

test "a lone player can use either set of keys" {
  var game = Game(:solo(:dozy), 1)
  expect game.advance(2.5, down_arrow) == [:sat(:pink)]
}

test "the frame rate makes no difference to a race" {
  var slow = Game(:demo, 5), fast = Game(:demo, 5)
  while slow.race.lunch is none { _ = slow.advance(0.1, Controls {}) }
  while fast.race.lunch is none { _ = fast.advance(1.0 / 144.0, Controls {}) }
  expect slow.race.lunch == fast.race.lunch
}

test "a lunch is added to the winner's score, once" {
  var game = Game(:duel, 1)
  for _ in 0..2 { _ = game.advance(120.0, down_arrow) }
  expect game.scorecard.finishes == [Finish { venue: :home, winner: :pink }]
}

test "of two sit keys that go down between frames, the earlier sat first" {
  (first, second) = each((Key.s, Key.down), (Key.down, Key.s))
  controls = Controls { holds: [Hold { key: first }, Hold { key: second }] }
  var game = Game(:duel, 1)
  expect game.advance(2.1, controls) == [:sat(first.side), :sat(second.side), :standoff(first.side)]
}

test "a lone player who sits in the same tick as the computer sat first" {
  var game = Game(:solo(:dozy), 1)
  loop {
    var next = copy game
    if next.advance(ticks.seconds, Controls {}).has(:sat(:blue)) { break }
    game = next
    expect game.race.time < 10.0
  }

  expect game.advance(ticks.seconds, down_arrow) == [:sat(:pink), :sat(:blue), :standoff(:pink)]
}

// Tries a lone player's sit key in each tick that the computer sits. For each standoff that this
// starts, it returns whether the computer's key was already down, and who was said to be first.
fn photo_finishes(seed: Int) -> List<(Bool, Side)> {
  var game = Game(:solo(:dozy), seed), finishes = List<(Bool, Side)>()
  while game.race.lunch is none {
    var pressed = copy game
    was_waiting = game.orders.blue.wants_to_sit
    if not game.advance(ticks.seconds, Controls {}).has(:sat(:blue)) { continue }
    for event in pressed.advance(ticks.seconds, down_arrow) {
      if event is :standoff(first) { finishes.push((was_waiting, first)) }
    }
  }

  finishes
}

test "a lone player didn't sit first if the computer's key was already down" {
  expect photo_finishes(4).has((true, Side.blue))
}

test "if both sit in one tick, the computer is first just when its key went down sooner" (
  seed: u8,
) {
  for (was_waiting, first) in photo_finishes(seed) { expect (first == :blue) == was_waiting }
}

// Plays until the race is won, and for a moment more.
fn Game.finish(edit self, keys: [Key]) -> Side {
  controls = Controls { holds: keys.map(key => Hold { key }) }
  while @race.lunch is none { _ = @advance(2.0, controls) }
  @race.lunch?.winner else panic("the race has been won")
}

test "the loser picks the next spring, but a lone player always does" {
  (mode, key, winner, picker) = each(
    (Mode.duel, Key.down, Side.pink, Side.blue),
    (Mode.duel, Key.s, Side.blue, Side.pink),
    (Mode.solo(:dozy), Key.a, Side.pink, Side.pink),
    (Mode.solo(:dozy), Key.s, Side.blue, Side.pink),
  )

  var game = Game(mode, 1)
  expect game.picker() is none
  expect game.finish([key]) == winner and game.picker() == picker
}

test "each race starts afresh, and the computer plays as it was chosen, whatever the score" (
  skill: Skill,
) {
  var game = Game(:solo(skill), 1)
  _ = game.finish([each(Key.a, Key.s)])
  for venue in [Venue.ruins, :home] {
    game.race_at(venue, 7)
    expect game.count() == 3
    _ = game.finish([])

    var fresh = Race(7, venue: venue), opponent = Bot(:blue, skill, 7)
    while fresh.lunch is none {
      _ = fresh.advance(Both { pink: Order {}, blue: opponent.decide(fresh) }, :pink)
    }

    expect game.race.lunch == fresh.lunch
  }
}

test "a restarted race is played just as if its spring had been picked at first" {
  mode = each(Mode.duel, Mode.solo(:sharp))
  venue = each(Venue.narrows, Venue.ruins, Venue.hiccup)
  var game = Game(mode, 1)
  _ = game.finish([:s])
  var undisturbed = copy game
  undisturbed.race_at(venue, 7)

  game.race_at(:hiccup, 3)
  _ = game.advance(each(0.51, 10.76), Controls { holds: [Hold { key: :down }, Hold { key: :s }] })
  game.restart_at(venue, 7)
  expect game.count() == 3 and game.race.time == 0.0 and game.scorecard.finishes.size == 1
  expect game.advance(60.0, down_arrow) == undisturbed.advance(60.0, down_arrow)
  expect game.race.lunch == undisturbed.race.lunch and game.scorecard == undisturbed.scorecard
}

test "a restart in the surge leaves a flat seabed, empty seats and seven seconds to the warning" {
  var game = Game(:duel, 1)
  _ = game.finish([:down])
  game.race_at(:hiccup, 1)
  _ = game.advance(10.25, Controls {})
  _ = game.advance(0.5, Controls { holds: [Hold { key: :s }, Hold { key: :down }] })
  expect game.race.tide() == :surging and game.race.spring.fullness() > 0.6

  game.restart_at(:hiccup, 2)
  expect game.race.spring.pressure == 0 and game.race.spring.seats == :empty
  _ = game.advance(2.5, Controls {})
  expect game.race.spring.flow == Both { pink: 1, blue: 1 }
  _ = game.advance(6.49, Controls {})
  expect game.race.tide() == :steady
  _ = game.advance(0.02, Controls {})
  expect game.race.tide() == :gathering
}
