import ./controls { Hold, Key }

const down_arrow = Controls { holds: [Hold { key: :down }] }

test "nothing moves until the count is over" {
  var game = Game(:duel, 1)
  for count in [3, 2, 1] {
    expect game.advance(0.6, down_arrow).is_empty()
    expect game.count() == count and game.race.time == 0.0
  }

  expect game.advance(0.3, down_arrow) == [:sat(:blue)]
}

test "a lone player can use either set of keys" {
  var game = Game(:solo(:dozy), 1)
  expect game.advance(2.5, down_arrow) == [:sat(:pink)]
}

test "the frame rate makes no difference to a race" {
  var slow = Game(:demo, 5), fast = Game(:demo, 5)
  while slow.race.lunch is none { _ = slow.advance(0.1, Controls {}) }
  while fast.race.lunch is none { _ = fast.advance(1.0 / 144.0, Controls {}) }
  expect slow.race.lunch == fast.race.lunch
}

test "a lunch is added to the winner's score, once" {
  var game = Game(:duel, 1, lunches: Both { pink: 2, blue: 5 })
  _ = game.advance(120.0, down_arrow)
  expect game.lunches == Both { pink: 3, blue: 5 }
}

test "of two sit keys that go down between frames, the earlier sat first" {
  (first, second) = each((Key.s, Key.down), (Key.down, Key.s))
  controls = Controls { holds: [Hold { key: first }, Hold { key: second }] }
  var game = Game(:duel, 1)
  expect game.advance(2.1, controls) == [:sat(first.side), :sat(second.side), :standoff(first.side)]
}

test "a lone player who sits in the same tick as the computer sat first" {
  var game = Game(:solo(:dozy), 1)
  loop {
    var next = copy game
    if next.advance(ticks.seconds, Controls {}).has(:sat(:blue)) { break }
    game = next
    expect game.race.time < 10.0
  }

  expect game.advance(ticks.seconds, down_arrow) == [:sat(:pink), :sat(:blue), :standoff(:pink)]
}

// Tries a lone player's sit key in each tick that the computer sits. For each standoff that this
// starts, it returns whether the computer's key was already down, and who was said to be first.
fn photo_finishes(seed: Int) -> List<(Bool, Side)> {
  var game = Game(:solo(:dozy), seed), finishes = List<(Bool, Side)>()
  while game.race.lunch is none {
    var pressed = copy game
    was_waiting = game.orders.blue.wants_to_sit
    if not game.advance(ticks.seconds, Controls {}).has(:sat(:blue)) { continue }
    for event in pressed.advance(ticks.seconds, down_arrow) {
      if event is :standoff(first) { finishes.push((was_waiting, first)) }
    }
  }

  finishes
}

test "a lone player didn't sit first if the computer's key was already down" {
  expect photo_finishes(4).has((true, Side.blue))
}

test "if both sit in one tick, the computer is first just when its key went down sooner" (
  seed: u8,
) {
  for (was_waiting, first) in photo_finishes(seed) { expect (first == :blue) == was_waiting }
}

test "the computer plays as the opponent that was chosen, whatever the score" (skill: Skill) {
  lunches = each(Both { pink: 2, blue: 0 }, Both { pink: 0, blue: 2 })
  expect Game(:solo(skill), 1, lunches: lunches).bots.blue.skill == skill
}
