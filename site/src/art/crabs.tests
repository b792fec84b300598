import ../rules/bot { Bot }
import ../rules/side { Both }
import ../rules/venue { Venue }

// The furthest that either crab moves in a tick, in a race between two bots. A stubborn one never
// lets go of its sit key.
fn longest_step(seed: Int, is_stubborn: Both<Bool>, venue: Venue = :home) -> F64 {
  var race = Race(seed, venue: venue)
  var pink = Bot(:pink, :dozy, seed)
  var blue = Bot(:blue, :sharp, seed)
  var longest = 0.0
  while not Side.all.any(side => is_dining(race, side)) {
    before = Both { pink: placement(race, :pink).at, blue: placement(race, :blue).at }
    var orders = Both { pink: pink.decide(race), blue: blue.decide(race) }
    for side in Side.all {
      if is_stubborn.of(side) { orders.of(side).wants_to_sit = true }
    }

    _ = race.advance(orders, :pink)
    for side in Side.all {
      longest = max(longest, (placement(race, side).at - before.of(side)).length())
    }
  }

  longest
}

test "a crab never jumps from one place to another in an ordinary race" {
  expect longest_step(each(0..4), Both { pink: false, blue: false }) < 25.0
}

test "a corked crab doesn't jump across the screen when its noodle snaps late" {
  expect longest_step(150, Both { pink: true, blue: true }) < 25.0
}

test "a crab never jumps, whatever befalls it" (seed: u8, is_stubborn: Both<Bool>, venue: Venue) {
  expect longest_step(seed, is_stubborn, venue: venue) < 25.0
}
