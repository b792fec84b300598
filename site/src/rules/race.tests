const stand = Order {}
const sit = Order { wants_to_sit: true }

fn Race.play(edit self, pink: Order, blue: Order, tenths: Int) -> List<Event> {
  var events = List<Event>()
  for _ in 0..tenths * ticks.per_second / 10 { events.append(@advance(Both { pink, blue }, :pink)) }
  events
}

test "sitting stops one chimney, and shoots the other up" {
  var race = Race(1)
  expect race.play(sit, stand, 20) == [:sat(:pink)]
  expect race.climbers.pink.height().is_near(36.0, 0.1)
  expect race.climbers.blue.height().is_near(36.0 + 96.0, 5.0)
}

test "if both sit down in the same tick, the quicker one is fired" (quicker: Side) {
  var race = Race(1)
  _ = race.advance(Both { pink: sit, blue: sit }, quicker)
  expect race.play(sit, sit, 15) is [:corked(fired, _)] and fired == quicker
}

test "a chimney that falls inward clobbers the neighbor, and one that falls outward doesn't" (
  shuffle: crab.Shuffle,
) {
  if shuffle == :still { return }
  var race = Race(1)
  for side in Side.all {
    while race.climbers.of(side).height() < 330.0 { race.climbers.of(side).chimney.feed(1, 0.0) }
  }

  for _ in 0..20 * ticks.per_second { race.climbers.blue.chimney.feed(0, 0.0) }

  events = race.play(Order { shuffle }, sit, 30)
  expect events.any(event => event is :snapped(:pink, _))
  expect events.any(event => event is :clobbered(:blue, _)) == (shuffle == :right)
}

type Seed = Int where 0 <= it < 16

test "even two idle crabs are carried to lunch in the end, on their own rubble" (seed: Seed) {
  var race = Race(seed), collapses = 0
  while race.lunch is none {
    collapses += race.play(stand, stand, 1).count(event => event is :snapped(_, _))
    expect race.time < 240.0
  }

  expect collapses >= 2
}

test "a crab can't snap a stump just by shuffling" {
  var race = Race(1)
  expect race.play(Order { shuffle: :left }, Order { shuffle: :right }, 50).is_empty()
}
