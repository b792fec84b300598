const stand = Order {}
const sit = Order { wants_to_sit: true }

fn Race.play(edit self, pink: Order, blue: Order, tenths: Int) -> List<Event> {
  var events = List<Event>()
  for _ in 0..tenths * ticks.per_second / 10 { events.append(@advance(Both { pink, blue }, :pink)) }
  events
}

test "sitting stops one chimney, and shoots the other up" {
  var race = Race(1)
  expect race.play(sit, stand, 20) == [:sat(:pink)]
  expect race.climbers.pink.height().is_near(36.0, 0.1)
  expect race.climbers.blue.height().is_near(36.0 + 96.0, 5.0)
}

test "if both sit down in the same tick, the quicker one is fired" (quicker: Side) {
  var race = Race(1)
  _ = race.advance(Both { pink: sit, blue: sit }, quicker)
  expect race.play(sit, sit, 15) is [:corked(fired, _)] and fired == quicker
}

test "a chimney that falls inward clobbers the neighbor, and one that falls outward doesn't" (
  shuffle: crab.Shuffle,
) {
  if shuffle == :still { return }
  var race = Race(1)
  for side in Side.all {
    while race.climbers.of(side).height() < 330.0 { race.climbers.of(side).chimney.feed(1, 0.0) }
  }

  for _ in 0..20 * ticks.per_second { race.climbers.blue.chimney.feed(0, 0.0) }

  events = race.play(Order { shuffle }, sit, 30)
  expect events.any(event => event is :snapped(:pink, _))
  expect events.any(event => event is :clobbered(:blue, _)) == (shuffle == :right)
}

type Seed = Int where 0 <= it < 16

test "even two idle crabs are carried to lunch in the end, on their own rubble" (seed: Seed) {
  var race = Race(seed), collapses = 0
  while race.lunch is none {
    collapses += race.play(stand, stand, 1).count(event => event is :snapped(_, _))
    expect race.time < 240.0
  }

  expect collapses >= 2
}

test "a crab can't snap a stump just by shuffling" {
  var race = Race(1)
  expect race.play(Order { shuffle: :left }, Order { shuffle: :right }, 50).is_empty()
}

type Tenths = Int where 1 <= it <= 40

data Turn { orders: Both<Order>, length: Tenths }

test "however it's played, each collapse broadens its footing, and no crab is away for long" (
  turns: [Turn; 10],
  seed: u8,
  venue: Venue,
) {
  var race = Race(seed, venue: venue), away = Both { pink: 0, blue: 0 }

  // Each collapse's side, its footing at the time, and when its rubble should have landed.
  var collapses = List<(Side, Int, F64)>()
  for turn in turns {
    for _ in 0..turn.length {
      for event in race.play(turn.orders.pink, turn.orders.blue, 1) {
        if event is :snapped(side, _) {
          collapses.push((side, race.seabed.footings.of(side), race.time + 2.0))
        }
      }

      for (side, footing, due) in collapses {
        expect race.time < due or race.seabed.footings.of(side) > footing
      }

      for side in Side.all {
        away.of(side) = if race.climbers.of(side).crab.is_riding() { 0 } else { away.of(side) + 1 }
        expect away.of(side) <= 20 and race.climbers.of(side).height() > 0.0
      }
    }
  }
}

test "a stout or an ordinary chimney stands up to a trunk that breaks a noodle" {
  (flow, seconds_seated) = each((1, 20), (1, 0), (2, 0))
  var race = race_from(310.0, 0.0)
  while race.climbers.blue.height() < 310.0 { race.climbers.blue.chimney.feed(flow, 0.0) }
  for _ in 0..seconds_seated * ticks.per_second { race.climbers.blue.chimney.feed(0, 0.0) }

  race.debris.fell(edit race.climbers.pink.chimney, 3, edit race.rng)
  events = race.play(stand, stand, 15)
  expect events.any(event => event is :clobbered(:blue, _))
  expect events.any(event => event is :snapped(:blue, _)) == (flow == 2)
}

test "the noodle from an early cork snaps before it can droop through the seabed" {
  var race = Race(197)
  _ = race.play(sit, sit, 15)
  for tenth in 0..40 {
    _ = race.play(stand, if tenth < 10 { sit } else { stand }, 1)
    expect race.climbers.pink.height() > 0.0
  }
}

test "rubble broadens the chimney that it lies beside" {
  var race = Race(1)
  for _ in 0..9 {
    race.seabed.settle(seabed.Rubble { side: :pink, x: 130, y: 0, width: 30, degrees: 0 })
  }

  _ = race.play(stand, stand, 30)
  expect race.climbers.pink.chimney.rings[0].width == 96.0
  expect race.climbers.blue.chimney.rings[0].width == 96.0 + 22.0 * 3.0
}

test "a stray rock from the neighbor knocks a sitter off its vent" {
  var race = Race(1)
  race.debris.rocks.push(debris.Rock {
    side: :pink,
    at: Vector(130.0, 120.0),
    tilt: 0.0,
    width: 30.0,
  })

  expect race.play(stand, sit, 10) is [:sat(:blue), :clobbered(:blue, _), :rock_landed(:pink, _)]
  expect race.spring.seats == :empty
}

test "a crab that's pelted without end gets half a second on its chimney each time" (side: Side) {
  var race = Race(1), ticks_riding = 0, rides = List<Int>()
  for _ in 0..4 * ticks.per_second {
    at = race.climbers.of(side).chimney.top().at
    race.debris.rocks = [debris.Rock { side: side.rival(), at, tilt: 0.0, width: 30.0 }]
    if race.advance(Both { pink: stand, blue: stand }, :pink) is [:clobbered(_, _)] {
      rides.push(replace(edit ticks_riding, 0))
    }

    if race.climbers.of(side).crab.is_riding() { ticks_riding += 1 }
  }

  // Each ride is the tick in which the crab lands, and sixty more.
  expect rides == [0, 61, 61] and race.time.is_near(4.0, 0.001)
}

test "the crab that sat a tick sooner is fired, whoever is called quicker after that" (
  first: Side,
  quicker: Side,
) {
  var race = Race(1)
  expect race.advance(alone(first, sit), quicker) == [:sat(first)]
  orders = Both { pink: sit, blue: sit }
  expect race.advance(orders, quicker) == [:sat(first.rival()), :standoff(first)]
  for _ in 0..178 { expect race.advance(orders, quicker).is_empty() }
  expect race.advance(orders, quicker) is [:corked(fired, _)] and fired == first
}

test "there's no standoff if one crab sits down just as the other gets up" (
  first: Side,
  quicker: Side,
) {
  var race = Race(1)
  _ = race.advance(alone(first, sit), first)
  expect race.advance(alone(first.rival(), sit), quicker) == [:sat(first.rival())]
}

test "a crab that gets up can sit again after 0.6 seconds, and no sooner" (side: Side) {
  var race = Race(1)
  expect race.advance(alone(side, sit), side) == [:sat(side)]
  _ = race.advance(alone(side, stand), side)
  for _ in 1..72 { expect race.advance(alone(side, sit), side).is_empty() }
  expect race.advance(alone(side, sit), side) == [:sat(side)]
}

// A race whose chimneys stand straight, and have only just reached these heights.
fn race_from(pink: F64, blue: F64, seed: Int = 1) -> Race {
  var race = Race(seed)
  while race.climbers.pink.height() < pink { race.climbers.pink.chimney.feed(1, 0.0) }
  while race.climbers.blue.height() < blue { race.climbers.blue.chimney.feed(1, 0.0) }
  race
}

fn finish_from(pink: F64, blue: F64) -> List<Event> {
  var race = race_from(pink, blue)
  race.advance(Both { pink: stand, blue: stand }, each(Side.all))
}

test finish_from {
  469.0, 469.0 => []
  470.0, 469.0 => [:won(:pink)]
  469.0, 470.0 => [:won(:blue)]
  471.0, 470.0 => [:won(:pink)]
  470.0, 471.0 => [:won(:blue)]
}

test "a crab whose chimney gets to the line without it wins only when it's back" (side: Side) {
  var race = Race(1)
  top = race.climbers.of(side).chimney.top()
  expect race.climbers.of(side).crab.throw(:cork, top)
  _ = race.play(stand, stand, 18)
  while race.climbers.of(side).height() < 480.0 { race.climbers.of(side).chimney.feed(1, 0.0) }
  expect race.play(stand, stand, 1).is_empty()
  expect race.play(stand, stand, 1) == [:won(side)]
}

test "once the race is won, nobody sits and nothing grows" {
  var race = race_from(470.0, 100.0)
  expect race.play(stand, sit, 10) == [:sat(:blue), :won(:pink)]
  expect race.spring.seats == :empty and race.climbers.blue.height().is_near(100.0, 0.2)
}

fn Race.rocks_in_the_water(self) -> List<debris.Rock> {
  @debris.trunks.flat_map(trunk => trunk.rocks) + @debris.rocks
}

test "in a race, each rock settles where it was last seen, and none goes missing" (
  seed: Seed,
  venue: Venue,
) {
  var race = Race(seed, venue: venue)
  old_pieces = race.seabed.rubble.size
  while race.seabed.rubble.size < old_pieces + 50 {
    before = copy race
    events = race.advance(Both { pink: stand, blue: stand }, :pink)
    expect race.time < 60.0

    // A snap makes new rocks, which nobody has seen yet.
    if events.any(event => event is :snapped(_, _)) { continue }
    (falling, settled) =
      (before.rocks_in_the_water(), race.seabed.rubble[before.seabed.rubble.size..])
    expect race.rocks_in_the_water().size + settled.size == falling.size
    for piece in settled {
      at = Vector(F64(piece.x), F64(piece.y))
      expect falling.any(rock => rock.side == piece.side and (rock.at - at).length() < 5.0)
      expect at.y <= before.seabed.height_at(at.x)
    }
  }

  expect race.seabed.rubble.any(piece => piece.y > 10)
}

// The orders when only this side's player touches the keys.
fn alone(side: Side, order: Order) -> Both<Order> {
  var orders = Both { pink: stand, blue: stand }
  orders.of(side) = order
  orders
}

// Two chimneys of middling height, after a second and a half of these orders.
fn climbers_after(orders: Both<Order>, seed: Int) -> Both<Climber> {
  var race = race_from(150.0, 150.0, seed: seed)
  _ = race.play(orders.pink, orders.blue, 15)
  race.climbers
}

test "a crab's weight tips its own chimney the way that it shuffles" (side: Side, seed: Seed) {
  idle = climbers_after(alone(side, stand), seed)
  for (shuffle, tip) in [(crab.Shuffle.left, -85.0), (:right, 85.0)] {
    tipped = climbers_after(alone(side, Order { shuffle }), seed)
    expect (tipped.of(side).lean() - idle.of(side).lean()).is_near(tip, 10.0)
    expect tipped.of(side.rival()) == idle.of(side.rival())
  }
}

test "a seated crab can't balance" (side: Side, shuffle: crab.Shuffle) {
  seated = climbers_after(alone(side, Order { shuffle, wants_to_sit: true }), 1)
  expect seated.of(side).crab.offset == 0.0 and seated == climbers_after(alone(side, sit), 1)
}

test "a gust bends both chimneys the way that it blows, and the updraft draws them together" (
  seed: Seed,
) {
  // The first gust peaks ten seconds into a race.
  var race = race_from(150.0, 150.0, seed: seed)
  race.time = 8.5
  _ = race.play(stand, stand, 20)
  (pink, blue) = (race.climbers.pink.lean(), race.climbers.blue.lean())
  expect [pink, blue].all(lean => 10.0 < lean * race.current().sign() < 45.0)
  expect 10.0 < pink - blue < 20.0
}

fn Race.length(self, side: Side) -> F64 {
  @climbers.of(side).chimney.rings.sum(ring => ring.length)
}

test "all the stored water becomes noodle, whether a crab gives way or is fired" (side: Side) {
  // Each tenth of a second's water adds 4.8: the standoff's, and then five tenths more.
  (standoff_tenths, growth) = each((10, 72.0), (15, 96.0))
  var race = Race(1)
  for _ in 0..12 * standoff_tenths { _ = race.advance(Both { pink: sit, blue: sit }, side) }
  orders = alone(side.rival(), sit)
  _ = race.play(orders.pink, orders.blue, 5)

  expect race.climbers.of(side).crab.is_riding() == (standoff_tenths < 15)
  expect race.length(side).is_near(36.0 + growth, 0.01) and race.length(side.rival()) == 36.0

  // These rings are laid before the shorter standoff's water runs out.
  expect race.climbers.of(side).chimney.rings[4..9].all(ring => ring.width < 18.0)
}

test "a blasted chimney wobbles, and one with a fair share hardly does" {
  var blasted = Race(1), shared = Race(1)
  _ = blasted.play(sit, stand, 20)
  _ = shared.play(stand, stand, 50)
  expect blasted.climbers.blue.chimney.rings.any(ring => ring.ripple.abs() > 0.3)
  expect shared.climbers.blue.chimney.rings.all(ring => ring.ripple.abs() < 0.1)
}

test "a crab that sits on its noodle stops rising" {
  var race = Race(1)
  _ = race.play(sit, stand, 25)
  sat_at = race.climbers.blue.height()
  expect race.play(stand, sit, 5) == [:sat(:blue)]
  expect race.climbers.blue.height() <= sat_at
}

test "a winner that's in the basket isn't clobbered by a rock that hits its chimney" {
  var race = race_from(470.0, 100.0)
  expect race.play(stand, stand, 10) == [:won(:pink)]
  at = race.climbers.pink.chimney.top().at
  race.debris.rocks.push(debris.Rock { side: :blue, at, tilt: 0.0, width: 30.0 })
  expect race.play(stand, stand, 1) == []
}

test "whatever is pressed after a win, the winner isn't thrown, and can't tip its empty chimney" (
  winner: Side,
  turns: [Turn; 3],
  seed: u8,
) {
  var heights = Both { pink: 400.0, blue: 400.0 }
  heights.of(winner) = 470.0
  var race = race_from(heights.pink, heights.blue, seed: seed)
  expect race.play(stand, stand, 1) == [:won(winner)]

  var hands_off = copy race
  for turn in turns {
    losers_keys = alone(winner.rival(), turn.orders.of(winner.rival()))
    for _ in 0..turn.length {
      _ = race.play(turn.orders.pink, turn.orders.blue, 1)
      _ = hands_off.play(losers_keys.pink, losers_keys.blue, 1)
      expect race.recovery(winner) == 0
      expect race.climbers.of(winner).chimney == hands_off.climbers.of(winner).chimney
    }
  }
}

test "each chimney stands upright on its own spring's vent" {
  (venue, offset) =
    each((Venue.home, 130.0), (Venue.narrows, 100.0), (Venue.ruins, 130.0), (Venue.hiccup, 130.0))
  race = Race(1, venue: venue)
  expect race.climbers.pink.chimney.top().at == Vector(-offset, 36.0)
  expect race.climbers.blue.chimney.top().at == Vector(offset, 36.0)
  expect Side.all.all(side => race.climbers.of(side).lean() == 0.0)
}

// A race at the Hiccup, after this many ticks of both crabs standing.
fn hiccup_after(length: Int) -> Race {
  var race = Race(1, venue: :hiccup)
  for _ in 0..length { _ = race.advance(Both { pink: stand, blue: stand }, :pink) }
  race
}

fn water_at(seconds: F64) -> (Tide, Int, Int) {
  race = hiccup_after((seconds * 120.0).round().to_int_clamped())
  expect race.time.is_near(seconds, 0.005)
  (race.tide(), race.spring.flow.pink, race.spring.flow.blue)
}

test water_at {
  0.0  => (:steady, 1, 1)
  6.99 => (:steady, 1, 1)
  7.0  => (:gathering, 1, 1)
  7.5  => (:gathering, 1, 1)
  7.99 => (:gathering, 1, 1)
  8.0  => (:surging, 2, 2)
  8.5  => (:surging, 2, 2)
  9.99 => (:surging, 2, 2)
  10.0 => (:steady, 1, 1)
  10.5 => (:steady, 1, 1)
  17.5 => (:gathering, 1, 1)
  18.5 => (:surging, 2, 2)
}

test "in a surge both vents lay down noodles, and a sitter's rival gets four usual shares" {
  var race = hiccup_after(1020)
  for side in Side.all {
    expect race.climbers.of(side).chimney.rings.map(ring => ring.is_noodle())
      is [.., false, true, true]
    expect race.length(side).is_near(36.0 + 8.0 * 19.0 + 0.5 * 48.0, 0.3)
  }

  _ = race.advance(alone(:pink, sit), :pink)
  expect race.spring.flow == Both { pink: 0, blue: 4 }
}

// When pink is fired, if both sit down at `start` and hold on.
fn corking_time(start: F64) -> F64 {
  var race = hiccup_after((start * 120.0).round().to_int_clamped())
  loop {
    if race.advance(Both { pink: sit, blue: sit }, :pink) is [:corked(:pink, _)] {
      return race.time
    }

    expect race.spring.seats == :both(:pink)
  }
}

test "a surge fills the seabed twice as fast" {
  (start, fired) = each((2.0, 3.5), (7.5, 8.5), (8.25, 9.0))
  expect corking_time(start).is_near(fired, 1.01 * ticks.seconds)
}

test "whichever tick a standoff begins on, none of the Hiccup's water is lost" {
  var waiting = Race(1, venue: :hiccup), fullest = 0
  for start in 0..1200 {
    var race = copy waiting, given = 0, vented = 0, is_fired = false
    for tick in start + 1..=start + 200 {
      events = race.advance(Both { pink: sit, blue: sit }, :pink)
      is_fired = is_fired or events.any(event => event is :corked(:pink, _))
      given += if 960 <= tick < 1200 { 4 } else { 2 }
      vented += race.spring.flow.pink + race.spring.flow.blue
      expect vented + race.spring.pressure == given and is_fired == (given >= 360)
      fullest = max(fullest, race.spring.pressure)
    }

    // The chimneys are kept short, so that neither snaps in the standoff.
    _ = waiting.advance(Both { pink: stand, blue: stand }, :pink)
    for side in Side.all { waiting.climbers.of(side).chimney.cut_to(3) }
  }

  expect fullest == 362
}

test "at the Ruins a crab wins at 6.2 m and no lower, with every old rock where it began" (
  side: Side,
) {
  var race = Race(1, venue: :ruins)
  _ = race.play(stand, stand, 10)
  for (height, events) in [(470.0, List<Event>()), (619.0, []), (620.5, [:won(side)])] {
    race.climbers.of(side).chimney.cut_to(3)
    while race.climbers.of(side).height() < height { race.climbers.of(side).chimney.feed(1, 0.0) }
    expect race.advance(Both { pink: stand, blue: stand }, :pink) == events
  }

  _ = race.play(stand, stand, 100)
  old_rubble = Seabed(:ruins).rubble
  expect race.seabed.rubble.size > old_rubble.size
  expect race.seabed.rubble[..old_rubble.size] == old_rubble
}

test "old rubble broadens both chimneys alike" {
  var race = Race(1, venue: :ruins)
  _ = race.play(stand, stand, 40)
  (pink, blue) = (race.climbers.pink.chimney.rings[0], race.climbers.blue.chimney.rings[0])
  expect pink.width == blue.width and pink.width > 150.0
}
