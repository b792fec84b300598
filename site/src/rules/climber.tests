import ./debris { Rock, Trunk }
import ./vector { Vector }
import ./ticks

// A blue chimney of ten rings, which `flow` laid down and sitting has only just made this wide.
fn thickened_to(width: F64, flow: Int = 1) -> Climber {
  var climber = Climber(:blue, :home)
  while climber.chimney.rings.size < 10 { climber.chimney.feed(flow, 0.0) }
  while climber.chimney.rings[5].width < width { climber.chimney.feed(0, 0.0) }
  climber
}

// Has a pink trunk graze a ring, out of reach of the rings beside it.
fn Climber.take_a_trunk(edit self, ring: Int = 5) {
  rock = Rock { side: :pink, at: Vector(103.0, 12.0 * F64(ring)), tilt: 0.0, width: 30.0 }
  trunk = Trunk { side: :pink, pivot: Vector(-130.0, 24.0), spin: 1.0, rocks: [rock] }
  var falling = Debris { trunks: [trunk] }, rng = random.new(1), events = List<Event>()
  @take_blows(edit falling, edit rng, edit events)
  expect not falling.trunks.any(other => other.side == :pink)
}

test "a noodle takes a blow once sitting has made it 25 wide, and no sooner" {
  var sound = thickened_to(each(25.0, 46.0), flow: 2), noodle = thickened_to(24.9, flow: 2)
  sound.take_a_trunk()
  noodle.take_a_trunk()
  expect sound.chimney.rings.size == 10 and noodle.chimney.rings.size == 3
  expect not sound.crab.is_riding() and not noodle.crab.is_riding()

  // The blow came from the left.
  expect sound.chimney.rings.all(ring => ring.swing > 0.0)
}

type Flow = Int where 1 <= it <= 10
type GrownRing = Int where 3 <= it < 30

test "wherever a trunk hits, it knocks the crab off, and breaks only what a blast laid down" (
  flow: Flow,
  lump: i8,
  ring: GrownRing,
) {
  var climber = Climber(:blue, :home)
  while climber.chimney.rings.size < 30 { climber.chimney.feed(flow, F64(lump) / 128.0) }
  climber.take_a_trunk(ring: ring)
  expect not climber.crab.is_riding()
  expect climber.chimney.rings.size == if flow == 1 { 30 } else { 2 }
}

test "a ring stops a crack from that same width" {
  expect thickened_to(46.0).chimney.stump_size(8) == 8
  expect thickened_to(45.9).chimney.stump_size(8) == 3
}

test "a crab that has just got back doesn't have its chimney knocked from under it" {
  var climber = thickened_to(20.0, flow: 2)
  expect climber.crab.throw(:tumble, climber.chimney.top())
  while not climber.crab.is_riding() { climber.shuffle(Order {}, false) }
  climber.take_a_trunk()
  expect climber.crab.is_riding() and climber.chimney.rings.size == 10
}

test "a chimney that's bent too far snaps, and its crab tumbles" {
  var climber = thickened_to(30.0)
  for _ in 0..ticks.per_second { climber.chimney.sway(Load { twist: 2000.0 }) }

  var falling = Debris {}, rng = random.new(1), events = List<Event>()
  climber.bear_strain(edit falling, edit rng, edit events)
  expect events is [:snapped(:blue, _)] and climber.chimney.rings.size == 2
  expect not climber.crab.is_riding() and climber.crab.pratfall == :tumble
}

test "only the neighbor's rocks knock a crab off" (side: Side) {
  var climber = thickened_to(30.0)
  rock = Rock { side, at: climber.chimney.top().at, tilt: 0.0, width: 30.0 }
  var falling = Debris { rocks: [rock] }, rng = random.new(1), events = List<Event>()
  climber.take_blows(edit falling, edit rng, edit events)
  expect climber.crab.is_riding() == (side == :blue)
}
