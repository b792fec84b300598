import random

// A chimney with this many rings, which has been pushed sideways for a moment.
fn leaning(side: Side, rings: Int, twist: F64) -> Chimney {
  var grown = Chimney(side, :home)
  while grown.rings.size < rings { grown.feed(1, 0.0) }
  for _ in 0..20 { grown.sway(chimney.Load { twist }) }
  grown
}

// Fells a pink chimney beside a blue one. Returns the seabed, and the blue rings that were hit.
fn fell_pink(edit pink: Chimney, index: Int, seed: Int) -> (Seabed, List<Int>) {
  blue = leaning(:blue, 30, 0.0)
  var debris = Debris {}, ground = Seabed(:home), rng = random.new(seed), hits = List<Int>()
  debris.fell(edit pink, index, edit rng)
  for _ in 0..4 * ticks.per_second {
    for piece in debris.fall(ground, edit rng) { ground.settle(piece) }
    if debris.crash_into(blue, edit rng) is some(ring) { hits.push(ring) }
  }

  expect debris == Debris {}
  (ground, hits)
}

type RingIndex = Int where 1 <= it < 30

test "every broken ring lands, and some of them broaden their own footing" (
  index: RingIndex,
  twist: i8,
  seed: u16,
) {
  var pink = leaning(:pink, 30, F64(twist) * 10.0)
  (ground, _) = fell_pink(edit pink, index, seed)
  expect pink.rings.size + ground.rubble.size == 30
  expect ground.footings.pink > 0
}

test "a tall chimney hits its neighbor once, if it falls that way" {
  var inward = leaning(:pink, 30, 400.0), outward = leaning(:pink, 30, -400.0)
  expect fell_pink(edit inward, 3, 1).1 is [18..=22]
  expect fell_pink(edit outward, 3, 1).1.is_empty()
}

test "a short chimney can't reach its neighbor" {
  var short = leaning(:pink, 15, 400.0)
  expect fell_pink(edit short, 3, 1).1.is_empty()
}

test "a dropped rock lies on top of whatever heap is below it, as it fell" (x: seabed.Place) {
  // Seven rocks make a heap of 32, and a rock falls less than 3 in its last tick.
  (heaped, height) = each((0, 0), (7, 32), (21, 96))
  var ground = Seabed(:home), rng = random.new(1), landed = List<Rubble>()
  for _ in 0..heaped {
    ground.settle(Rubble { side: :pink, x, y: 0, width: 30, degrees: 0 })
  }

  rock = Rock { side: :blue, at: Vector(F64(x), 150.0), tilt: 1.0, width: 22.0 }
  var debris = Debris { rocks: [rock] }
  for _ in 0..2 * ticks.per_second { landed.append(debris.fall(ground, edit rng)) }

  expect landed.size == 1 and max(0, height - 3) <= landed[0].y <= height
  expect landed[0] == Rubble { side: :blue, x, y: landed[0].y, width: 22, degrees: 57 }
}

// A cork just under the line grows the tallest chimneys, which had up to 54 rings in 600 races
// at Home. The Ruins' higher line adds 13 to that, and a surge at the Hiccup adds 8.
test "the tallest chimney falls short of the seabed's edge" (index: RingIndex, seed: u16) {
  var pink = leaning(:pink, each(55, 70), -400.0)
  (ground, _) = fell_pink(edit pink, index, seed)
  expect ground.rubble.all(piece => piece.x.abs() < seabed.edge)
}

test "the lowest broken ring drops straight onto its own vent" (index: RingIndex, seed: u16) {
  var pink = leaning(:pink, 30, 0.0)
  (ground, _) = fell_pink(edit pink, index, seed)
  expect ground.rubble.any(piece => piece.x == -130)
}
