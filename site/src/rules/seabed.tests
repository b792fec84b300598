fn rock_at(x: Place) -> Rubble { Rubble { side: :pink, x, y: 0, width: 30, degrees: 0 } }

test "rubble supports the vent that it lands near, whoever dropped it" {
  var seabed = Seabed(:home)
  seabed.settle(rock_at(130))
  seabed.settle(rock_at(205))
  seabed.settle(rock_at(-280))
  expect seabed.footing(:blue) == 1.5 and seabed.footing(:pink) == 0.0
}

test "rubble heaps up around where it lands, and nowhere else" {
  var seabed = Seabed(:home)
  for _ in 0..7 { seabed.settle(rock_at(100)) }
  expect [36.0, 68.0, 100.0, 132.0, 164.0].map(x => seabed.height_at(x))
    == [0.0, 16.0, 32.0, 16.0, 0.0]
}

test "a rock can land anywhere, and raises the ground there" (x: Place) {
  var seabed = Seabed(:home)
  seabed.settle(rock_at(x))
  expect seabed.height_at(F64(x)) > 0.0
}

fn footings_from(venue: Venue, x: Place) -> (Int, Int) {
  var seabed = Seabed(venue)
  seabed.settle(rock_at(x))
  (seabed.footings.pink, seabed.footings.blue)
}

// Rubble reaches a footing from as far at the Narrows, whose vents are nearer to the middle.
test footings_from {
  :home, 0       => (20, 20)
  :narrows, 0    => (50, 50)
  :home, 260     => (0, 20)
  :narrows, 260  => (0, 0)
  :narrows, 249  => (0, 1)
  :narrows, -249 => (1, 0)
}

test "only the Ruins starts with rubble, and every seabed starts as its own mirror image" (
  venue: Venue,
) {
  seabed = Seabed(venue)
  expect (seabed.footings.pink > 0) == (venue == :ruins)
  expect seabed.depths == seabed.depths.reversed()
  for piece in seabed.rubble {
    expect seabed.rubble.has(Rubble { ..piece, x: -piece.x, degrees: -piece.degrees })
  }
}

test "old rubble lies on the ground, and heaps up and supports as any other does" {
  var rebuilt = Seabed(:home)
  for piece in Seabed(:ruins).rubble {
    expect F64(piece.y) <= rebuilt.height_at(F64(piece.x))
    rebuilt.settle(Rubble { ..piece, side: :pink })
  }

  expect rebuilt.depths == Seabed(:ruins).depths and rebuilt.footings == Seabed(:ruins).footings
}
