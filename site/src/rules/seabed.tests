fn rock_at(x: Place) -> Rubble { Rubble { side: :pink, x, y: 0, width: 30, degrees: 0 } }

test "rubble supports the vent that it lands near, whoever dropped it" {
  var seabed = Seabed()
  seabed.settle(rock_at(130))
  seabed.settle(rock_at(205))
  seabed.settle(rock_at(-280))
  expect seabed.footing(:blue) == 1.5 and seabed.footing(:pink) == 0.0
}

test "rubble heaps up around where it lands, and nowhere else" {
  var seabed = Seabed()
  for _ in 0..7 { seabed.settle(rock_at(100)) }
  expect [36.0, 68.0, 100.0, 132.0, 164.0].map(x => seabed.height_at(x))
    == [0.0, 16.0, 32.0, 16.0, 0.0]
}

test "a rock can land anywhere, and raises the ground there" (x: Place) {
  var seabed = Seabed()
  seabed.settle(rock_at(x))
  expect seabed.height_at(F64(x)) > 0.0
}
