fn standoff(first: Side, length: Int) -> Spring {
  var spring = Spring()
  spring.sit(first)
  spring.sit(first.rival())
  for _ in 0..length { expect spring.run(supply) is none }
  spring
}

test "open vents share the spring, and a sitter's share goes to the rival" {
  var spring = Spring()
  _ = spring.run(supply)
  expect spring.flow == Both { pink: 1, blue: 1 }
  spring.sit(:pink)
  _ = spring.run(supply)
  expect spring.flow == Both { pink: 0, blue: 2 }
}

test "the first sitter is fired after a second and a half, and gets all the stored water" (
  first: Side,
) {
  var spring = standoff(first, 179)
  expect spring.run(supply) == first

  var water = 0
  for _ in 0..60 {
    _ = spring.run(supply)
    water += spring.flow.of(first)
  }

  expect water == 2 * (180 + 60) and spring.pressure == 0
}

test "bobbing up at the last moment doesn't get the other crab fired" {
  var spring = standoff(:pink, 175)
  spring.stand(:pink)
  _ = spring.run(supply)
  spring.sit(:pink)
  expect spring.seats == :one(:blue)
}
